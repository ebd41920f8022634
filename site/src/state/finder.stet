// Runs the search for a better route, a little in each frame.
import widgets/toasts
import ../rules/route { Route }
import ../rules/search { Search }
import ./editor
import ./open_route
import ./playback
import ./work

var latest: Route? = none

// The best route so far, while the search is running.
pub live trial: Route? = if find_route.running { @latest } else { none }

task stop_for_another_route {
  restart on open_route.times_switched

  find_route.stop()
}

pub action find_route() {
  skip if running

  plan = copy work.plan
  var search = Search(open_route.trip)
  while not search.is_done {
    search.advance()
    @latest = search.best.route
    _ = await Window.next_frame()

    // Its answer would overwrite whatever has been changed since it began.
    if work.plan != plan { return }
  }

  route = search.proposal() else return toasts.show(
    "No better route was found near this one. Try drawing another, or moving an obstacle.",
    kind: :warning,
  )

  editor.replace_route(route)
  playback.show_worst()
}
