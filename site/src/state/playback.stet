// Which vehicle stands on the map, and how far along the route it is.
import ./open_route

// A crawl through a gate would be dull to watch, so this is about twice as fast.
const meters_a_second = 8.0

// Until these are chosen, the map shows the worst moment.
var chosen_run: Size? = none
var chosen_distance: F64? = none

pub var is_playing = false

live worst = open_route.check.worst_moment()

pub live run: Size = if @chosen_run is some(index) and index < open_route.check.report.runs.size {
  index
} else {
  @worst.0
}

pub live step: Size =
  @chosen_distance.map(it => open_route.check.report.curve.step_at(it)) else @worst.1

pub live traveled = open_route.check.traveled_at(@step)
pub live slider = @chosen_distance else @traveled

pub fn show_worst() {
  (@chosen_run, @chosen_distance, @is_playing) = (none, none, false)
}

task start_over_on_another_route {
  restart on open_route.times_switched

  show_worst()
}

pub fn show(shown_run: Size, shown_step: Size) {
  (@chosen_run, @chosen_distance, @is_playing) =
    (shown_run, open_route.check.traveled_at(shown_step), false)
}

pub fn slide_to(meters: F64) {
  (@chosen_run, @chosen_distance, @is_playing) = (@run, meters, false)
}

pub fn toggle() {
  if @is_playing { return show(@run, @step) }
  has_finished = @step == open_route.check.report.curve.stations.size - 1
  if @chosen_distance is none or has_finished { show(@run, 0) }
  @is_playing = true
}

task play {
  run while @is_playing

  var last_frame = await Window.next_frame()
  while @step < open_route.check.report.curve.stations.size - 1 {
    now = await Window.next_frame()

    // A hidden tab gets no frames, so a long gap isn't made up.
    seconds = min(now - last_frame, 250.0) / 1000.0
    @chosen_distance = (@chosen_distance else 0.0) + meters_a_second * seconds
    last_frame = now
  }

  @is_playing = false
}
