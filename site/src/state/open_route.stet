// Which of the plan's routes is open, and its results. That's this tab's own affair, so it isn't
// saved.
import ../rules/check { Check }
import ../rules/plan { Plan }
import ../rules/routes { changed_route }
import ../rules/swept { swept_polygons, thinned }
import ./work

pub var name = ""

// Goes up whenever another route opens, and not when this one is renamed.
pub var times_switched = 0

pub live position: Size = work.plan.position_of(@name) else 0
pub live named = work.plan.routes[@position]
pub live trip = work.plan.trip(@position)
pub live check = Check(@trip)

// The polygons that each run sweeps. They're coarser during a drag, to keep up with the pointer.
pub live swept_ground = @check.report.runs.map(run => {
  if work.has_draft { swept_polygons(thinned(run.poses, 0.4)) } else { swept_polygons(run.poses) }
})

// This can't be the var's first value, since `work` imports this file and may not have started.
task open_the_first { @name = work.saved.routes[0].name }

pub fn switch_to(route: Size) {
  next = work.saved.routes[route].name
  if next != @name { (@name, @times_switched) = (next, @times_switched + 1) }
}

// If the open route has gone, the first opens, and stays open even if that one comes back.
pub fn keep_or_open_first() { switch_to(@position) }

// Opens the one route that a step has changed, if there is just one.
pub fn follow_step(before: Plan) {
  route = changed_route(before, work.saved) else return keep_or_open_first()

  // If it's the open route, it may have been renamed, but no other has opened.
  if work.saved.routes.size == before.routes.size and before.position_of(@name) == route {
    @name = work.saved.routes[route].name
  } else {
    switch_to(route)
  }
}
