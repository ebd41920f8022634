// The tool that's in hand, and the line that it's drawing.
import router
import ../rules/editing { on_site }
import ../rules/geometry { Place, Point }
import ../rules/plan { Plan }
import ../rules/routes { add_route }
import ../rules/sketch
import ./work

pub table Tool | label: Str | hint: Str {
  select       | "Select"   | "Drag the white line or its points to steer. Drag the ground to pan."
  route        | "Route"    | "Click along the front axle's way. This replaces the route."
  curb         | "Curb"     | "Click each corner. Click the first again to make an island."
  booth        | "Booth"    | "Drag out a booth from corner to corner, or click to place a small one."
}

pub var tool = Tool.select
pub var line: List<Place> = []

// The name of the route that was open when the line began, for telling the planner. Another may
// have that name by now, so the route itself is `work.tracked_route`.
pub var owner = ""

pub live is_drawing_route = @tool == :route and not @line.is_empty()
pub live can_finish = @line.size >= 2

task guard_line {
  run while @can_finish

  await router.ask_before_leaving("Leave without finishing this line?")
}

pub fn take_up(next: Tool) { (@tool, @line) = (next, []) }

// A point that the route would refuse is refused now, and not when the line is finished.
pub fn extend(place: Point) {
  longer = @line + [on_site(place)]
  if @tool == :route and longer.size >= 2 { _ = sketch.route_along(longer) }
  if @line.is_empty() {
    @owner = work.open_name
    work.track_open_route()
  }

  @line = longer
}

pub fn take_back_point() { @line.pop() }

pub fn add_line_to(edit plan: Plan, is_closed: Bool) {
  if @tool != :route { return sketch.add_curb(edit plan, @line, is_closed) }
  route = sketch.route_along(@line)
  match work.tracked_route {
    some(index) => plan.routes[index].route = route
    none => add_route(edit plan, route, work.open_route)
  }
}
