// The tool that's in hand, and the line that it's drawing.
import router
import ../rules/editing { on_site }
import ../rules/geometry { Place, Point }
import ../rules/origin { Change, Origin }
import ../rules/plan { Plan }
import ../rules/routes { add_route }
import ../rules/sketch
import ./open_route
import ./work

pub table Tool | label: Str | hint: Str {
  select       | "Select"   | "Drag the white line or its points to steer. Drag the ground to pan."
  route        | "Route"    | "Click along the front axle's way. This replaces the route."
  curb         | "Curb"     | "Click each corner. Click the first again to make an island."
  booth        | "Booth"    | "Drag out a booth from corner to corner, or click to place a small one."
}

pub var tool = Tool.select
pub var line: List<Place> = []

// Only a route's line has one, from its first point on.
var origin: Origin? = none

pub live is_drawing_route = @tool == :route and not @line.is_empty()
pub live can_finish = @line.size >= 2

task guard_line {
  run while @can_finish

  await router.ask_before_leaving("Leave without finishing this line?")
}

pub fn take_up(next: Tool) { (@tool, @line, @origin) = (next, [], none) }

// A point that the route would refuse is refused now, and not when the line is finished.
pub fn extend(place: Point) {
  longer = @line + [on_site(place)]
  if @tool == :route and longer.size >= 2 { _ = sketch.route_along(longer) }
  if @tool == :route and longer.size == 1 { @origin = Origin(open_route.named) }
  @line = longer
}

pub fn take_back_point() { @line.pop() }

// `work` calls this after each change to the plan.
pub fn follow(change: Change, plan: Plan) {
  if edit @origin is some(it) { it.follow(change, plan) }
}

pub fn add_line_to(edit plan: Plan, is_closed: Bool) {
  if @tool != :route { return sketch.add_curb(edit plan, @line, is_closed) }
  route = sketch.route_along(@line)
  match @origin?.fate_in(plan) {
    some(:kept(position)) => plan.routes[position].route = route
    else => add_route(edit plan, route, open_route.position)
  }
}

// What to tell the planner, if finishing the line now would add a route in place of replacing one.
pub fn why_route_is_new() -> Text? {
  began = try @origin
  fate = match began.fate_in(work.plan) {
    :kept(_) => return none
    :replaced => "has been replaced or changed"
    :gone => "is no longer in the plan"
  }

  "“{began.name}” {fate}, so your line is a new route."
}
