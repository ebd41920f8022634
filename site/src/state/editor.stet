// What's selected on the map, and what the pointer is doing there.
import extra/gestures
import widgets/toasts
import ../rules/editing
import ../rules/geometry { Point, point }
import ../rules/handles { Handle, Part, handle_at, handle_beside, handles_of }
import ../rules/plan { Plan }
import ../rules/refusal { Refusal }
import ../rules/route { Route }
import ../rules/sketch
import ./camera
import ./drawing
import ./history
import ./open_route
import ./work

// A gesture that's `abandoned` does nothing more until the pointer is lifted.
type Gesture =
  | idle
  | panning
  | holding(handle: Handle, from: Point)
  | boxing(from: Point)
  | abandoned

var gesture = Gesture.idle
var pointers = gestures.Pointers.new()

pub var selection: Part? = none
pub var pointer = point(0.0, 0.0)

// Why what's being dragged has stopped following the pointer.
pub var obstruction: Refusal? = none

pub live handles = handles_of(open_route.trip, @selection, camera.pixel)

pub live selected_obstacle: Size? = if @selection is some(:obstacle(index, _)) {
  index
} else {
  none
}

pub live is_idle = @gesture is :idle
pub live can_undo = history.can_undo or not drawing.line.is_empty()

// A half-drawn line refers to nothing in the plan, so it stays.
task let_go_of_old_plan {
  restart on work.times_replaced

  abandon()
  @selection = none
}

task let_go_of_old_route {
  restart on open_route.times_switched

  abandon()
  if @selection is some(:waypoint(_)) { @selection = none }
}

// This drops any half-drawn line.
fn start_over(tool: drawing.Tool, part: Part? = none) {
  abandon()
  drawing.take_up(tool)
  @selection = part
}

pub fn choose_tool(tool: drawing.Tool) {
  finish_line()
  start_over(tool)
}

pub fn select(part: Part) {
  is_replaced = part is :waypoint(_) and drawing.tool == :route and drawing.can_finish
  choose_tool(:select)
  if not is_replaced { @selection = part }
}

fn select_newest_obstacle() {
  start_over(:select, part: :obstacle(work.plan.obstacles.size - 1, none))
}

pub fn finish_line(is_closed: Bool = false) {
  if not drawing.can_finish { return }
  notice = drawing.why_route_is_new()
  if not change(plan => drawing.add_line_to(edit plan, is_closed)) { return }
  if drawing.tool == :curb { return select_newest_obstacle() }
  start_over(:select)
  if notice is some(text) { toasts.show(text) }
}

// A half-drawn route is finished first, on the route where it began.
fn leave_route() {
  if drawing.is_drawing_route { choose_tool(:select) }
}

pub fn switch_route(name: Str) {
  if name == open_route.name { return }
  leave_route()
  open_route.switch_to(work.plan.position_of(name) else return)
}

// Adds, renames or removes a route. `make_change` is given the position of the open one.
pub fn change_routes(make_change: fn(edit Plan, Size) fails Refusal) {
  open = open_route.position
  leave_route()
  change(plan => make_change(edit plan, open))
}

// Makes a change as one step that can be undone, or says why it can't be made.
pub fn change(make_change: fn(edit Plan) fails Refusal) -> ignorable Bool {
  abandon()
  work.preview(make_change) catch refusal {
    toasts.show(refusal.reason, kind: :warning)
    return false
  }

  work.keep()
  true
}

pub fn replace_route(route: Route) {
  change(plan => plan.routes[open_route.position].route = route)
  if @selection is some(:waypoint(_)) { @selection = none }
}

pub fn nudge(offset: Point) {
  part = @selection else return
  change(plan => editing.nudge(edit plan, open_route.position, part, offset))
}

pub fn add_point() {
  abandon()
  part = @selection else return
  handle = handle_beside(open_route.trip, part) else return
  if change(plan => editing.drag(edit plan, open_route.position, handle, point(0.0, 0.0))) {
    @selection = handle.grip.part()
  }
}

pub fn remove_selection() {
  part = @selection else return
  if change(plan => editing.remove(edit plan, open_route.position, part)) { @selection = none }
}

pub fn escape() {
  if @is_idle { start_over(:select) } else { abandon() }
}

pub fn undo() {
  if not drawing.line.is_empty() { return drawing.take_back_point() }
  if @is_idle { work.go_back() } else { abandon() }
}

fn abandon() {
  if @is_idle { return }

  // A point that this drag added is about to go.
  if @gesture is :holding(handle, _) and handle.grip is :leg(_) | :side(_, _) { @selection = none }
  work.discard()
  (@gesture, @obstruction) = (:abandoned, none)
}

fn reach(event: PointerEvent) -> F64 {
  camera.pixel * (if event.touch { 20.0 } else { 11.0 })
}

pub fn press(event: PointerEvent) {
  if event.button != 0 { return }
  @pointers.press(event)

  // A second finger turns whatever the first was doing into a pinch.
  abandon()
  @gesture = :panning
  if @pointers.count() > 1 { return }

  place = camera.ground_at(event.x, event.y)
  match drawing.tool {
    :select => if handle_at(open_route.trip, @handles, place, reach(event)) is some(handle) {
      @gesture = :holding(handle, place)
    }
    :booth => @gesture = :boxing(place)
    :route | :curb => {}
  }
}

pub fn move(event: PointerEvent) {
  place = camera.ground_at(event.x, event.y)
  @pointer = place
  motion = @pointers.move(event) else return
  match copy @gesture {
    :panning => camera.follow(motion)
    :holding(handle, from) => {
      try_out(plan => editing.drag(edit plan, open_route.position, handle, place - from))
      if @obstruction is none { @selection = handle.grip.part() }
    }
    :boxing(from) => try_out(plan => sketch.add_booth(edit plan, from, place))
    :idle | :abandoned => {}
  }
}

fn try_out(make_change: fn(edit Plan) fails Refusal) {
  @obstruction = none
  work.preview(make_change) catch refusal { @obstruction = refusal }
}

pub fn lift(event: PointerEvent) {
  is_tap = @pointers.lift(event)
  if @pointers.count() > 0 { return }
  @obstruction = none
  match replace(edit @gesture, :idle) {
    :panning | :boxing(_) if is_tap => tap(camera.ground_at(event.x, event.y), reach(event))
    :holding(handle, _) => if is_tap {
      @selection = handle.grip.clicked_part()
    } else {
      work.keep()
    }
    :boxing(_) => if work.keep() { select_newest_obstacle() }
    :idle | :panning | :abandoned => {}
  }
}

const small_booth = point(4.0, 2.4)
const short_curb = point(10.0, 0.0)

pub fn place_booth(center: Point) {
  (corner, opposite) = (center - small_booth / 2.0, center + small_booth / 2.0)
  add_obstacle(plan => sketch.add_booth(edit plan, corner, opposite))
}

pub fn place_curb(center: Point) {
  ends = [center - short_curb / 2.0, center + short_curb / 2.0]
  add_obstacle(plan => sketch.add_curb(edit plan, ends.map(it => editing.on_site(it)), false))
}

fn add_obstacle(add: fn(edit Plan) fails Refusal) {
  finish_line()
  if change(add) { select_newest_obstacle() }
}

fn tap(place: Point, within: F64) {
  match (drawing.tool, sketch.click_on(drawing.line, place, within)) {
    (:select, _) => @selection = none
    (:booth, _) => place_booth(place)
    (_, :finishes) => finish_line()
    (:curb, :closes) => finish_line(is_closed: true)
    else => drawing.extend(place) catch refusal { toasts.show(refusal.reason, kind: :warning) }
  }
}

pub fn cancel(event: PointerEvent) {
  @pointers.cancel(event)
  abandon()
  if @pointers.count() == 0 { @gesture = :idle }
}
