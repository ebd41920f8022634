// What's selected on the map, and what the pointer is doing there.
import extra/gestures
import widgets/toasts
import ../rules/editing
import ../rules/geometry { Point }
import ../rules/handles { Handle, Part, handle_at, handles_of }
import ../rules/plan { Plan }
import ../rules/refusal { Refusal }
import ./camera
import ./work

// A gesture that's `abandoned` does nothing more until the pointer is lifted.
type Gesture = idle | panning | holding(handle: Handle, from: Point) | abandoned

var gesture = Gesture.idle
var pointers = gestures.Pointers.new()

pub var selection: Part? = none

// Why what's being dragged has stopped following the pointer.
pub var obstruction: Refusal? = none

pub live handles = handles_of(work.plan, @selection, camera.pixel)
pub live is_idle = @gesture is :idle

task let_go_of_old_plan {
  restart on work.swaps

  abandon()
  @selection = none
}

// Makes a change as one step that can be undone, or says why it can't be made.
pub fn change(make_change: fn(edit Plan) fails Refusal) -> ignorable Bool {
  abandon()
  work.preview(make_change) catch refusal {
    toasts.show(refusal.reason, kind: :warning)
    return false
  }

  work.keep()
  true
}

pub fn nudge(offset: Point) {
  part = @selection else return
  change(plan => editing.nudge(edit plan, part, offset))
}

pub fn remove_selection() {
  part = @selection else return
  if change(plan => editing.remove(edit plan, part)) { @selection = none }
}

pub fn escape() {
  if @is_idle { @selection = none } else { abandon() }
}

fn abandon() {
  if @is_idle { return }

  // A point that this drag added is about to go.
  if @gesture is :holding(handle, _) and handle.grip is :leg(_) | :side(_, _) { @selection = none }
  work.discard()
  (@gesture, @obstruction) = (:abandoned, none)
}

fn reach(event: PointerEvent) -> F64 {
  camera.pixel * (if event.touch { 20.0 } else { 11.0 })
}

pub fn press(event: PointerEvent) {
  if event.button != 0 { return }
  @pointers.press(event)

  // A second finger turns whatever the first was doing into a pinch.
  abandon()
  @gesture = :panning
  if @pointers.count() > 1 { return }

  place = camera.ground_at(event.x, event.y)
  handle = handle_at(work.plan, @handles, place, reach(event)) else return
  @gesture = :holding(handle, place)
}

pub fn move(event: PointerEvent) {
  place = camera.ground_at(event.x, event.y)
  motion = @pointers.move(event) else return
  match copy @gesture {
    :panning => camera.follow(motion)
    :holding(handle, from) => pull(handle, place - from)
    :idle | :abandoned => {}
  }
}

fn pull(handle: Handle, offset: Point) {
  work.preview(plan => editing.drag(edit plan, handle, offset)) catch refusal {
    @obstruction = refusal
    return
  }

  (@selection, @obstruction) = (handle.grip.part(), none)
}

pub fn lift(event: PointerEvent) {
  is_tap = @pointers.lift(event)
  if @pointers.count() > 0 { return }
  @obstruction = none
  match replace(edit @gesture, :idle) {
    :panning => if is_tap { @selection = none }
    :holding(handle, _) => if is_tap { @selection = handle.grip.part() } else { work.keep() }
    :idle | :abandoned => {}
  }
}

pub fn cancel(event: PointerEvent) {
  @pointers.cancel(event)
  abandon()
  if @pointers.count() == 0 { @gesture = :idle }
}
