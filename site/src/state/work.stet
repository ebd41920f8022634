// The plan that's being worked on, and each way that it can change. It's saved in the browser.
import storage
import ../rules/examples
import ../rules/origin { Change }
import ../rules/plan { Plan }
import ../rules/refusal { Refusal }
import ./drawing
import ./history
import ./open_route

live store = storage.slot("plan", examples.tema_gate, on.outside_change: follow_another_tab())

// What a drag has made of the plan so far. It's shown, but isn't saved until it's kept.
var draft: Plan? = none

// Goes up whenever the whole plan is replaced, by a load, Undo, Redo or another tab. A position in
// one of its lists may then mean something else.
pub var times_replaced = 0

pub live saved = @store.value
pub live plan = @draft else @store.value
pub live has_draft = @draft is not none
pub live has_several_routes = @plan.routes.size > 1
pub live is_unreadable = @store.is_unreadable

// Shows a change to the saved plan, in place of any earlier draft. If it fails, that one stays.
pub fn preview(make_change: fn(edit Plan) fails Refusal) {
  var next = copy @saved
  make_change(edit next)
  @draft = next
}

pub fn discard() { @draft = none }

// Saves the draft as one step. Returns whether it changed anything.
pub fn keep() -> ignorable Bool {
  next = @draft.take() else return false
  if next == @saved { return false }
  history.record(@saved, :edited)
  save(next, :edited)
  true
}

pub fn load(next: Plan) {
  history.record(@saved, :loaded)
  replace_plan(next, :loaded)
  open_route.switch_to(0)
}

pub fn go_back() {
  if history.step_back(@saved) is some((restored, change)) { replace_plan(restored, change) }
}

pub fn go_forward() {
  if history.step_forward(@saved) is some((restored, change)) { replace_plan(restored, change) }
}

fn replace_plan(next: Plan, change: Change) {
  @draft = none
  @times_replaced += 1
  save(next, change)
}

// The line and the open route are told directly, since a task could miss one of two changes.
fn save(next: Plan, change: Change) {
  before = copy @saved
  @store.set(next)
  drawing.follow(change, @saved)
  open_route.follow_step(before)
}

fn follow_another_tab() {
  // Undo would otherwise erase what that tab has done.
  history.clear()
  @draft = none
  @times_replaced += 1
  drawing.follow(:from_another_tab, @saved)
  open_route.keep_or_open_first()
}
