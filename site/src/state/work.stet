// The plan that's open, with its report and its history. It's saved in the browser.
import storage
import extra/undo
import ../rules/examples
import ../rules/plan { Plan }
import ../rules/refusal { Refusal }
import ../rules/report { Report }
import ../rules/swept { swept_polygons, thinned }
import ../rules/vehicle { Vehicle }

live store = storage.slot("plan", examples.tema_gate, on.outside_change: forget_history())
var history = undo.History<Plan>.new(max_steps: 200)

// What a drag has made of the plan so far. It's shown, but isn't saved until it's kept.
var draft: Plan? = none

// Counts the times that the whole plan has been swapped, after which a position in one of its lists
// may mean something else.
pub var swaps = 0

pub live plan = @draft else @store.value

// The position of the route that's open.
pub live open_route: Size = 0
pub live trip = @plan.trip(@open_route)
pub live report = Report(@trip)
pub live tightest = @report.tightest()
pub live is_unreadable = @store.is_unreadable
pub live can_undo = @history.can_undo()
pub live can_redo = @history.can_redo()

// The polygons that each run sweeps. They're coarser during a drag, to keep up with the pointer.
pub live swept_ground = @report.runs.map(run => {
  if @draft is none { swept_polygons(run.poses) } else { swept_polygons(thinned(run.poses, 0.4)) }
})

pub fn vehicle_of(run: Size) -> Vehicle { @report.runs[run].vehicle }

pub fn traveled_at(step: Size) -> F64 { @report.curve.stations[step].traveled }

// Shows a change to the saved plan, in place of any earlier draft. If it fails, that one stays.
pub fn preview(make_change: fn(edit Plan) fails Refusal) {
  var next = copy @store.value
  make_change(edit next)
  @draft = next
}

pub fn discard() { @draft = none }

// Saves the draft as one step. Returns whether it changed anything.
pub fn keep() -> ignorable Bool {
  next = @draft.take() else return false
  if next == @store.value { return false }
  @history.record(@store.value)
  @store.set(next)
  true
}

pub fn open(next: Plan) {
  @history.record(@store.value)
  swap_in(next)
}

pub fn go_back() {
  var restored = copy @store.value
  if @history.undo(edit restored) { swap_in(restored) }
}

pub fn go_forward() {
  var restored = copy @store.value
  if @history.redo(edit restored) { swap_in(restored) }
}

fn swap_in(next: Plan) {
  @draft = none
  @store.set(next)
  @swaps += 1
}

// Undo would otherwise erase what another tab has done.
fn forget_history() {
  @draft = none
  @history.clear()
  @swaps += 1
}
