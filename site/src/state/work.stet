// The plan that's open, with its checks and its history. It's saved in the browser.
import storage
import extra/undo
import ../rules/check { Check }
import ../rules/examples
import ../rules/gate { gate_verdict }
import ../rules/plan { Plan }
import ../rules/refusal { Refusal }
import ../rules/routes { changed_route }
import ../rules/summary { Summary, known_summary }
import ../rules/swept { swept_polygons, thinned }
import ./drawing

// `loads` tells a step that opened a plan from one that edited it, however alike the two plans are.
data Version { plan: Plan, loads: Int }

live store = storage.slot("plan", examples.tema_gate, on.outside_change: follow_another_tab())
var history = undo.History<Version>.new(max_steps: 200)

// How many plans were opened on the way to this one. Undo takes that back too.
var loads = 0

live version = Version { plan: @store.value, loads: @loads }

// What a drag has made of the plan so far. It's shown, but isn't saved until it's kept.
var draft: Plan? = none

// Counts the times that the whole plan has been swapped, after which a position in one of its lists
// may mean something else.
pub var swaps = 0

// Which route is open is this tab's own affair, so it isn't saved.
pub var open_name = copy @store.value.routes[0].name

// Counts the times that another route has opened.
pub var openings = 0

// These only save time. A summary is found by its trip, so a stale one is never used.
var known: List<Summary> = []

pub live plan = @draft else @store.value
pub live has_several_routes = @plan.routes.size > 1
pub live open_route: Size = @plan.position_of(@open_name) else 0
pub live trip = @plan.trip(@open_route)
pub live check = Check(@trip)

// A drag checks only the open route. Any other that it affects has no summary until it's over.
pub live summaries: List<Summary?> = @plan.trips().map(trip => {
  if trip == @trip { return Summary(@check) }
  if known_summary(trip, @known) is some(summary) { return summary }
  if @draft is none { Summary(Check(trip)) } else { none }
})

pub live gate = gate_verdict(@plan, @summaries.filter_map(it => it))
pub live is_unreadable = @store.is_unreadable
pub live can_undo = @history.can_undo()
pub live can_redo = @history.can_redo()

// The polygons that each run sweeps. They're coarser during a drag, to keep up with the pointer.
pub live swept_ground = @check.report.runs.map(run => {
  if @draft is none { swept_polygons(run.poses) } else { swept_polygons(thinned(run.poses, 0.4)) }
})

task remember_summaries {
  restart on @store.value

  @known = @summaries.filter_map(it => it)
}

pub fn turn_to(route: Size) {
  name = @store.value.routes[route].name
  if name != @open_name { (@open_name, @openings) = (name, @openings + 1) }
}

// Opens the one route that a step has changed, or else keeps the open one, if it's still there.
fn follow_step(before: Plan) {
  after = copy @store.value
  route = changed_route(before, after) else return turn_to(after.position_of(@open_name) else 0)

  // If it's the open route, it may have been renamed, but no other has opened.
  if after.routes.size == before.routes.size and before.position_of(@open_name) == route {
    @open_name = after.routes[route].name
  } else {
    turn_to(route)
  }
}

// Shows a change to the saved plan, in place of any earlier draft. If it fails, that one stays.
pub fn preview(make_change: fn(edit Plan) fails Refusal) {
  var next = copy @store.value
  make_change(edit next)
  @draft = next
}

pub fn discard() { @draft = none }

// Saves the draft as one step. Returns whether it changed anything.
pub fn keep() -> ignorable Bool {
  next = @draft.take() else return false
  before = copy @store.value
  if next == before { return false }
  @history.record(@version)
  @store.set(next)
  drawing.follow(:edited, next)
  follow_step(before)
  true
}

pub fn open(next: Plan) {
  @history.record(@version)
  swap_in(Version { plan: next, loads: @loads + 1 })
  turn_to(0)
}

pub fn go_back() {
  var restored = copy @version
  if @history.undo(edit restored) { swap_in(restored) }
}

pub fn go_forward() {
  var restored = copy @version
  if @history.redo(edit restored) { swap_in(restored) }
}

fn swap_in(next: Version) {
  before = copy @store.value
  @draft = none
  @store.set(next.plan)
  drawing.follow(if next.loads == @loads { :edited } else { :loaded }, next.plan)
  (@loads, @swaps) = (next.loads, @swaps + 1)
  follow_step(before)
}

fn follow_another_tab() {
  // Undo would otherwise erase what that tab has done.
  @history.clear()
  @draft = none
  @swaps += 1
  drawing.follow(:from_another_tab, @plan)

  // If the open route has gone, the first stays open even if it comes back.
  turn_to(@open_route)
}
