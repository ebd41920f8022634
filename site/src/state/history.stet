// The plans that Undo and Redo go through.
import extra/undo
import ../rules/origin { Change }
import ../rules/plan { Plan }

// `loads` is how many plans were loaded on the way to this one. It tells a step that loaded a plan
// from one that edited it, however alike the two plans are.
data Version { plan: Plan, loads: Int }

var versions = undo.History<Version>.new(max_steps: 200)
var loads = 0

pub live can_undo = @versions.can_undo()
pub live can_redo = @versions.can_redo()

pub fn record(before: Plan, change: Change) {
  @versions.record(Version { plan: before, loads: @loads })
  if change == :loaded { @loads += 1 }
}

pub fn clear() { @versions.clear() }

// Each gives the plan to put in place of `current`, and the kind of step that's between the two.
pub fn step_back(current: Plan) -> (Plan, Change)? {
  var version = Version { plan: current, loads: @loads }
  if @versions.undo(edit version) { arrive_at(version) } else { none }
}

pub fn step_forward(current: Plan) -> (Plan, Change)? {
  var version = Version { plan: current, loads: @loads }
  if @versions.redo(edit version) { arrive_at(version) } else { none }
}

fn arrive_at(take version: Version) -> (Plan, Change) {
  change: Change = if version.loads == @loads { :edited } else { :loaded }
  @loads = version.loads
  (version.plan, change)
}
