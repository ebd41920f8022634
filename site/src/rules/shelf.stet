// The plans that others have been opened over. Undo has those too, but only until a reload.
import json { Json }
import ./examples
import ./plan { Plan }

// A browser only has room for so many.
const most_plans = 20

// The newest is first.
pub data Shelf { plans: List<Plan> = [] }
pub Shelf is Json { is_saved = true }

// An example that hasn't been changed can always be opened again.
pub fn is_worth_keeping(plan: Plan) -> Bool { not examples.all.has(plan) }

pub fn Shelf.add(edit self, plan: Plan) {
  @plans.retain(other => other != plan)
  @plans.insert(0, plan)
  @plans.truncate(most_plans)
}
