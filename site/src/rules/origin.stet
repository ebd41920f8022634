// The route where a half-drawn line began, which is the only one that the line may replace.
import ./plan { NamedRoute, Plan }
import ./route { Route }

// How a plan came to change. Undoing or redoing a step counts as that step did.
pub type Change = edited | loaded | from_another_tab

// `route` is as it now stands. Once that's lost it stays none, even if another takes its name.
pub type Origin { pub readonly name: Text, route: Route? }

pub fn Origin.new(named: NamedRoute) -> Origin { Origin { name: named.name, route: named.route } }

// It has to be told of every change, with the plan that came of it.
pub fn Origin.follow(edit self, change: Change, plan: Plan) {
  was = @route else return
  now = plan.position_of(@name).map(it => plan.routes[it].route)
  @route = match change {
    :edited => now
    :loaded => none

    // That tab may have loaded a plan, so only its points can show that it's the same route.
    :from_another_tab => if now == was { now } else { none }
  }
}

// A route that's `replaced` is lost, though the plan has one of its name.
pub type Fate = kept(position: Size) | replaced | gone

pub fn Origin.fate_in(self, plan: Plan) -> Fate {
  position = plan.position_of(@name) else return :gone
  if @route is none { :replaced } else { :kept(position) }
}
