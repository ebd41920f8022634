// Adds, renames and removes a plan's routes. A change that's refused leaves the plan as it was.
import unicode
import ./plan { NamedRoute, Plan, most_routes }
import ./refusal { Refusal }
import ./route { Route }

// It goes last, and starts with the ticks of the route at `model`.
pub fn add_route(edit plan: Plan, route: Route, model: Size) {
  require model < plan.routes.size
  claim fails == (old plan.routes.size == 8)
  claim if fails { identical(plan, old plan) }
  claim if succeeds {
    spec name = plan.routes[plan.routes.size - 1].name
    spec added = NamedRoute { name, route, ticks: old plan.routes[model].ticks }
    identical(plan.routes, old plan.routes + [added]) and has_same_site(plan, old plan)
  }

  if plan.routes.size == most_routes { fail Refusal.ninth_route }
  var number = 1
  while plan.routes.any(it => are_alike(it.name, "Route {number}")) { number += 1 }
  plan.routes.push(NamedRoute { name: "Route {number}", route, ticks: plan.routes[model].ticks })
}

pub fn rename_route(edit plan: Plan, route: Size, typed: Str) {
  require route < plan.routes.size
  claim if fails { identical(plan, old plan) }
  claim if succeeds { plan.routes[route].name == unicode.trim(typed) }
  claim changes_only(route, plan, old plan)
  claim identical(plan.trip(route), old plan.trip(route))

  name = unicode.trim(typed)
  if name.is_blank() { fail Refusal.blank_name }
  for index, other in plan.routes {
    if index != route and are_alike(other.name, name) { fail Refusal.taken_name }
  }

  plan.routes[route].name = name
}

pub fn remove_route(edit plan: Plan, route: Size) {
  require route < plan.routes.size
  claim fails == (old plan.routes.size == 1)
  claim if fails { identical(plan, old plan) }
  claim if succeeds {
    identical(plan.routes, old plan.routes[..route] + old plan.routes[route + 1..])
      and has_same_site(plan, old plan)
  }

  if plan.routes.size == 1 { fail Refusal.only_route }
  _ = plan.routes.remove(route)
}

// Where a route is in `after`, if it's all that's new there.
pub fn changed_route(before: Plan, after: Plan) -> Size? {
  is_on_same_site = before.obstacles == after.obstacles and before.margin == after.margin
  if not is_on_same_site or before.vehicles != after.vehicles { return none }
  [only] = after.routes.filter(it => not before.routes.has(it)) else return none
  after.position_of(only.name)
}

// Names that differ only in their capitals would be taken for each other.
fn are_alike(a: Str, b: Str) -> Bool { a == b or unicode.name_key(a) == unicode.name_key(b) }

spec fn has_same_site(a: Plan, b: Plan) -> Bool {
  identical(a.obstacles, b.obstacles)
    and identical(a.vehicles, b.vehicles)
    and identical(a.margin, b.margin)
}

// Every other route is as it was, and so is all else that its results depend on.
pub spec fn changes_only(route: Size, after: Plan, before: Plan) -> Bool {
  has_same_site(after, before)
    and after.routes.size == before.routes.size
    and every other in 0..before.routes.size {
      other == route or identical(after.routes[other], before.routes[other])
    }
}

// A route's results come from its trip alone, and the other routes have no part in that.
pub proof fn others_make_no_difference(plan: Plan, route: Size, other: Plan, position: Size) {
  require route < plan.routes.size, position < other.routes.size, has_same_site(plan, other)
  require identical(plan.routes[route], other.routes[position])

  claim identical(plan.trip(route), other.trip(position))
}
