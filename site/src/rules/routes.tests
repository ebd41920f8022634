import ./fleet
import ./helpers { two_lanes }

fn names_in(plan: Plan) -> List<Text> { plan.routes.map(it => it.name) }

test "a new route goes last, with the first free name and its model's ticks" {
  var plan = two_lanes()
  plan.add_vehicle(fleet.low_loader, 1)
  rename_route(edit plan, 0, "route 2")
  for model in [1, 0] { add_route(edit plan, two_lanes().routes[0].route, model) }
  expect names_in(plan) == ["route 2", "Out", "Route 1", "Route 3"]
  expect plan.routes.map(it => it.ticks[1]) == [false, true, true, false]
}

test "a name is trimmed, and refused if it's blank or another route's" {
  var plan = two_lanes()
  for typed in ["", "   ", "\u{a0}\u{200b}"] {
    expect rename_route(edit plan, 1, typed) fails Refusal.blank_name
  }

  for typed in ["In", " In ", "IN", "In\u{a0}"] {
    expect rename_route(edit plan, 1, typed) fails Refusal.taken_name
  }

  rename_route(edit plan, 1, " OUT ")
  expect names_in(plan) == ["In", "OUT"]
}
