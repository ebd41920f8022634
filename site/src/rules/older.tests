import ./examples { tema_gate }
import ./helpers { weighbridge }
import ./shelf { Shelf }

// The page downloaded this before it had several routes. Only the 20 ft container is ticked.
pub const older_tema: Str = embed "older_tema.json"

test "an older plan is read as Route 1, with its ticks, by itself or on the shelf" {
  var expected = copy tema_gate
  expected.routes[0].ticks = [false, true, false, false]
  expect json.try_decode<plan.Plan>(older_tema) == expected
  expect json.try_decode<Shelf>("\{\"plans\":[{older_tema}]}") == Shelf { plans: [expected] }
}

// The page saved this before it had guides.
pub const older_weighbridge: Str = embed "older_weighbridge.json"

test "there are no guides in an older plan, or in an example" {
  expect json.try_decode<plan.Plan>(older_weighbridge) == weighbridge(are_guides: false)
  expect examples.all.all(example => not example.obstacles.any(it => it.is_guide))
}
