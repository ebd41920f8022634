import ./examples { tema_gate }
import ./shelf { Shelf }

// The page downloaded this before it had several routes. Only the 20 ft container is ticked.
pub const older_tema: Str = embed "older_tema.json"

test "an older plan is read as Route 1, with its ticks, by itself or on the shelf" {
  var expected = copy tema_gate
  expected.routes[0].ticks = [false, true, false, false]
  expect json.try_decode<plan.Plan>(older_tema) == expected
  expect json.try_decode<Shelf>("\{\"plans\":[{older_tema}]}") == Shelf { plans: [expected] }
}
