import ./helpers { run_with }

test "collisions are in travel order across vehicles, and a second contact isn't listed" {
  runs = [run_with([[9, 9, 9, 0], [9, 0, 9, 0]]), run_with([[9, 0, 0, 0], [0, 9, 9, 9]])]
  listed = collisions_in(runs).map(hit => (hit.step, hit.run, hit.obstacle))
  expect listed == [(0, 1, 1), (1, 0, 1), (1, 1, 0), (3, 0, 0)]
}
