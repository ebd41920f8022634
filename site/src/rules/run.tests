import ./fleet

fn run_with(take gaps: List<List<Gap>>) -> Run {
  Run { vehicle: fleet.forty_foot, poses: [], gaps }
}

test "collisions are in travel order across vehicles, and a second contact isn't listed" {
  runs = [run_with([[9, 9, 9, 0], [9, 0, 9, 0]]), run_with([[9, 0, 0, 0], [0, 9, 9, 9]])]
  listed = collisions_in(runs).map(hit => (hit.step, hit.run, hit.obstacle))
  expect listed == [(0, 1, 1), (1, 0, 1), (1, 1, 0), (3, 0, 0)]
}

test "the tightest gap is the earliest of the smallest" {
  runs = [run_with([]), run_with([[9, 8, 3], [7, 3, 3]])]
  expect tightest_in(runs, 0) is none
  expect tightest_in(runs, 1) == Encounter { step: 1, run: 1, obstacle: 1, gap: 3 }
}
