import ./fleet

fn run_with(take gaps: List<List<Gap>>) -> Run {
  Run { vehicle: fleet.forty_foot, poses: [], gaps }
}

test "collisions are in travel order across vehicles, and a second contact isn't listed" {
  runs = [run_with([[9, 9, 9, 0], [9, 0, 9, 0]]), run_with([[9, 0, 0, 0], [0, 9, 9, 9]])]
  listed = collisions_in(runs).map(hit => (hit.step, hit.run, hit.obstacle))
  expect listed == [(0, 1, 1), (1, 0, 1), (1, 1, 0), (3, 0, 0)]
}

test "the tightest gap is the earliest of the smallest" {
  runs = [run_with([]), run_with([[9, 8, 3], [7, 3, 3]])]
  expect tightest_in(runs, 0, []) is none
  expect tightest_in(runs, 1, [false, false]) == Encounter { step: 1, run: 1, obstacle: 1, gap: 3 }
}

test "a guide that's left out gives way to the next nearest, which keeps its position" {
  runs = [run_with([[50, 51, 52], [70, 63, 65]])]
  expect tightest_in(runs, 0, [true, false]) == Encounter { step: 1, run: 0, obstacle: 1, gap: 63 }
  expect tightest_in(runs, 0, [true, true]) is none
  expect runs[0].least_gap_at(2, [true, false]) == 65
    and runs[0].least_gap_at(2, [true, true]) == 5000
}

test "a guide counts at just the steps where it's under 5 cm off" {
  runs = [run_with([[50, 49, 0, 49], [300, 300, 300, 20]])]
  expect [0, 1, 2, 3].map(step => runs[0].least_gap_at(step, [true, false])) == [300, 49, 0, 20]
  expect tightest_in(runs, 0, [true, false]) == Encounter { step: 2, run: 0, obstacle: 0, gap: 0 }
}
