import ./helpers { run_with }

fn tightest_in(runs: [Run], guides: [Bool]) -> Encounter? {
  tightest_among(approaches_that_count(runs, guides))
}

test "the tightest gap is the earliest of the smallest" {
  expect tightest_in([run_with([])], []) is none
  runs = [run_with([[9, 9, 9], [9, 9, 3]]), run_with([[9, 8, 3], [7, 3, 3]])]
  expect tightest_in(runs, [false, false]) == Encounter { step: 1, run: 1, obstacle: 1, gap: 3 }
}

test "a tie at one step goes by vehicle, and then by obstacle" {
  runs = [run_with([[9], [3], [3]]), run_with([[3], [3], [3]])]
  expect tightest_in(runs, [false, true, false])
    == Encounter { step: 0, run: 0, obstacle: 1, gap: 3 }
}

test "a guide that's left out gives way to the next nearest, which keeps its position" {
  run = run_with([[50, 51, 52], [70, 63, 65]])
  expect tightest_in([run], [true, false]) == Encounter { step: 1, run: 0, obstacle: 1, gap: 63 }
  expect tightest_in([run], [true, true]) is none
  expect least_that_counts(run, 2, [true, false]) == 65
  expect least_that_counts(run, 2, [true, true]) == 5000
}

test "a guide counts at just the steps where it's under 5 cm off" {
  run = run_with([[50, 49, 0, 49], [300, 300, 300, 20]])
  expect [0, 1, 2, 3].map(step => least_that_counts(run, step, [true, false])) == [300, 49, 0, 20]
  expect tightest_in([run], [true, false]) == Encounter { step: 2, run: 0, obstacle: 0, gap: 0 }
}
