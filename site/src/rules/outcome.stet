// What the verdict says of a report. Only `passed` is green.
import ./plan { Plan }
import ./report { Report }

// A corner can swing almost this many millimeters further between two checked steps.
const least_room = 50

pub type Outcome = unchecked | failed | tight | passed

pub fn outcome_of(plan: Plan, report: Report) -> Outcome {
  claim (result is :unchecked | :failed) == not report.passes()

  // It's never green with under 5 cm to spare at a checked step, whatever clearance is wanted.
  claim if result is :passed { keeps_clear_by(report, 50) }

  // A pass is tight just when it has less than that, or less than is wanted.
  claim if report.passes() {
    (result is :tight) == not keeps_clear_by(report, max(50, plan.margin_in_millimeters()))
  }

  if report.runs.is_empty() { return :unchecked }
  if not report.passes() { return :failed }
  wanted = max(plan.margin_in_millimeters(), least_room)
  is_tight = report.tightest() is some(it) and it.gap < wanted
  if is_tight { :tight } else { :passed }
}

spec fn keeps_clear_by(report: Report, millimeters: Int) -> Bool {
  every run in report.runs {
    every gaps in run.gaps {
      every gap in gaps { gap >= millimeters }
    }
  }
}
