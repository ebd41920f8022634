// What the verdict says of a report. Only `passed` is green.
import ./ahead { Touch, first_touch_ahead, happens, is_clear_ahead, poses_ahead }
import ./curve { Curve }
import ./drive { drive, drive_on }
import ./report { Report }
import ./run { gap_at }
import ./tightest { least_room }
import ./trip { Trip }

pub type Outcome = unchecked | failed | stops_short(touch: Touch, is_tight: Bool) | tight | passed

pub fn outcome_of(trip: Trip, report: Report) -> Outcome {
  claim (result is :unchecked | :failed) == not report.passes()

  // It's never green with under 5 cm to spare at a checked step, even from a guide, and whatever
  // clearance is wanted.
  claim if result is :passed { keeps_clear_by(report, 50) }

  // A pass is tight just when it has less than that, or less than is wanted from what isn't a
  // guide.
  claim if report.passes() {
    (result is :tight | :stops_short(_, true))
      == not (keeps_clear_by(report, 50) and has_clearance(report, trip.margin_in_millimeters()))
  }

  // A pass stops short just when a vehicle would touch something on driving on.
  claim if result is :passed | :tight { is_clear_ahead(report) }

  claim if result is :stops_short(touch, _) {
    happens(touch, report) and touch == first_touch_ahead(report)
  }

  if report.runs.is_empty() { return :unchecked }
  if not report.passes() { return :failed }
  wanted = max(trip.margin_in_millimeters(), least_room)
  is_tight = report.tightest() is some(it) and it.gap < wanted
  if first_touch_ahead(report) is some(touch) { return :stops_short(touch, is_tight) }
  if is_tight { :tight } else { :passed }
}

spec fn has_clearance(report: Report, millimeters: Int) -> Bool {
  every run in report.runs {
    every obstacle, gaps in run.gaps {
      report.guides[obstacle] or every gap in gaps { gap >= millimeters }
    }
  }
}

spec fn keeps_clear_by(report: Report, millimeters: Int) -> Bool {
  every run in report.runs {
    every gaps in run.gaps {
      every gap in gaps { gap >= millimeters }
    }
  }
}

// A green verdict leaves out no selected vehicle and no obstacle, on the route or past its end.
pub proof fn green_is_clear(trip: Trip, run: Size, obstacle: Size) {
  spec curve = Curve(trip.route)

  require outcome_of(trip, Report(trip)) is :passed
  require run < trip.vehicles.size, obstacle < trip.obstacles.size

  spec outline = trip.obstacles[obstacle].outline()
  spec poses = drive(trip.vehicles[run], curve)
  spec onward = drive_on(trip.vehicles[run], poses[poses.size - 1], curve.end_heading)

  claim every pose in poses { gap_at(pose, outline) >= 50 }
  claim every pose in onward { gap_at(pose, outline) > 0 }

  prove identical(Report(trip).outlines[obstacle], outline)
  prove every step, pose in poses {
    Report(trip).runs[run].gaps[obstacle][step] == gap_at(pose, outline)
  }

  prove identical(poses_ahead(Report(trip), run), onward)
}
