// Looks past the end of a route, for what its vehicles would touch if they drove straight on.
import ./drive { Pose, drive_on, millimeters_on }
import ./report { Report }
import ./run { gap_at }

// The run and the obstacle are positions in the report's lists. The step counts from the route's
// end, and `millimeters` is how far past it that is.
pub data Touch { run: Size, obstacle: Size, step: Size, millimeters: Int }

pub fn first_touch_ahead(report: Report) -> Touch? {
  claim if result is none { is_clear_ahead(report) }

  // It happens, and no touch comes before it. Ties go by vehicle, and then by obstacle.
  claim if result is some(first) { happens(first, report) }
  claim every touch: Touch {
    if happens(touch, report) { is_no_later(result, touch) }
  }

  var first: Touch? = none
  for run in 0..report.runs.size {
    poses = poses_ahead(report, run)
    for obstacle, outline in report.outlines {
      invariant if first is some(found) { (found.run, found.obstacle) < (run, obstacle) }
      invariant every touch: Touch {
        if (touch.run, touch.obstacle) < (run, obstacle) and happens(touch, report) {
          is_no_later(first, touch)
        }
      }

      step = poses.map(pose => gap_at(pose, outline)).find(0) else continue
      millimeters = millimeters_on(report.runs[run].vehicle, step)
      if first is some(other) and other.millimeters <= millimeters { continue }
      first = Touch { run, obstacle, step, millimeters }
    }
  }

  first
}

pub spec fn is_clear_ahead(report: Report) -> Bool {
  every run in 0..report.runs.size {
    every outline in report.outlines {
      every pose in poses_ahead(report, run) { gap_at(pose, outline) > 0 }
    }
  }
}

pub spec fn happens(touch: Touch, report: Report) -> Bool {
  touch.run < report.runs.size
    and touch.obstacle < report.outlines.size
    and touch.millimeters == millimeters_on(report.runs[touch.run].vehicle, touch.step)
    and poses_ahead(report, touch.run).get(touch.step) is some(pose)
    and gap_at(pose, report.outlines[touch.obstacle]) == 0
}

spec fn is_no_later(first: Touch?, other: Touch) -> Bool {
  first is some(it)
    and (it.millimeters, it.run, it.obstacle) <= (other.millimeters, other.run, other.obstacle)
}

pub fn poses_ahead(report: Report, run: Size) -> List<Pose> {
  end = report.runs[run].poses.last() else panic("a run has a step")
  drive_on(report.runs[run].vehicle, end, report.curve.end_heading)
}
