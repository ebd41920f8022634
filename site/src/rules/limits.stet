// Finds the places where the steering or the hitch would have to turn past its limit.
import ./drive { Pose }
import ./run { Run }
import ./vehicle { Vehicle }

pub table Joint | label: Str {
  steering      | "Steering"
  hitch         | "Hitch"
}

pub fn angle_of(pose: Pose, joint: Joint) -> F64 {
  match joint {
    :steering => pose.steering.abs()
    :hitch => pose.hitch_angle().abs()
  }
}

pub fn limit_of(vehicle: Vehicle, joint: Joint) -> F64? {
  match joint {
    :steering => vehicle.steering_limit
    :hitch => vehicle.trailer?.hitch_limit
  }
}

// Some steps in a row, from `first` to `last` inclusive.
pub data Stretch { first: Size, last: Size }

fn stretches_over(angles: [F64], limit: F64) -> List<Stretch> {
  // They cover every step that isn't within the limit, and no other.
  claim every step, angle in angles { angle <= limit or covers(result, step) }
  claim every stretch in result { is_over(stretch, angles, limit) }

  // None is cut short or found twice.
  claim every stretch in result { is_whole(stretch, angles, limit) }
  claim every j, later in result {
    every i in 0..j { result[i].last < later.first }
  }

  var found = List<Stretch>()
  var step = 0
  while step < angles.size {
    invariant every done in 0..min(step, angles.size) {
      angles[done] <= limit or covers(found, done)
    }

    count = angles[step..].find_where(angle => angle <= limit) else (angles.size - step)
    if count > 0 { found.push(Stretch { first: step, last: step + count - 1 }) }
    step += count + 1
  }

  found
}

spec fn covers(stretches: [Stretch], step: Int) -> Bool {
  any stretch in stretches { stretch.first <= step <= stretch.last }
}

spec fn is_over(stretch: Stretch, angles: [F64], limit: F64) -> Bool {
  stretch.first <= stretch.last < angles.size
    and every step in stretch.first..=stretch.last { not (angles[step] <= limit) }
}

spec fn is_whole(stretch: Stretch, angles: [F64], limit: F64) -> Bool {
  (if angles.get(stretch.first - 1) is some(before) { before <= limit })
    and if angles.get(stretch.last + 1) is some(after) { after <= limit }
}

// A stretch in which a joint is past its limit. It's furthest past at the step `worst`.
pub data Excess { run: Size, joint: Joint, stretch: Stretch, worst: Size, angle: F64, limit: F64 }

pub spec fn keeps_limit(run: Run, joint: Joint) -> Bool {
  limit = limit_of(run.vehicle, joint) else return true
  every pose in run.poses { angle_of(pose, joint) <= limit }
}

// Every step at which this joint is past its limit is in one of the excesses.
spec fn lists_all(excesses: [Excess], run: Run, index: Size, joint: Joint) -> Bool {
  limit = limit_of(run.vehicle, joint) else return true
  every step, pose in run.poses {
    angle_of(pose, joint) <= limit or any excess in excesses {
      excess.run == index
        and excess.joint == joint
        and excess.stretch.first <= step <= excess.stretch.last
    }
  }
}

// It's a whole stretch past this vehicle's own limit, and has the worst angle in that stretch.
spec fn is_true_of(excess: Excess, run: Run) -> Bool {
  limit = limit_of(run.vehicle, excess.joint) else return false
  angles = run.poses.map(pose => angle_of(pose, excess.joint))
  identical(excess.limit, limit)
    and is_over(excess.stretch, angles, limit)
    and is_whole(excess.stretch, angles, limit)
    and is_peak(excess.worst, angles, excess.stretch)
    and identical(excess.angle, angles[excess.worst])
}

spec fn is_peak(worst: Size, angles: [F64], stretch: Stretch) -> Bool {
  stretch.first <= worst <= stretch.last < angles.size
    and every step in stretch.first..=stretch.last { not (angles[step] > angles[worst]) }
}

spec fn lists_no_step_twice(excesses: [Excess]) -> Bool {
  every i, a in excesses {
    every j, b in excesses { i == j or are_apart(a, b) }
  }
}

spec fn are_apart(a: Excess, b: Excess) -> Bool {
  a.run != b.run
    or a.joint != b.joint
    or a.stretch.last < b.stretch.first
    or b.stretch.last < a.stretch.first
}

pub fn excesses_in(runs: [Run]) -> List<Excess> {
  claim result.is_empty()
    == every run in runs { keeps_limit(run, :steering) and keeps_limit(run, :hitch) }
  claim every index, run in runs {
    lists_all(result, run, index, :steering) and lists_all(result, run, index, :hitch)
  }

  // None is made up or repeated, and they're in the order in which they begin.
  claim every excess in result {
    excess.run < runs.size and is_true_of(excess, runs[excess.run])
  }

  claim lists_no_step_twice(result)
  claim every i in 1..result.size { result[i - 1].stretch.first <= result[i].stretch.first }

  var found = List<Excess>()
  for index, run in runs {
    found.append(excesses_of(run, index, :steering))
    found.append(excesses_of(run, index, :hitch))
  }

  found.sort_by(excess => excess.stretch.first)
  found
}

fn excesses_of(run: Run, index: Size, joint: Joint) -> List<Excess> {
  claim result.is_empty() == keeps_limit(run, joint)
  claim lists_all(result, run, index, joint)
  claim every excess in result {
    excess.run == index and excess.joint == joint and is_true_of(excess, run)
  }

  claim lists_no_step_twice(result)

  limit = limit_of(run.vehicle, joint) else return []
  angles = run.poses.map(pose => angle_of(pose, joint))
  stretches_over(angles, limit).map(stretch => {
    worst = peak(angles, stretch)
    Excess { run: index, joint, stretch, worst, angle: angles[worst], limit }
  })
}

fn peak(angles: [F64], stretch: Stretch) -> Size {
  require stretch.first <= stretch.last < angles.size
  claim is_peak(result, angles, stretch)

  var worst = stretch.first
  for step in stretch.first..=stretch.last {
    if angles[step] > angles[worst] { worst = step }
  }

  worst
}
