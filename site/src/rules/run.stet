// One vehicle's trip along the route, with its gap to every obstacle at every step.
import ./clearance { Gap, can_measure, gap_between, has_room, has_room_for_less }
import ./curve { Curve }
import ./drive { Pose, drive }
import ./obstacle { Outline }
import ./vehicle { Vehicle }

// `gaps` has a list for each obstacle, which has a gap for each step.
pub data Run { vehicle: Vehicle, poses: List<Pose>, gaps: List<List<Gap>> }

pub fn Run.new(vehicle: Vehicle, curve: Curve, outlines: [Outline]) -> Run {
  claim is_run_of(result, vehicle, curve, outlines)
  claim if curve.is_near_site() { result.overstates_no_gap(outlines) }

  poses = drive(vehicle, curve)
  gaps = outlines.map(outline => poses.map(pose => gap_at(pose, outline)))
  Run { vehicle, poses, gaps }
}

pub spec fn is_run_of(run: Run, vehicle: Vehicle, curve: Curve, outlines: [Outline]) -> Bool {
  identical(run.vehicle, vehicle)
    and identical(run.poses, drive(vehicle, curve))
    and run.gaps.size == outlines.size
    and every i, outline in outlines {
      run.gaps[i].size == run.poses.size
        and every step, pose in run.poses { run.gaps[i][step] == gap_at(pose, outline) }
    }
}

// Both bodies really have the room that's recorded, to a millimeter.
pub spec fn Run.overstates_no_gap(self, outlines: [Outline]) -> Bool {
  opaque
  @gaps.size == outlines.size and every i, outline in outlines {
    @gaps[i].size == @poses.size and every step, pose in @poses {
      if outline.is_well_boxed() { both_have_room(pose, outline, @gaps[i][step]) }
    }
  }
}

spec fn both_have_room(pose: Pose, outline: Outline, gap: Gap) -> Bool {
  has_room(pose.tractor, outline, gap)
    and if pose.trailer is some(trailer) { has_room(trailer, outline, gap) }
}

pub spec fn Run.touches_nothing(self) -> Bool {
  every gaps in @gaps {
    every gap in gaps { gap > 0 }
  }
}

pub fn gap_at(pose: Pose, outline: Outline) -> Gap {
  claim every body in pose.bodies() { result <= gap_between(body, outline) }
  claim any body in pose.bodies() { result == gap_between(body, outline) }
  claim if can_measure(pose.tractor, outline) and can_measure(pose.last_body(), outline) {
    both_have_room(pose, outline, result)
  } by {
    has_room_for_less(pose.tractor, outline, gap_between(pose.tractor, outline), result)

    // Either body may have more room than the other leaves.
    if pose.trailer is some(body) {
      has_room_for_less(body, outline, gap_between(body, outline), result)
    }
  }

  gap = gap_between(pose.tractor, outline)
  if pose.trailer is some(trailer) { min(gap, gap_between(trailer, outline)) } else { gap }
}

// A step at which a run comes near an obstacle. The run and the obstacle are positions in lists.
pub data Encounter { step: Size, run: Size, obstacle: Size, gap: Gap }

pub spec fn is_real(encounter: Encounter, runs: [Run]) -> Bool {
  encounter.run < runs.size
    and encounter.obstacle < runs[encounter.run].gaps.size
    and runs[encounter.run].gaps[encounter.obstacle].get(encounter.step) == encounter.gap
}

pub fn collisions_in(runs: [Run]) -> List<Encounter> {
  // They're in travel order, once for each vehicle and obstacle.
  claim every i in 1..result.size { result[i - 1].step <= result[i].step }
  claim has_each_pair_once(result)

  // Those at the same step are in the order of their vehicles, and then of their obstacles.
  claim every i in 1..result.size { comes_before(result[i - 1], result[i]) }

  // Each one happens, and no contact is left out or listed later than it begins.
  claim every hit in result { hit.gap == 0 and is_real(hit, runs) }
  claim every run in 0..runs.size { lists_all(result, run, runs[run].gaps) }
  claim result.is_empty() == every run in runs { run.touches_nothing() }

  var hits = List<Encounter>()
  for run in 0..runs.size {
    for obstacle, gaps in runs[run].gaps {
      invariant every hit in hits { (hit.run, hit.obstacle) < (run, obstacle) }
      invariant is_by_vehicle_and_obstacle(hits)

      if gaps.find(0) is some(step) { hits.push(Encounter { step, run, obstacle, gap: 0 }) }
    }
  }

  hits.sort_by(hit => hit.step)
  hits
}

spec fn comes_before(a: Encounter, b: Encounter) -> Bool {
  (a.step, a.run, a.obstacle) < (b.step, b.run, b.obstacle)
}

spec fn is_by_vehicle_and_obstacle(hits: [Encounter]) -> Bool {
  every j, b in hits {
    every i in 0..j { (hits[i].run, hits[i].obstacle) < (b.run, b.obstacle) }
  }
}

spec fn has_each_pair_once(hits: [Encounter]) -> Bool {
  every i, a in hits {
    every j, b in hits { i == j or a.run != b.run or a.obstacle != b.obstacle }
  }
}

spec fn lists_all(hits: [Encounter], run: Size, gaps_by_obstacle: [List<Gap>]) -> Bool {
  every obstacle, gaps in gaps_by_obstacle {
    if gaps.find(0) is some(step) { hits.has(Encounter { step, run, obstacle, gap: 0 }) }
  }
}
