// Checks a trip, and says whether its route passes.
import ./clearance { Gap, gap_between, wide_gap }
import ./curve { Curve }
import ./drive { drive, only_rolls }
import ./geometry { are_near_site }
import ./limits { Excess, excesses_in, keeps_limit }
import ./obstacle { Obstacle, Outline }
import ./run { Encounter, Run, collisions_in, is_real, is_run_of }
import ./tightest { approaches_that_count, cover_what_counts, least_that_counts, tightest_among }
import ./trip { Trip }
import ./vehicle { Vehicle }

// Only this file can make a report, so no other code can say that a route passes.
pub type Report {
  pub readonly curve: Curve,
  pub readonly outlines: List<Outline>,
  pub readonly guides: List<Bool>,  // Whether each obstacle is one.
  pub readonly runs: List<Run>,
  pub readonly collisions: List<Encounter>,
  pub readonly excesses: List<Excess>,
  approaches: List<Encounter>,
}
  claim every run in @runs { run.gaps.size == @guides.size }
  claim cover_what_counts(@approaches, @runs, @guides)

pub fn Report.new(trip: Trip) -> Report {
  claim identical(result.curve, Curve(trip.route))
  claim result.curve.goes_end_to_end(trip.route)
  claim if result.passes() { deserves_to_pass(trip, result.curve) }
  claim if deserves_to_pass(trip, result.curve) { result.passes() }

  // What's listed comes from one run of each selected vehicle, past every obstacle.
  claim identical(result.runs.map(it => it.vehicle), trip.vehicles)
  claim identical(result.outlines, trip.obstacles.map(it => it.outline()))
  claim identical(result.guides, trip.obstacles.map(it => it.is_guide))
  claim every run in result.runs { is_run_of(run, run.vehicle, result.curve, result.outlines) }
  claim identical(result.collisions, collisions_in(result.runs))
  claim identical(result.excesses, excesses_in(result.runs))

  // Whatever route and vehicles the page accepts, nothing stretches or slips.
  claim every run in result.runs { only_rolls(run.poses, run.vehicle) }

  // The gaps that the verdict rests on are really there.
  claim every run in result.runs { run.overstates_no_gap(result.outlines) }
  claim every outline in result.outlines {
    if are_near_site(outline.points) { outline.is_well_boxed() }
  }

  curve = Curve(trip.route)
  outlines = trip.obstacles.map(obstacle => obstacle.outline())
  guides = trip.obstacles.map(obstacle => obstacle.is_guide)
  runs = trip.vehicles.map(vehicle => Run(vehicle, curve, outlines))
  prove every i, run in runs {
    run.touches_nothing() == clears(trip.vehicles[i], curve, trip.obstacles)
  } by {
    gaps_cover_both_bodies(run, trip.vehicles[i], curve, trip.obstacles, outlines)
  }

  prove every i, run in runs {
    (keeps_limit(run, :steering) and keeps_limit(run, :hitch))
      == can_follow(trip.vehicles[i], curve)
  }

  Report {
    collisions: collisions_in(runs),
    excesses: excesses_in(runs),
    approaches: approaches_that_count(runs, guides),
    curve,
    outlines,
    guides,
    runs,
  }
}

// With no vehicle selected, nothing has been checked, so that isn't a pass.
pub fn Report.passes(self) -> Bool {
  not @runs.is_empty() and @collisions.is_empty() and @excesses.is_empty()
}

spec fn deserves_to_pass(trip: Trip, curve: Curve) -> Bool {
  not trip.vehicles.is_empty() and every vehicle in trip.vehicles {
    clears(vehicle, curve, trip.obstacles) and can_follow(vehicle, curve)
  }
}

spec fn clears(vehicle: Vehicle, curve: Curve, obstacles: [Obstacle]) -> Bool {
  every obstacle in obstacles {
    every pose in drive(vehicle, curve) {
      gap_between(pose.tractor, obstacle.outline()) > 0
        and if pose.trailer is some(trailer) { gap_between(trailer, obstacle.outline()) > 0 }
    }
  }
}

proof fn gaps_cover_both_bodies(
  run: Run,
  vehicle: Vehicle,
  curve: Curve,
  obstacles: [Obstacle],
  outlines: [Outline],
) {
  require is_run_of(run, vehicle, curve, outlines), outlines.size == obstacles.size
  require every i, obstacle in obstacles { identical(outlines[i], obstacle.outline()) }
  claim run.touches_nothing() == clears(vehicle, curve, obstacles)
}

spec fn can_follow(vehicle: Vehicle, curve: Curve) -> Bool {
  every pose in drive(vehicle, curve) {
    pose.steering.abs() <= vehicle.steering_limit
      and if vehicle.trailer is some(trailer) { pose.hitch_angle().abs() <= trailer.hitch_limit }
  }
}

pub fn Report.has_guides(self) -> Bool { @guides.has(true) }

// The smallest gap that counts, of any vehicle, or the first collision.
pub fn Report.tightest(self) -> Encounter? {
  claim if result is some(found) {
    is_real(found, @runs) and (not @guides[found.obstacle] or found.gap < 50)
  }

  claim every run in @runs { has_no_gap_under(run, result, @guides) }
  claim every run in @runs { has_no_close_gap_under(run, result) }

  tightest_among(@approaches)
}

// The same, for one vehicle.
pub fn Report.tightest_for(self, run: Size) -> Encounter? {
  require run < @runs.size
  claim if result is some(found) {
    found.run == run and is_real(found, @runs) and (not @guides[found.obstacle] or found.gap < 50)
  }

  claim has_no_gap_under(@runs[run], result, @guides)
  claim has_no_close_gap_under(@runs[run], result)

  tightest_among(@approaches.filter(it => it.run == run))
}

spec fn has_no_gap_under(run: Run, tightest: Encounter?, guides: [Bool]) -> Bool {
  every obstacle, gaps in run.gaps {
    guides[obstacle] or every gap in gaps { tightest is some(found) and found.gap <= gap }
  }
}

// A figure never hides a touch, or a gap of under 5 cm, whatever the obstacle is.
spec fn has_no_close_gap_under(run: Run, tightest: Encounter?) -> Bool {
  every gaps in run.gaps {
    every gap in gaps { gap >= 50 or (tightest is some(found) and found.gap <= gap) }
  }
}

// The smallest gap that counts, of those to guides.
pub fn Report.close_guide(self) -> Encounter? {
  claim if result is some(found) {
    is_real(found, @runs) and @guides[found.obstacle] and found.gap < 50
  }

  // No guide is nearer, and if there's none, they're all 5 cm off or more.
  claim every run in @runs {
    every obstacle, gaps in run.gaps {
      not @guides[obstacle] or every gap in gaps { gap >= (result?.gap else 50) }
    }
  }

  tightest_among(@approaches.filter(it => @guides[it.obstacle]))
}

// One vehicle's smallest gap that counts, at one step.
pub fn Report.clearance_at(self, run: Size, step: Size) -> Gap {
  require run < @runs.size, every gaps in @runs[run].gaps { step < gaps.size }
  claim every obstacle, gaps in @runs[run].gaps { @guides[obstacle] or result <= gaps[step] }
  claim result == wide_gap or any obstacle, gaps in @runs[run].gaps {
    result == gaps[step] and (not @guides[obstacle] or result < 50)
  }

  // It never hides a touch, or a gap of under 5 cm, whatever the obstacle is.
  claim every gaps in @runs[run].gaps { gaps[step] >= 50 or result <= gaps[step] }

  least_that_counts(@runs[run], step, @guides)
}

// The smallest gap of any vehicle to one obstacle, whether or not it counts. There's none without a
// vehicle.
pub fn Report.least_gap_to(self, obstacle: Size) -> Gap? {
  claim if result is some(least) {
    any run in @runs { run.gaps[obstacle].has(least) }
  }

  claim every run in @runs {
    every gap in run.gaps[obstacle] { result is some(least) and least <= gap }
  }

  @runs.filter_map(run => run.gaps[obstacle].min()).min()
}

// Whichever obstacles are guides, the vehicles go the same way, with the same gaps and collisions.
pub proof fn guides_move_nothing(before: Trip, after: Trip, was: Report, now: Report) {
  require identical(after, Trip { ..before, obstacles: after.obstacles })
  require after.obstacles.size == before.obstacles.size
  require every i, obstacle in before.obstacles {
    identical(after.obstacles[i].shape, obstacle.shape)
  }

  require identical(was, Report(before)), identical(now, Report(after))

  claim identical(now.runs, was.runs)
  claim identical(now.collisions, was.collisions) and now.passes() == was.passes()
  claim every obstacle in 0..before.obstacles.size {
    now.least_gap_to(obstacle) == was.least_gap_to(obstacle)
  }

  prove identical(now.outlines, was.outlines)
  prove now.runs.size == was.runs.size

  prove every i, run in was.runs {
    every j, gaps in run.gaps { identical(now.runs[i].gaps[j], gaps) }
  }
}
