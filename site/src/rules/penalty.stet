// Scores a route that a search is trying. It's quick and coarse, so it's no verdict.
import ./clearance { Gap }
import ./curve { Curve }
import ./drive { drive, drive_on }
import ./limits { Joint, angle_of, limit_of }
import ./run { Run, gap_at }
import ./swept { thinned }
import ./tightest { least_room }
import ./trip { Trip }

// The meters between the steps that are scored, which is four of the real check's.
const coarse_step = 0.4

// The real check may find less between those steps, so a little is sought to spare. It's this many
// millimeters over the wanted clearance, and this many degrees under each limit.
const spare_room = 100
const spare_degrees = 1.0

// The millimeters that are sought from a guide. That's just over what a green verdict needs.
const guide_room = least_room + 10

// A touch at one step costs 1, and so does a joint that's this many degrees too far round.
const degrees_per_touch = 4.0

// A danger costs this many times as much as a want of room.
const danger_weight = 100.0

// `room` is clearance along the route. `aim` is that too, but first of all no danger: nothing
// within `least_room`, on the route or past its end, and no joint at its limit.
pub type Goal = room | aim

// It's 0 once there's enough to spare everywhere. One of `to_beat` or more may be too low, since
// the scoring stops as soon as it gets that far.
pub fn penalty_of(trip: Trip, goal: Goal, to_beat: F64 = F64.infinity()) -> F64 {
  curve = Curve(trip.route, step: coarse_step)
  match goal {
    :room => sum_over_runs(trip, curve, run => want_of_room(run, trip) + strain_of(run))
    :aim => penalty_for_aim(trip, curve, to_beat)
  }
}

fn penalty_for_aim(trip: Trip, curve: Curve, to_beat: F64) -> F64 {
  // What's ahead is the quicker to score, and at a barrier it rules out nearly every move.
  ahead = danger_ahead(trip, curve)
  if ahead >= to_beat { return ahead }
  ahead + sum_over_runs(trip, curve, run => {
    strain = strain_of(run)
    want_of_room(run, trip) + strain + danger_weight * (crowding(run.gaps) + strain)
  })
}

fn sum_over_runs(trip: Trip, curve: Curve, score: fn(Run) -> F64) -> F64 {
  outlines = trip.obstacles.map(it => it.outline())
  trip.vehicles.sum(vehicle => score(Run(vehicle, curve, outlines)))
}

fn danger_ahead(trip: Trip, curve: Curve) -> F64 {
  outlines = trip.obstacles.map(it => it.outline())
  trip.vehicles.sum(vehicle => {
    end = drive(vehicle, curve).last() else panic("a curve has a step")
    poses = thinned(drive_on(vehicle, end, curve.end_heading), coarse_step)
    danger_weight * crowding(outlines.map(outline => poses.map(pose => gap_at(pose, outline))))
  })
}

fn want_of_room(run: Run, trip: Trip) -> F64 {
  var total = 0.0
  for index, obstacle in trip.obstacles {
    wanted = if obstacle.is_guide { guide_room } else { trip.margin_in_millimeters() + spare_room }
    total += shortfall(run.gaps[index], wanted)
  }

  total
}

// It's measured against the verdict's own limit, since a corner could clip anything that's nearer.
fn crowding(gaps_by_obstacle: [List<Gap>]) -> F64 {
  gaps_by_obstacle.sum(gaps => shortfall(gaps, least_room))
}

fn shortfall(gaps: [Gap], wanted: Int) -> F64 {
  gaps.sum(gap => max(1.0 - F64(gap) / F64(wanted), 0.0).powi(2))
}

fn strain_of(run: Run) -> F64 {
  Joint.all.sum(joint => {
    limit = limit_of(run.vehicle, joint) else return 0.0
    degrees = run.poses.sum(pose => max(angle_of(pose, joint) - (limit - spare_degrees), 0.0))
    degrees / degrees_per_touch
  })
}
