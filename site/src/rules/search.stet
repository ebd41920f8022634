// Looks for a better route near the one that's drawn, by moving one waypoint at a time. It judges
// by a quick, coarse score, so what it finds has to pass the real check before it's offered.
import ./check { Check }
import ./curve { Curve }
import ./editing { nudge_waypoint, on_site }
import ./gate { grade_of, is_no_worse }
import ./geometry { point }
import ./limits { Joint, angle_of, limit_of }
import ./report { Report }
import ./route { Route, Waypoint }
import ./run { Run }
import ./trip { Trip }

// A waypoint is moved by a stride, in meters, which halves whenever a round gains nothing.
// The first try is gentle, to keep the route much as it was drawn, and the second is bold.
const gentle_stride = 1.28
const bold_stride = 5.12
const last_stride = 0.04
const most_rounds = 40
const longest_leg = 12.0

pub type Search {
  pub readonly original: Trip,
  pub readonly best: Trip,
  penalty: F64,
  stride: F64 = gentle_stride,
  waypoint: Size = 1,
  rounds: Int = 0,
  has_gained: Bool = false,
  has_split: Bool = false,
}

pub fn Search.new(trip: Trip) -> Search {
  Search { original: trip, best: trip, penalty: penalty_of(trip) }
}

pub fn Search.is_done(self) -> Bool { @penalty == 0.0 or (@is_stuck() and @has_split) }

fn Search.is_stuck(self) -> Bool { @stride < last_stride or @rounds >= most_rounds }

// Does a little of the work, so that the page can draw in between.
pub fn Search.advance(edit self) {
  if @is_stuck() {
    // Waypoints are only added once the planner's own have turned out not to be enough.
    best = Trip { ..@best, route: with_long_legs_split(@best.route) }
    self = Search {
      original: @original,
      penalty: penalty_of(best),
      best,
      stride: bold_stride,
      has_split: true,
    }
  } else if @waypoint < @best.route.waypoints.size - 1 {
    @try_moves()
    @waypoint += 1
  } else {
    if not @has_gained { @stride /= 2.0 }
    (@waypoint, @has_gained, @rounds) = (1, false, @rounds + 1)
  }
}

fn Search.try_moves(edit self) {
  for direction in [point(1.0, 0.0), point(-1.0, 0.0), point(0.0, 1.0), point(0.0, -1.0)] {
    var trial = copy @best
    nudge_waypoint(edit trial.route, @waypoint, direction * @stride) catch _ { continue }
    penalty = penalty_of(trial)
    if penalty < 0.995 * @penalty { (@best, @penalty, @has_gained) = (trial, penalty, true) }
  }
}

fn with_long_legs_split(route: Route) -> Route {
  stations = Curve(route).stations
  var split = route
  for leg in reverse 0..route.waypoints.size - 1 {
    along = stations.filter(it => it.leg == leg)
    if along[along.size - 1].traveled - along[0].traveled <= longest_leg { continue }

    // A leg that can't take another point stays whole.
    place = on_site(along[along.size / 2].place) catch _ { continue }
    split.change(points => points.insert(leg + 1, Waypoint { place })) catch _ { continue }
  }

  split
}

// It's 0 once there's a little to spare everywhere, which makes up for the coarse steps.
fn penalty_of(trip: Trip) -> F64 {
  curve = Curve(trip.route, step: 0.4)
  outlines = trip.obstacles.map(it => it.outline())
  wanted = F64(trip.margin_in_millimeters() + 100)
  trip.vehicles.sum(vehicle => {
    run = Run(vehicle, curve, outlines)
    crowding = run.gaps.sum(gaps => gaps.sum(gap => max(1.0 - F64(gap) / wanted, 0.0).powi(2)))
    crowding + Joint.all.sum(joint => strain(run, joint))
  })
}

fn strain(run: Run, joint: Joint) -> F64 {
  limit = limit_of(run.vehicle, joint) else return 0.0
  run.poses.sum(pose => max(angle_of(pose, joint) - (limit - 1.0), 0.0)) / 4.0
}

// The route to offer, if the search has found one.
pub fn Search.proposal(self) -> Route? {
  claim if result is some(route) { Report(Trip { ..@original, route }).passes() }
  claim if result is some(route) { is_no_worse(Trip { ..@original, route }, @original) }

  route = @best.route
  (before, after) = (Check(@original), Check(Trip { ..@original, route }))
  if after.report.passes() and rank_of(after) > rank_of(before) { route } else { none }
}

// The verdict comes first, in the gate's order. Room only decides between two of the same grade.
fn rank_of(check: Check) -> (Int, Int) {
  (Int(grade_of(check.outcome)), check.tightest?.gap else 0)
}
