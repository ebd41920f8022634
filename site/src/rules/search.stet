// Looks for a better route near the one that's drawn, by moving one waypoint at a time. It judges
// by a quick, coarse score, so what it finds has to pass the real check before it's offered.
import ./check { Check }
import ./clearance { Gap, wide_gap }
import ./curve { Curve, headings_of }
import ./drive { drive, drive_on }
import ./editing { nudge_waypoint, on_site }
import ./gate { grade_of, is_no_worse }
import ./geometry { Point, point }
import ./limits { Joint, angle_of, limit_of }
import ./report { Report }
import ./route { Route, Waypoint }
import ./run { Run, gap_at }
import ./sides { keeps_sides }
import ./summary { Summary }
import ./swept { thinned }
import ./tightest { least_room }
import ./trip { Trip }

// A waypoint is moved by a stride, in meters, which halves whenever a round gains nothing.
// The first try is gentle, to keep the route much as it was drawn, and the second is bold.
const gentle_stride = 1.28
const bold_stride = 5.12
const last_stride = 0.04
const most_rounds = 40
const longest_leg = 12.0
const coarse_step = 0.4

// While aiming, a gap of under this many millimeters, on the route or past its end, far outweighs
// any want of room. So does a joint at its limit.
const near_touch = 50
const danger_weight = 100.0

// The millimeters that are sought from a guide. That's just over what a green verdict needs.
const guide_room = least_room + 10

// The first two look for room along the route. If that leaves it stopping short, the third aims its
// end. That comes separately, so that a barrier which no route can miss doesn't spoil the others.
type Stage = gentle | bold | aiming | done

// `best` has the least penalty in this stage, and `kept` is the best that has had the real check.
pub type Search {
  pub readonly original: Trip,
  pub readonly best: Trip,
  kept: Summary,
  penalty: F64,
  stage: Stage = :gentle,
  stride: F64 = gentle_stride,
  waypoint: Size = 1,
  rounds: Int = 0,
  has_gained: Bool = false,
}
  claim identical(@kept.trip, Trip { ..@original, route: @kept.trip.route })
  claim identical(@kept.trip, @original) or Report(@kept.trip).passes()
  claim identical(@kept.trip, @original) or keeps_sides(@original, @kept.trip.route)
  claim is_no_worse(@kept.trip, @original)
  claim has_same_ends(@best.route, @original.route)
    and has_same_ends(@kept.trip.route, @original.route)
  claim @waypoint >= 1

pub fn Search.new(trip: Trip) -> Search {
  Search {
    original: trip,
    best: trip,
    kept: Summary(Check(trip)),
    penalty: penalty_of(trip, :gentle),
  }
}

pub fn Search.is_done(self) -> Bool { @stage == :done }

fn Search.is_stuck(self) -> Bool { @stride < last_stride or @rounds >= most_rounds }

// Does a little of the work, so that the page can draw in between.
pub fn Search.advance(edit self) {
  last = @best.route.waypoints.size - 1
  if @penalty == 0.0 or @is_stuck() {
    @end_stage()
  } else if @stage == :aiming {
    // Only the two waypoints before the end do much to turn it, and only by moving sideways.
    for index in max(last - 2, 1)..last {
      right = headings_of(@best.route)[index].right()
      @try_moves(index, [right, -right])
    }

    @end_round()
  } else if @waypoint < last {
    @try_moves(@waypoint, [point(1.0, 0.0), point(-1.0, 0.0), point(0.0, 1.0), point(0.0, -1.0)])
    @waypoint += 1
  } else {
    @end_round()
  }
}

fn Search.try_moves(edit self, index: Size, directions: [Point]) {
  require 1 <= index < @best.route.waypoints.size - 1

  for direction in directions {
    var trial = copy @best
    nudge_waypoint(edit trial.route, index, direction * @stride) catch _ { continue }
    prove has_same_ends(trial.route, @best.route)

    // What's ahead is the quicker to score, and at a barrier it rules out nearly every move.
    (ahead, to_beat) = (penalty_ahead(trial, @stage), 0.995 * @penalty)
    if ahead >= to_beat { continue }
    penalty = ahead + penalty_along(trial, @stage)
    if penalty < to_beat and keeps_sides(@original, trial.route) {
      (@best, @penalty, @has_gained) = (trial, penalty, true)
    }
  }
}

fn Search.end_round(edit self) {
  if not @has_gained { @stride /= 2.0 }
  (@waypoint, @has_gained, @rounds) = (1, false, @rounds + 1)
}

fn Search.end_stage(edit self) {
  route = copy @best.route
  found = if route == @kept.trip.route {
    copy @kept
  } else {
    Summary(Check(Trip { ..@original, route }))
  }

  stops_short = found.outcome is :stops_short(_, _)

  // An aim that misses has only bent the route for nothing.
  is_wanted = is_better(found, @kept) and not (@stage == :aiming and stops_short)

  // No move goes round a guide, but adding waypoints can shift the line too.
  if is_wanted and keeps_sides(@original, route) { @kept = found }

  needs_aim = @kept.outcome is :stops_short(_, _) or (stops_short and @kept.outcome is not :passed)
  if @stage == :gentle and @penalty > 0.0 {
    // Waypoints are only added once the planner's own have turned out not to be enough.
    @begin(:bold, with_long_legs_split(route, 0), bold_stride)
  } else if @stage != :aiming and needs_aim {
    // A point on a long last leg lets the end turn, and leaves the rest where it is.
    start = if stops_short { route } else { copy @kept.trip.route }
    @begin(:aiming, with_long_legs_split(start, start.waypoints.size - 2), gentle_stride)
  } else {
    @stage = :done
  }
}

fn Search.begin(edit self, stage: Stage, take route: Route, stride: F64) {
  proved require has_same_ends(route, @original.route)

  @best.route = route
  (@stage, @stride, @penalty) = (stage, stride, penalty_of(@best, stage))
  (@waypoint, @has_gained, @rounds) = (1, false, 0)
}

// The verdict comes first, in the gate's order. Room only decides between two of the same grade.
fn is_better(found: Summary, other: Summary) -> Bool {
  if grade_of(found.outcome) == grade_of(other.outcome) and crowds_a_guide(found, other) {
    return false
  }

  found.outcome is not :failed | :unchecked and rank_of(found) > rank_of(other)
}

// Room from the other obstacles isn't worth the risk of clipping a guide between two checked steps.
fn crowds_a_guide(found: Summary, other: Summary) -> Bool {
  (found.close_guide else wide_gap) < (other.close_guide else wide_gap)
}

// The room that's ranked is from the other obstacles, even if a guide is nearer.
fn rank_of(summary: Summary) -> (Int, Int) { (Int(grade_of(summary.outcome)), summary.room()) }

fn with_long_legs_split(route: Route, first_leg: Size) -> Route {
  claim has_same_ends(result, route)

  stations = Curve(route).stations
  var split = route
  for leg in reverse first_leg..route.waypoints.size - 1 {
    invariant has_same_ends(split, route) and split.waypoints.size >= route.waypoints.size

    along = stations.filter(it => it.leg == leg)
    if along[along.size - 1].traveled - along[0].traveled <= longest_leg { continue }

    // A leg that can't take another point stays whole.
    place = on_site(along[along.size / 2].place) catch _ { continue }
    split.change(points => points.insert(leg + 1, Waypoint { place })) catch _ { continue }
  }

  split
}

// It's 0 once there's a little to spare everywhere, which makes up for the coarse steps.
fn penalty_of(trip: Trip, stage: Stage) -> F64 {
  penalty_ahead(trip, stage) + penalty_along(trip, stage)
}

fn penalty_along(trip: Trip, stage: Stage) -> F64 {
  curve = Curve(trip.route, step: coarse_step)
  outlines = trip.obstacles.map(it => it.outline())
  trip.vehicles.sum(vehicle => {
    run = Run(vehicle, curve, outlines)
    strains = Joint.all.sum(joint => strain(run, joint))
    usual = want_of_room(run, trip) + strains
    if stage != :aiming { return usual }
    usual + danger_weight * (crowding(run.gaps, near_touch) + strains)
  })
}

fn penalty_ahead(trip: Trip, stage: Stage) -> F64 {
  if stage != :aiming { return 0.0 }
  curve = Curve(trip.route, step: coarse_step)
  outlines = trip.obstacles.map(it => it.outline())
  trip.vehicles.sum(vehicle => {
    end = drive(vehicle, curve).last() else panic("a curve has a step")
    poses = thinned(drive_on(vehicle, end, curve.end_heading), coarse_step)
    gaps = outlines.map(outline => poses.map(pose => gap_at(pose, outline)))
    danger_weight * crowding(gaps, near_touch)
  })
}

fn want_of_room(run: Run, trip: Trip) -> F64 {
  var total = 0.0
  for index, obstacle in trip.obstacles {
    wanted = if obstacle.is_guide { guide_room } else { trip.margin_in_millimeters() + 100 }
    total += shortfall(run.gaps[index], wanted)
  }

  total
}

fn crowding(gaps_by_obstacle: [List<Gap>], wanted: Int) -> F64 {
  gaps_by_obstacle.sum(gaps => shortfall(gaps, wanted))
}

fn shortfall(gaps: [Gap], wanted: Int) -> F64 {
  gaps.sum(gap => max(1.0 - F64(gap) / F64(wanted), 0.0).powi(2))
}

fn strain(run: Run, joint: Joint) -> F64 {
  limit = limit_of(run.vehicle, joint) else return 0.0
  run.poses.sum(pose => max(angle_of(pose, joint) - (limit - 1.0), 0.0)) / 4.0
}

// The route to offer, if the search has found one.
pub fn Search.proposal(self) -> Route? {
  claim if result is some(route) { Report(Trip { ..@original, route }).passes() }
  claim if result is some(route) { is_no_worse(Trip { ..@original, route }, @original) }
  claim if result is some(route) { has_same_ends(route, @original.route) }
  claim if result is some(route) { keeps_sides(@original, route) }

  if @kept.trip.route != @original.route { @kept.trip.route } else { none }
}

// That includes their headings, set or not.
spec fn has_same_ends(a: Route, b: Route) -> Bool {
  identical(a.waypoints.first(), b.waypoints.first())
    and identical(a.waypoints.last(), b.waypoints.last())
}
