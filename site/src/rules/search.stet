// Looks for a better route near the one that's drawn, in stages that move one waypoint at a time.
// A move is only judged by its penalty, so a stage's route has the real check before it's kept.
import ./check { Check }
import ./curve { Curve, headings_of }
import ./editing { nudge_waypoint, on_site }
import ./gate { is_no_worse }
import ./geometry { Point, point }
import ./penalty { Goal, penalty_of }
import ./ranking { is_better }
import ./report { Report }
import ./route { Route, Waypoint }
import ./sides { keeps_sides }
import ./summary { Summary }
import ./trip { Trip }

// The first stage is gentle, to keep the route much as it was drawn, and the second is bold. If
// they leave it stopping short, the third aims its end. That comes separately, so that a barrier
// which no route can miss doesn't spoil the others.
table Stage | goal: Goal | first_stride: F64 {
  gentle    | :room      | 1.28
  bold      | :room      | 5.12
  aiming    | :aim       | 1.28
}

// A waypoint is moved by a stride, in meters, which halves whenever a round gains nothing.
const last_stride = 0.04
const most_rounds = 40

// A move has to get under this share of the penalty, so that no rounds are spent on tiny gains.
const share_to_beat = 0.995

// A leg of more meters than this is given a waypoint in its middle.
const longest_leg = 12.0

// `best` has the least penalty in this stage, and `kept` is the best that has had the real check.
pub type Search {
  pub readonly original: Trip,
  pub readonly best: Trip,
  pub readonly is_done: Bool = false,
  kept: Summary,
  stage: Stage,
  penalty: F64,
  stride: F64,
  waypoint: Size = 1,
  rounds: Int = 0,
  has_gained: Bool = false,
}
  claim identical(@kept.trip, Trip { ..@original, route: @kept.trip.route })
  claim identical(@kept.trip, @original) or Report(@kept.trip).passes()
  claim identical(@kept.trip, @original) or keeps_sides(@original, @kept.trip.route)
  claim is_no_worse(@kept.trip, @original)
  claim has_same_ends(@best.route, @original.route)
    and has_same_ends(@kept.trip.route, @original.route)
  claim @waypoint >= 1

pub fn Search.new(trip: Trip) -> Search {
  stage = Stage.gentle
  Search {
    original: trip,
    best: trip,
    kept: Summary(Check(trip)),
    stage,
    penalty: penalty_of(trip, stage.goal),
    stride: stage.first_stride,
  }
}

fn Search.begin(edit self, stage: Stage, take route: Route) {
  proved require has_same_ends(route, @original.route)

  @best.route = route
  (@stage, @stride, @penalty) = (stage, stage.first_stride, penalty_of(@best, stage.goal))
  (@waypoint, @has_gained, @rounds) = (1, false, 0)
}

// Does a little of the work, so that the page can draw in between.
pub fn Search.advance(edit self) {
  has_settled = @penalty == 0.0 or @stride < last_stride or @rounds >= most_rounds
  match @stage.goal {
    :room => if has_settled { @finish_seeking_room() } else { @seek_room() }
    :aim => if has_settled { @finish_aiming() } else { @aim() }
  }
}

// A round tries each waypoint between the ends, one to a call.
fn Search.seek_room(edit self) {
  if @waypoint >= @best.route.waypoints.size - 1 { return @end_round() }
  @try_moves(@waypoint, [point(1.0, 0.0), point(-1.0, 0.0), point(0.0, 1.0), point(0.0, -1.0)])
  @waypoint += 1
}

// Only the two waypoints before the end do much to turn it, and only by moving sideways.
fn Search.aim(edit self) {
  last = @best.route.waypoints.size - 1
  for index in max(last - 2, 1)..last {
    right = headings_of(@best.route)[index].right()
    @try_moves(index, [right, -right])
  }

  @end_round()
}

fn Search.try_moves(edit self, index: Size, directions: [Point]) {
  require 1 <= index < @best.route.waypoints.size - 1

  for direction in directions {
    if @penalty == 0.0 { return }
    var trial = copy @best
    nudge_waypoint(edit trial.route, index, direction * @stride) catch _ { continue }
    prove has_same_ends(trial.route, @best.route)

    to_beat = share_to_beat * @penalty
    penalty = penalty_of(trial, @stage.goal, to_beat: to_beat)
    if penalty < to_beat and keeps_sides(@original, trial.route) {
      (@best, @penalty, @has_gained) = (trial, penalty, true)
    }
  }
}

fn Search.end_round(edit self) {
  if not @has_gained { @stride /= 2.0 }
  (@waypoint, @has_gained, @rounds) = (1, false, @rounds + 1)
}

fn Search.finish_seeking_room(edit self) {
  found = @check_best()
  @keep_if_better(found)
  if @stage == :gentle and @penalty > 0.0 {
    // Waypoints are only added once the planner's own have turned out not to be enough.
    @begin(:bold, with_long_legs_split(@best.route, 0))
  } else if route_to_aim(found, @kept) is some(route) {
    // A point on a long last leg lets the end turn, and leaves the rest where it is.
    @begin(:aiming, with_long_legs_split(route, route.waypoints.size - 2))
  } else {
    @is_done = true
  }
}

// The latest that stops short, unless there's a green route already.
fn route_to_aim(found: Summary, kept: Summary) -> Route? {
  match (found.outcome, kept.outcome) {
    (_, :passed) => none
    (:stops_short(_, _), _) => found.trip.route
    (_, :stops_short(_, _)) => kept.trip.route
    else => none
  }
}

fn Search.finish_aiming(edit self) {
  found = @check_best()

  // An aim that misses has only bent the route for nothing.
  if found.outcome is not :stops_short(_, _) { @keep_if_better(found) }
  @is_done = true
}

fn Search.check_best(self) -> Summary {
  if @best.route == @kept.trip.route { return @kept }
  Summary(Check(Trip { ..@original, route: @best.route }))
}

fn Search.keep_if_better(edit self, found: Summary) {
  proved require identical(found.trip, Trip { ..@original, route: found.trip.route })
  proved require has_same_ends(found.trip.route, @original.route)

  // No move goes round a guide, but adding waypoints can shift the line too.
  if is_better(found, @kept) and keeps_sides(@original, found.trip.route) { @kept = found }
}

fn with_long_legs_split(route: Route, first_leg: Size) -> Route {
  claim has_same_ends(result, route)

  stations = Curve(route).stations
  var split = route
  for leg in reverse first_leg..route.waypoints.size - 1 {
    invariant has_same_ends(split, route) and split.waypoints.size >= route.waypoints.size

    along = stations.filter(it => it.leg == leg)
    if along[along.size - 1].traveled - along[0].traveled <= longest_leg { continue }

    // A leg that can't take another point stays whole.
    place = on_site(along[along.size / 2].place) catch _ { continue }
    split.change(points => points.insert(leg + 1, Waypoint { place })) catch _ { continue }
  }

  split
}

// The route to offer, if the search has found one.
pub fn Search.proposal(self) -> Route? {
  claim if result is some(route) { Report(Trip { ..@original, route }).passes() }
  claim if result is some(route) { is_no_worse(Trip { ..@original, route }, @original) }
  claim if result is some(route) { has_same_ends(route, @original.route) }
  claim if result is some(route) { keeps_sides(@original, route) }

  if @kept.trip.route != @original.route { @kept.trip.route } else { none }
}

// That includes their headings, set or not.
spec fn has_same_ends(a: Route, b: Route) -> Bool {
  identical(a.waypoints.first(), b.waypoints.first())
    and identical(a.waypoints.last(), b.waypoints.last())
}
