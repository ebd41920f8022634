// The smooth curve through a route's waypoints, cut into the steps at which vehicles are checked.
import ./geometry { Direction, Point, distance, is_within, point }
import ./route { Route }

part proofs/curve

pub const longest_step = 0.1

// Where the front axle is at one step, and the way that it's going, as a vector of any length. It's
// between the waypoints `leg` and `leg + 1`.
pub data Station { place: Point, tangent: Point, traveled: F64, leg: Size }

pub data Curve { start_heading: Direction, end_heading: Direction, stations: List<Station> }
  where stations.size >= 1

pub fn Curve.new(route: Route, step: F64 = longest_step) -> Curve {
  // It starts at the first waypoint, on the heading that it has there.
  claim identical(result.stations[0].place, route.waypoints[0].place)
  claim identical(result.start_heading, headings_of(route)[0])
  claim result.is_near_site()
  claim if step == longest_step { result.goes_end_to_end(route) }

  headings = headings_of(route)
  var last = Station {
    place: route.waypoints[0].place,
    tangent: headings[0].ahead(),
    traveled: 0.0,
    leg: 0,
  }

  var stations: List<Station> = [last]
  for leg in 0..route.waypoints.size - 1 {
    invariant identical(stations.last(), some(last))
    invariant if step == longest_step {
      has_short_steps(stations) and is_at(last.place, route.waypoints[leg].place)
    }

    bezier = leg_of(route, headings, leg)
    proof legs_are_near_site(route, headings, leg)

    count = bezier.count_steps(step)
    proof if step == longest_step { starts_at_its_start(bezier, count, last.place) }
    for i in 1..=count {
      invariant if step == longest_step {
        has_short_steps(stations) and has_reached(last.place, bezier, i - 1, count)
      }

      place = bezier.at(F64(i) / F64(count))
      proof if step == longest_step { step_is_short(bezier, i, count, last.place) }
      proof stays_near_site(bezier, i, count)
      tangent = bezier.tangent_at(F64(i) / F64(count))
      last = Station { place, tangent, traveled: last.traveled + distance(last.place, place), leg }
      stations.push(last)
    }

    proof if step == longest_step { ends_at_its_end(bezier, count, last.place) }
  }

  Curve { start_heading: headings[0], end_heading: headings[headings.size - 1], stations }
}

// A curve can swing out past the edge of the site, but not far enough for rounding to matter.
pub spec fn Curve.is_near_site(self) -> Bool {
  every station in @stations { is_within(station.place, 3000.0) }
}

// It goes all the way from the first waypoint to the last, in short steps.
pub spec fn Curve.goes_end_to_end(self, route: Route) -> Bool {
  opaque
  identical(@stations[0].place, route.waypoints[0].place)
    and has_short_steps(@stations)
    and is_at(@stations[@stations.size - 1].place, route.waypoints[route.waypoints.size - 1].place)
}

// Vehicles are checked at least every 10 cm, give or take a tenth of a millimeter.
spec fn has_short_steps(stations: [Station]) -> Bool {
  every i in 1..stations.size { is_short_step(stations[i - 1].place, stations[i].place) }
}

spec fn is_short_step(from: Point, to: Point) -> Bool {
  opaque
  distance(from, to) <= 0.1001
}

spec fn is_at(place: Point, waypoint: Point) -> Bool {
  opaque
  is_within(place, 3000.0) and is_within(place - waypoint, 1e-8)
}

pub fn Curve.length(self) -> F64 { @stations[@stations.size - 1].traveled }

// The first step that's at least this far along, or else the last one.
pub fn Curve.step_at(self, traveled: F64) -> Size {
  min(@stations.partition_point(station => station.traveled < traveled), @stations.size - 1)
}

// Whether one is the other run backward, to within this many meters all the way.
pub fn Curve.retraces(self, other: Curve, within: F64) -> Bool {
  @has_stations_on(other, within) and other.has_stations_on(self, within)
}

fn Curve.has_stations_on(self, other: Curve, within: F64) -> Bool {
  @stations.all(station => {
    share = 1.0 - station.traveled / @length()
    distance(station.place, other.place_at(share * other.length())) <= within
  })
}

fn Curve.place_at(self, traveled: F64) -> Point {
  step = @step_at(traveled)
  if step == 0 { return @stations[0].place }
  (from, to) = (@stations[step - 1], @stations[step])
  from.place.mix(to.place, (traveled - from.traveled) / (to.traveled - from.traveled))
}

// Each round about halves what's left to settle.
const settling_rounds = 50

// The curve's heading at each waypoint. Those that haven't been set are eased toward their
// neighbors, as a bent strip of wood would be, so that the steering changes smoothly.
pub fn headings_of(route: Route) -> List<Direction> {
  claim result.size == route.waypoints.size
  claim every i, waypoint in route.waypoints {
    if waypoint.bearing is some(bearing) { identical(result[i], Direction.from_bearing(bearing)) }
  }

  points = route.waypoints
  var headings = List.filled_by(points.size, i => {
    if points[i].bearing is some(bearing) { return Direction.from_bearing(bearing) }
    straight_along(route, min(i, points.size - 2))
  })

  for _ in 0..settling_rounds {
    for i, waypoint in points {
      if waypoint.bearing is none { headings[i] = eased(route, headings, i) else headings[i] }
    }
  }

  headings
}

// Mirroring a neighbor's heading about the leg between them would make that leg an arc. An end does
// just that. Any other waypoint weighs its two legs, and the shorter one counts for more.
fn eased(route: Route, headings: [Direction], index: Size) -> Direction? {
  var sum = point(0.0, 0.0)
  for neighbor in [index - 1, index + 1] {
    other = headings.get(neighbor) else continue
    leg = min(index, neighbor)
    straight = straight_along(route, leg)
    on_arc = other.mirrored_about(straight)
    if index == 0 or index == headings.size - 1 { return Direction.along(on_arc) }
    sum += (straight.ahead() + on_arc) / chord(route, leg).length()
  }

  Direction.along(sum)
}

fn straight_along(route: Route, leg: Size) -> Direction {
  Direction.along(chord(route, leg)) else panic("a route's waypoints are apart")
}

fn chord(route: Route, leg: Size) -> Point {
  route.waypoints[leg + 1].place - route.waypoints[leg].place
}

type Bezier { start: Point, leaving: Point, arriving: Point, end: Point }

fn leg_of(route: Route, headings: [Direction], leg: Size) -> Bezier {
  (start, end) = (route.waypoints[leg].place, route.waypoints[leg + 1].place)
  Bezier {
    start,
    leaving: start + handle(headings[leg], end - start),
    arriving: end - handle(headings[leg + 1], end - start),
    end,
  }
}

// This length makes a leg very nearly circular when its two headings allow that.
fn handle(heading: Direction, span: Point) -> Point {
  cosine = heading.ahead().dot(span) / span.length()
  heading.ahead() * (span.length() * 2.0 / (3.0 * (1.0 + max(cosine, 0.0))))
}

fn Bezier.at(self, share: F64) -> Point {
  middle = @leaving.mix(@arriving, share)
  early = @start.mix(@leaving, share).mix(middle, share)
  late = middle.mix(@arriving.mix(@end, share), share)
  early.mix(late, share)
}

fn Bezier.tangent_at(self, share: F64) -> Point {
  middle = @arriving - @leaving
  (@leaving - @start).mix(middle, share).mix(middle.mix(@end - @arriving, share), share)
}

// Rounding alone would often give a leg of a whole number of steps one more.
fn Bezier.count_steps(self, step: F64) -> Int {
  (@top_speed() / step - 1e-9).ceil().to_int_clamped()
}

// No part of the curve is longer than this times its share.
fn Bezier.top_speed(self) -> F64 {
  handles = max(distance(@start, @leaving), distance(@arriving, @end))
  3.0 * max(handles, distance(@leaving, @arriving))
}
