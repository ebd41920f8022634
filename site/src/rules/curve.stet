// The smooth curve through a route's waypoints, cut into the steps at which vehicles are checked.
import ./geometry { Direction, Point, distance, east }
import ./route { Route }

pub const longest_step = 0.1

// Where the front axle is at one step. It's between the waypoints `leg` and `leg + 1`.
pub data Station { place: Point, traveled: F64, leg: Size }

pub data Curve { start_heading: Direction, stations: List<Station> } where stations.size >= 1

pub fn Curve.new(route: Route, step: F64 = longest_step) -> Curve {
  var last = Station { place: route.waypoints[0].place, traveled: 0.0, leg: 0 }
  var stations: List<Station> = [last]
  for leg in 0..route.waypoints.size - 1 {
    bezier = leg_of(route, leg)
    count = (bezier.top_speed() / step).ceil().to_int_clamped()
    for i in 1..=count {
      place = bezier.at(F64(i) / F64(count))
      last = Station { place, traveled: last.traveled + distance(last.place, place), leg }
      stations.push(last)
    }
  }

  Curve { start_heading: heading_at(route, 0), stations }
}

pub fn Curve.length(self) -> F64 { @stations[@stations.size - 1].traveled }

// The first step that's at least this far along, or else the last one.
pub fn Curve.step_at(self, traveled: F64) -> Size {
  min(@stations.partition_point(station => station.traveled < traveled), @stations.size - 1)
}

// Unless it's been set, a heading follows the circle through the waypoint and its two neighbors. At
// an end, it makes the last leg an arc.
pub fn heading_at(route: Route, index: Size) -> Direction {
  points = route.waypoints
  if points[index].bearing is some(bearing) { return Direction.from_bearing(bearing) }
  if 0 < index < points.size - 1 {
    (before, after) = (chord(route, index - 1), chord(route, index))
    tangent = before / before.length_squared() + after / after.length_squared()
    return Direction.along(tangent) else Direction.along(before.perpendicular()) else east
  }

  neighbor = if index == 0 { 1 } else { index - 1 }
  straight = Direction.along(chord(route, min(index, neighbor))) else east
  if points.size == 2 and points[neighbor].bearing is none { return straight }
  Direction.along(heading_at(route, neighbor).mirrored_about(straight)) else straight
}

fn chord(route: Route, leg: Size) -> Point {
  route.waypoints[leg + 1].place - route.waypoints[leg].place
}

type Bezier { start: Point, leaving: Point, arriving: Point, end: Point }

fn leg_of(route: Route, leg: Size) -> Bezier {
  (start, end) = (route.waypoints[leg].place, route.waypoints[leg + 1].place)
  Bezier {
    start,
    leaving: start + handle(heading_at(route, leg), end - start),
    arriving: end - handle(heading_at(route, leg + 1), end - start),
    end,
  }
}

// This length makes a leg very nearly circular when its two headings allow that.
fn handle(heading: Direction, span: Point) -> Point {
  cosine = heading.ahead().dot(span) / span.length()
  heading.ahead() * (span.length() * 2.0 / (3.0 * (1.0 + max(cosine, 0.0))))
}

fn Bezier.at(self, share: F64) -> Point {
  middle = @leaving.mix(@arriving, share)
  early = @start.mix(@leaving, share).mix(middle, share)
  late = middle.mix(@arriving.mix(@end, share), share)
  early.mix(late, share)
}

// No part of the curve is longer than this times its share.
fn Bezier.top_speed(self) -> F64 {
  handles = max(distance(@start, @leaving), distance(@arriving, @end))
  3.0 * max(handles, distance(@leaving, @arriving))
}
