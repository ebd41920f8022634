// Points and directions on the ground. Lengths are in meters. As on the screen, x runs east and y
// runs south, so a positive angle is a turn to the right.
import vectors

part proofs/geometry

pub type Point = vectors.Vec2<F64>

// A site reaches this far each way from its origin.
pub const site_reach = 1000.0

pub type Place = Point where it.x.abs() <= site_reach and it.y.abs() <= site_reach

// Degrees clockwise from north, as on a compass.
pub type Bearing = F64 where 0.0 <= it <= 360.0, "must be from 0° to 360°"

pub fn point(x: F64, y: F64) -> Point { vectors.vec2(x, y) }

pub fn distance(a: Point, b: Point) -> F64 { (b - a).length() }

pub spec fn is_within(vector: Point, most: F64) -> Bool {
  vector.x.abs() <= most and vector.y.abs() <= most
}

pub fn nearest_on_segment(from: Point, start: Point, end: Point) -> Point {
  along = end - start
  if along.length_squared() < 1e-18 { return start }
  start + along * ((from - start).dot(along) / along.length_squared()).clamp(0.0, 1.0)
}

pub fn distance_to_segment(from: Point, start: Point, end: Point) -> F64 {
  distance(from, nearest_on_segment(from, start, end))
}

// No point of a segment is nearer than the one that's found, by more than 0.2 mm.
pub proof fn no_point_is_nearer(from: Point, start: Point, end: Point, share: F64) {
  spec meters = distance(from, start.mix(end, share))

  require is_within(from, 20.0), is_within(start, 15e3), is_within(end, 15e3)
  require 0.0 <= share <= 1.0, meters <= 7.0

  claim distance_to_segment(from, start, end) <= meters + 2e-4

  (along, other) = (end - start, start.mix(end, share) - from)
  found = nearest_on_segment(from, start, end) - from
  bounds_its_parts(other)
  if along.length_squared() < 1e-18 {
    prove is_within(along, 1e-8)
    prove is_within(found - other, 1e-7)
    is_hardly_longer(found, other)
  } else {
    best = ((from - start).dot(along) / along.length_squared()).clamp(0.0, 1.0)
    leans_away(from - start, along, share)
    is_nearest(from, start, end, share, best)
  }
}

// An upright box round some points.
pub data Bounds { low: Point, high: Point }

pub fn Bounds.around(points: [Point]) -> Bounds {
  claim if are_near_site(points) { result.holds(points) }

  first = points.first() else point(0.0, 0.0)
  var low = first, high = first
  for next in points { (low, high) = (low.min(next), high.max(next)) }
  Bounds { low, high }
}

// A booth or a rounded corner can reach past the edge of the site.
pub spec fn are_near_site(points: [Point]) -> Bool {
  every place in points { is_within(place, 3000.0) }
}

pub spec fn Bounds.holds(self, points: [Point]) -> Bool {
  is_within(@low, 3000.0) and is_within(@high, 3000.0) and every place in points { @has(place) }
}

pub fn Bounds.has(self, place: Point) -> Bool {
  @low.x <= place.x <= @high.x and @low.y <= place.y <= @high.y
}

pub fn Bounds.middle(self) -> Point { @low.mix(@high, 0.5) }

pub fn Bounds.overlaps(self, other: Bounds) -> Bool {
  @low.x < other.high.x
    and other.low.x < @high.x
    and @low.y < other.high.y
    and other.low.y < @high.y
}

// The turn from one vector to another, from -180 to 180.
pub fn degrees_between(from: Point, to: Point) -> F64 {
  from.cross(to).atan2(from.dot(to)).to_degrees()
}

// A vector whose length is 1. Rounding can't build up in one, however often it's turned.
pub type Direction { pub readonly x: F64, pub readonly y: F64 }
  claim @x.abs() <= 1.001 and @y.abs() <= 1.001
  claim (@x * @x + @y * @y - 1.0).abs() <= 1e-14

pub const east = Direction { x: 1.0, y: 0.0 }

// Returns none for a vector that's too short to have a direction, or absurdly long.
pub fn Direction.along(vector: Point) -> Direction? {
  (x, y) = (vector.x, vector.y)
  if not (x.abs() <= 1e6 and y.abs() <= 1e6) { return none }
  length = (x * x + y * y).sqrt()
  if length < 1e-9 { return none }
  Direction { x: x / length, y: y / length }
}

pub fn Direction.from_bearing(bearing: F64) -> Direction {
  angle = bearing.to_radians()
  Direction.along(point(angle.sin(), -angle.cos())) else panic("a bearing has to be finite")
}

pub fn Direction.bearing(self) -> F64 { @x.atan2(-@y).to_degrees().floor_mod(360.0) }

pub fn Direction.ahead(self) -> Point { point(@x, @y) }
pub fn Direction.right(self) -> Point { point(-@y, @x) }

pub fn Direction.mirrored_about(self, axis: Direction) -> Point {
  axis.ahead() * (2.0 * @ahead().dot(axis.ahead())) - @ahead()
}
