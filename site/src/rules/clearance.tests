import random { Rng }
import ./drive { standing }
import ./examples { booth, curb }
import ./fleet
import ./geometry { Direction, east }
import ./helpers { Coordinate, Degrees, UnitDraw, meters_from }
import ./towing { Link }

// It covers x from -8.4 to 1.4, and y from -1.25 to 1.25.
const truck = standing(fleet.rigid_truck, point(0.0, 0.0), east).tractor

fn outline_of(places: [(F64, F64)], is_solid: Bool = false) -> Outline {
  Outline(places.map(((x, y)) => point(x, y)), is_solid)
}

test "a gap is measured from the sides, the overhangs and their corners" {
  expect gap_between(truck, outline_of([(-20.0, 2.0), (20.0, 2.0)])) == 750
  expect gap_between(truck, outline_of([(2.0, -9.0), (2.0, 9.0)])) == 600
  expect gap_between(truck, outline_of([(-8.5, 0.0), (-12.0, 0.0)])) == 100
  expect gap_between(truck, outline_of([(1.7, 1.65), (9.0, 9.0)])) == 500
  expect gap_between(truck, outline_of([(0.0, 7.0), (1.0, 7.0)])) == wide_gap
}

test "touching, straddling, covering and standing inside are all collisions" {
  expect gap_between(truck, outline_of([(-20.0, 1.25), (20.0, 1.25)])) == 0
  expect gap_between(truck, outline_of([(-3.0, -30.0), (-3.0, 30.0)])) == 0
  expect gap_between(truck, outline_of([(-3.0, 0.0), (-3.0, 0.0)])) == 0
  triangle = [(-90.0, -50.0), (90.0, -50.0), (0.0, 90.0)]
  expect gap_between(truck, outline_of(triangle, is_solid: true)) == 0
}

// Tries a point at every centimeter of the outline.
fn sampled_meters(body: Body, outline: Outline) -> F64 {
  own = Outline(body.corners(), true)
  if outline.encloses(own.points[0]) { return 0.0 }
  var least = 5.0
  for i in 1..outline.points.size {
    (start, end) = (outline.points[i - 1], outline.points[i])
    count = (distance(start, end) * 100.0).to_int_clamped() + 1
    for sample in 0..=count {
      place = start.mix(end, F64(sample) / F64(count))
      if distance(place, body.link.axle()) > 13.0 { continue }
      if own.encloses(place) { return 0.0 }
      for side in 1..5 {
        least = min(least, distance_to_segment(place, own.points[side - 1], own.points[side]))
      }
    }
  }

  least
}

test "a gap agrees with a slow measurement, and with the span that's drawn" (
  corners: [(Coordinate, Coordinate); 3],
  bearing: Degrees,
  is_solid: Bool,
) {
  body = standing(fleet.rigid_truck, point(0.3, 0.1), Direction.from_bearing(F64(bearing))).tractor
  outline = outline_of(corners.map(((x, y)) => (F64(x), F64(y))), is_solid: is_solid)
  meters = F64(gap_between(body, outline)) / 1000.0
  span = shortest_span(body, outline)
  expect meters.is_near(sampled_meters(body, outline), 0.006)
  expect meters.is_near(min(distance(span.on_body, span.on_obstacle), 5.0), 0.00051)
}

test "no line is missed in an outline of many sections" {
  near = each(0..20)
  places = List.filled_by(20, i => (F64(i - near) * 12.0 - 3.0, if i == near { 2.0 } else { 30.0 }))
  expect gap_between(truck, outline_of(places)) == 750
  crossing = List.filled_by(21, i => (-3.0, F64(i - near) * 20.0 - 10.0))
  expect gap_between(truck, outline_of(crossing)) == 0
}

test "a vehicle in an island's notch is clear of it, whichever way the island is drawn" {
  corners: List<(F64, F64)> = [
    (-30.0, -30.0), (30.0, -30.0), (30.0, 30.0), (-30.0, 30.0),
    (-30.0, 2.0), (3.0, 2.0), (3.0, -4.0), (-30.0, -4.0),
  ]
  island = outline_of(each(corners, corners.reversed()), is_solid: true)
  expect gap_between(truck, island) == 750
  expect gap_between(standing(fleet.rigid_truck, point(1.5, 0.0), east).tractor, island) == 100
  expect gap_between(standing(fleet.rigid_truck, point(1.7, 0.0), east).tractor, island) == 0

  // These stand in its arms and behind the notch, more than 5 m from any edge.
  for place in [point(0.0, 15.0), point(0.0, -15.0), point(20.0, 2.0)] {
    expect gap_between(standing(fleet.rigid_truck, place, east).tractor, island) == 0
  }
}

test "a corner that's level with a vehicle's middle doesn't turn an island inside out" {
  diamond = [(-90.0, 0.0), (0.0, -90.0), (90.0, 0.0), (0.0, 90.0)]
  arrowhead = [(40.0, 0.0), (-90.0, -90.0), (90.0, 0.0), (-90.0, 90.0)]
  expect gap_between(truck, outline_of(diamond, is_solid: true)) == 0
  expect gap_between(truck, outline_of(arrowhead, is_solid: true)) == wide_gap
}

// The map fills the middle of a star, which its edge goes round twice.
test "an island is solid where it overlaps itself" {
  star = [(0.0, -90.0), (53.0, 73.0), (-86.0, -28.0), (86.0, -28.0), (-53.0, 73.0)]
  expect gap_between(truck, outline_of(star, is_solid: true)) == 0
}

// Along a line, the distance from a body falls and then rises, so its least can be closed in on.
fn meters_to_line(body: Body, start: Point, end: Point) -> F64 {
  var low = start, high = end
  for _ in 0..40 {
    (early, late) = (low.mix(high, 1.0 / 3.0), low.mix(high, 2.0 / 3.0))
    if meters_from(body, early) < meters_from(body, late) { high = late } else { low = early }
  }

  meters_from(body, low)
}

// Seen from inside a shape, its edge goes all the way round.
fn modeled_meters(body: Body, edge: [Point], is_solid: Bool) -> F64 {
  var least = 5.0, radians = 0.0
  for i in 0..(if is_solid { edge.size } else { edge.size - 1 }) {
    (start, end) = (edge[i], edge[(i + 1) % edge.size])
    least = min(least, meters_to_line(body, start, end))
    (from, to) = (start - body.link.lead, end - body.link.lead)
    radians += from.cross(to).atan2(from.dot(to))
  }

  if is_solid and radians.abs() > 3.0 { 0.0 } else { least }
}

fn somewhere(edit rng: Rng, middle: Point, reach: F64) -> Point {
  middle + point(rng.float() - 0.5, rng.float() - 0.5) * (2.0 * reach)
}

// It may be anywhere on the site, facing any way.
fn any_body(edit rng: Rng, size: UnitDraw) -> Body {
  (lead, unit) = (somewhere(edit rng, point(0.0, 0.0), 900.0), size.unit())
  heading = Direction.from_bearing(rng.float() * 360.0)
  Body { link: Link { lead, heading, length: unit.wheelbase }, unit }
}

fn expect_gap(body: Body, outline: Outline, meters: F64, tolerance: F64) {
  span = shortest_span(body, outline)
  expect (F64(gap_between(body, outline)) / 1000.0).is_near(meters, tolerance)
  expect min(distance(span.on_body, span.on_obstacle), 5.0).is_near(meters, tolerance)
  expect meters_from(body, span.on_body) < 1e-9
}

const rounding = 0.00052

test "any body's gap to a turned booth agrees with a slow model" (size: UnitDraw, seed: u64) {
  var rng = random.new(seed)
  body = any_body(edit rng, size)
  center = somewhere(edit rng, body.link.axle(), 14.0)
  (length, width) = (0.2 + 99.8 * rng.float().powi(6), 0.2 + 99.8 * rng.float().powi(6))
  bearing = rng.float() * 360.0
  (sine, cosine) = (bearing.to_radians().sin(), bearing.to_radians().cos())
  corners = [(0.5, 0.5), (0.5, -0.5), (-0.5, -0.5), (-0.5, 0.5)].map(((along, across)) => {
    center + point(sine, -cosine) * (along * length) + point(cosine, sine) * (across * width)
  })

  outline = booth("", center.x, center.y, length, width, bearing: bearing).outline()
  expect_gap(body, outline, modeled_meters(body, corners, true), rounding)
}

// The arc that touches both sides of a corner, within half of each, in pieces that stray 0.3 mm.
fn fillet(before: Point, corner: Point, after: Point, wanted_radius: F64) -> List<Point> {
  (back, on) = ((before - corner).normalize_or_zero(), (after - corner).normalize_or_zero())
  half_angle = back.dot(on).acos() / 2.0
  room = min((before - corner).length(), (after - corner).length()) / 2.0
  radius = min(wanted_radius, room * half_angle.tan())
  if radius < 0.004 { return [corner] }

  inward = (back + on).normalize_or_zero()
  center = corner + inward * (radius / half_angle.sin())
  turn = (-back).cross(on).atan2((-back).dot(on))
  pieces = (turn.abs() * radius.sqrt() * 21.0).to_int_clamped() + 1
  List.filled_by(pieces + 1, i => {
    angle = inward.y.atan2(inward.x) + turn * (F64(i) / F64(pieces) - 0.5)
    center - point(angle.cos(), angle.sin()) * radius
  })
}

// With up to twelve corners in any order, an island often has notches and crosses itself.
test "any body's gap to a curb or an island agrees with it, sharp or rounded" (
  size: UnitDraw,
  seed: u64,
) {
  var rng = random.new(seed)
  body = any_body(edit rng, size)
  (count, reach, is_island) = (rng.between(3, 12), 5.0 + 55.0 * rng.float(), rng.chance(0.5))
  corners = List.filled_by(count, _ => somewhere(edit rng, body.link.axle(), reach))
  for (radius, stray) in [(0.0, 0.0), (50.0 * rng.float().powi(2), 0.0004)] {
    edge = List
      .filled_by(count, i => {
        if not is_island and (i == 0 or i == count - 1) { return List.filled(1, corners[i]) }
        fillet(corners[(i + count - 1) % count], corners[i], corners[(i + 1) % count], radius)
      })
      .flat_map(it => it)

    outline =
      curb("", corners.map(it => (it.x, it.y)), radius: radius, is_island: is_island).outline()
    expect_gap(body, outline, modeled_meters(body, edge, is_island), rounding + stray)
  }
}

// The arc is a true circle here, so the test can't share the outline's corner cutting.
test "a body that touches a rounded corner anywhere on its arc hits it, and 2 mm off doesn't" (
  size: UnitDraw,
  seed: u64,
) {
  var rng = random.new(seed)
  body = any_body(edit rng, size)
  (radius, turn) = (0.01 + 49.99 * rng.float().powi(3), 1.0 + 59.0 * rng.float())
  first = body.link.heading.bearing() - turn * rng.float()
  (arriving, leaving) = (Direction.from_bearing(first), Direction.from_bearing(first + turn))
  setback = radius * (turn / 2.0).to_radians().tan()
  for millimeters in [0, 2] {
    center = body.on_ground(point(0.5, body.unit.width / 2.0 + F64(millimeters) / 1000.0 + radius))
    corner = center - arriving.right() * radius + arriving.ahead() * setback
    side = 2.0 * setback + 1.0
    corners = [corner - arriving.ahead() * side, corner, corner + leaving.ahead() * side]
    outline = curb("", corners.map(it => (it.x, it.y)), radius: radius).outline()
    expect gap_between(body, outline) == millimeters
  }
}
