import math { pi }
import ./curve { Curve }
import ./drive { drive }
import ./fleet
import ./geometry { Direction }
import ./towing { Link }
import ./vehicle { Unit, Vehicle }
import ./helpers { Stop, VehicleDraw, circle, meters_from, rig, route_through, wild_route }

test "a straight run sweeps a rectangle, and doesn't cut in" {
  end = each((50.0, 0.0), (30.0, 40.0), (0.0, -50.0))
  poses = thinned(drive(fleet.forty_foot, Curve(route_through([(0.0, 0.0), end]))), 0.2)
  expect area_of(swept_polygons(poses)).is_near(2.5 * (50.0 + 16.2), 0.05)
  expect greatest_cut_in(poses, 30.0) < 1e-6
}

test "laps of a circle sweep one ring, from the inner rear wheel to the outer front corner" {
  steps = drive(fleet.rigid_truck, Curve(circle(12.0, laps: 3)))
  all = thinned(steps, 0.2)
  rear = (12.0 * 12.0 - 5.6 * 5.6).sqrt()
  ring = pi * ((rear + 1.25).powi(2) + 7.0 * 7.0 - (rear - 1.25).powi(2))
  expect area_of(swept_polygons(steps[steps.size / 3..])).is_near(ring, 0.05)

  // With fewer poses, the ring's outer edge is a polygon that's noticeably smaller than its circle.
  turn = 6.0 * pi / F64(all.size - 1)
  cut_off = pi * ((rear + 1.25).powi(2) + 7.0 * 7.0) * (1.0 - turn.sin() / turn)
  expect area_of(swept_polygons(all[all.size / 3..])).is_near(ring - cut_off, 0.1)
  expect greatest_cut_in(all, 20.0).is_near(12.0 - rear, 0.002)
}

// Whether a browser would fill this place, by the nonzero rule, or it's within 2 mm of a side.
fn is_painted(polygons: [List<Point>], place: Point) -> Bool {
  var winding = 0
  for polygon in polygons {
    for i, a in polygon {
      b = polygon[(i + 1) % polygon.size]
      if distance_to_segment(place, a, b) < 0.002 { return true }
      if a.y <= place.y < b.y and (b - a).cross(place - a) > 0.0 { winding += 1 }
      if b.y <= place.y < a.y and (b - a).cross(place - a) < 0.0 { winding -= 1 }
    }
  }

  winding != 0
}

fn paints_corners_and_axles(stops: [Stop]) -> Bool {
  poses = drive(fleet.forty_foot, Curve(wild_route(stops)))
  polygons = swept_polygons(poses)
  bodies = thinned(poses, 9.0).flat_map(pose => pose.bodies())
  bodies.flat_map(it => it.corners() + [it.link.axle()]).all(it => is_painted(polygons, it))
}

test "on any route, the swept ground has the vehicle's corners and axles" (stops: List<Stop>) {
  set_time_limit(120s)
  expect paints_corners_and_axles(stops)
}

// Ribbons that skipped some steps used to cut across this one.
test "a kink in the route is swept too" {
  expect paints_corners_and_axles([
    Stop { x: -20, y: 4, bearing: 8 },
    Stop { x: 1, y: 3, bearing: none },
    Stop { x: 3, y: 6, bearing: none },
    Stop { x: 4, y: 10, bearing: 0 },
  ])
}

// The tests below compare what's painted with the bodies themselves, at every step, all along some
// lines that run from west to east.
const row_spacing = 0.4373
const rows_each_way = 400

// Where a row goes into or out of a painted polygon, or a body.
data Border { x: F64, paint: Int = 0, bodies: Int = 0 }

// A part of a row that's the same all along.
data Piece { start: Point, end: Point, is_painted: Bool, is_covered: Bool }

fn row_of(place: Point) -> Int {
  (place.y / row_spacing).round().to_int_clamped() + rows_each_way
}

fn y_of(row: Int) -> F64 { (F64(row - rows_each_way) + 0.5) * row_spacing }

fn add_borders(edit rows: List<List<Border>>, polygon: [Point], is_body: Bool) {
  for i, a in polygon {
    b = polygon[(i + 1) % polygon.size]
    change = if b.y < a.y { 1 } else { -1 }
    for row in min(row_of(a), row_of(b))..max(row_of(a), row_of(b)) {
      x = a.x + (b.x - a.x) * (y_of(row) - a.y) / (b.y - a.y)
      rows[row].push(
        if is_body { Border { x, bodies: change } } else { Border { x, paint: change } }
      )
    }
  }
}

fn pieces_of(polygons: [List<Point>], bodies: [Body]) -> List<Piece> {
  var rows = List.filled(2 * rows_each_way, List<Border>()), pieces = List<Piece>()
  for polygon in polygons { add_borders(edit rows, polygon, false) }
  for body in bodies { add_borders(edit rows, body.corners(), true) }
  for row, borders in rows {
    var start = point(0.0, 0.0), paint = 0, under = 0
    for border in borders.sorted_by(it => it.x) {
      piece = Piece {
        start,
        end: point(border.x, y_of(row)),
        is_painted: paint != 0,
        is_covered: under != 0,
      }

      (paint, under) = (paint + border.paint, under + border.bodies)
      if (paint != 0, under != 0) == (piece.is_painted, piece.is_covered) { continue }
      if piece.is_painted or piece.is_covered { pieces.push(piece) }
      start = piece.end
    }
  }

  pieces
}

// Whether a body comes within `reach` of a place, at a step or on its way to the next.
fn is_passed_over(poses: [Pose], place: Point, reach: F64) -> Bool {
  for i in 1..poses.size {
    (from, to) = (poses[i - 1], poses[i])
    if passes(from.tractor, to.tractor, place, reach) { return true }
    if passes(from.last_body(), to.last_body(), place, reach) { return true }
  }

  false
}

fn passes(from: Body, to: Body, place: Point, reach: F64) -> Bool {
  // No part of a body is 30 m from its lead.
  swing = 30.0 * distance(from.link.heading.ahead(), to.link.heading.ahead())
  if meters_from(to, place) > distance(from.link.lead, to.link.lead) + swing + reach {
    return false
  }

  parts = 40 + (swing * 200.0).to_int_clamped()
  for part in 0..=parts {
    share = F64(part) / F64(parts)
    ahead = from.link.heading.ahead().mix(to.link.heading.ahead(), share)
    heading = Direction.along(ahead) else panic("no body turns right round in a step")
    link = Link { ..to.link, lead: from.link.lead.mix(to.link.lead, share), heading }
    if meters_from(Body { ..to, link }, place) < reach { return true }
  }

  false
}

fn meters_to_paint(polygons: [List<Point>], place: Point) -> F64 {
  var least = F64.infinity()
  for polygon in polygons {
    for i, a in polygon {
      least = min(least, distance_to_segment(place, a, polygon[(i + 1) % polygon.size]))
    }
  }

  least
}

// No covered ground may be missed by a hundredth of a millimeter. A ribbon is straight from step to
// step, so it may take in 2 mm that nothing passes over.
fn expect_true_outline(vehicle: Vehicle, stops: [Stop]) {
  poses = drive(vehicle, Curve(wild_route(stops)))
  polygons = swept_polygons(poses)
  pieces = pieces_of(polygons, poses.flat_map(pose => pose.bodies()))
  expect pieces.any(piece => piece.is_painted and piece.is_covered)
  for piece in pieces.filter(it => it.end.x - it.start.x > 1e-5) {
    middle = piece.start.mix(piece.end, 0.5)
    expect piece.is_painted or meters_to_paint(polygons, middle) < 1e-5
    expect piece.is_covered or is_passed_over(poses, middle, 0.002)
  }
}

test "what's painted is what the fleet's bodies cover and no more" (stops: List<Stop>, choice: u8) {
  set_time_limit(120s)
  expect_true_outline(fleet.all[Int(choice) % fleet.all.size], stops)
}

test "that holds for any vehicle" (draw: VehicleDraw, stops: List<Stop>) {
  set_time_limit(120s)
  expect_true_outline(draw.vehicle(), stops)
}

test "it holds for the shortest wheelbases, with no overhang or the most, as they fold up" {
  (overhang, width) = (each(0.0, 8.0), each(1.0, 8.0))
  var stubby = rig(1.0, -5.0, 1.0)
  stubby.tractor = Unit { wheelbase: 1.0, front_overhang: overhang, rear_overhang: overhang, width }
  if edit stubby.trailer is some(trailer) { trailer.unit = stubby.tractor }
  stops = [
    Stop { x: -7, y: -15, bearing: none },
    Stop { x: 12, y: -9, bearing: 242 },
    Stop { x: 14, y: -10, bearing: none },
  ]
  expect_true_outline(stubby, stops)
}

// A ribbon used to slant across from one part of a side to the other, and miss a sliver.
test "the outline is true where a sharp turn one way becomes a sharp turn the other" {
  stops = [
    Stop { x: -6, y: -8, bearing: none },
    Stop { x: 7, y: -20, bearing: 49 },
    Stop { x: 8, y: -20, bearing: 17 },
  ]

  expect_true_outline(fleet.forty_foot, stops)
}

test "it's true where a body's end swings further than its width in a step" {
  var whip = rig(1.0, -5.0, 1.0)
  if edit whip.trailer is some(trailer) {
    trailer.unit = Unit { wheelbase: 1.0, front_overhang: 8.0, rear_overhang: 8.0, width: 1.0 }
  }

  bearing = each(5, 170, 250, 300)
  expect_true_outline(whip, [Stop { x: -20, y: 0, bearing }, Stop { x: -19, y: 1, bearing }])
}
