import ./drive { standing }
import ./fleet
import ./geometry { Direction, east }
import ./helpers { Coordinate, Degrees }

// It covers x from -8.4 to 1.4, and y from -1.25 to 1.25.
const truck = standing(fleet.rigid_truck, point(0.0, 0.0), east).tractor

fn outline_of(places: [(F64, F64)], is_solid: Bool = false) -> Outline {
  Outline(places.map(((x, y)) => point(x, y)), is_solid)
}

test "a gap is measured from the sides, the overhangs and their corners" {
  expect gap_between(truck, outline_of([(-20.0, 2.0), (20.0, 2.0)])) == 750
  expect gap_between(truck, outline_of([(2.0, -9.0), (2.0, 9.0)])) == 600
  expect gap_between(truck, outline_of([(-8.5, 0.0), (-12.0, 0.0)])) == 100
  expect gap_between(truck, outline_of([(1.7, 1.65), (9.0, 9.0)])) == 500
  expect gap_between(truck, outline_of([(0.0, 7.0), (1.0, 7.0)])) == wide_gap
}

test "touching, straddling, covering and standing inside are all collisions" {
  expect gap_between(truck, outline_of([(-20.0, 1.25), (20.0, 1.25)])) == 0
  expect gap_between(truck, outline_of([(-3.0, -30.0), (-3.0, 30.0)])) == 0
  expect gap_between(truck, outline_of([(-3.0, 0.0), (-3.0, 0.0)])) == 0
  triangle = [(-90.0, -50.0), (90.0, -50.0), (0.0, 90.0)]
  expect gap_between(truck, outline_of(triangle, is_solid: true)) == 0
}

// Tries a point at every centimeter of the outline.
fn sampled_meters(body: Body, outline: Outline) -> F64 {
  own = Outline(body.corners(), true)
  if outline.encloses(own.points[0]) { return 0.0 }
  var least = 5.0
  for i in 1..outline.points.size {
    (start, end) = (outline.points[i - 1], outline.points[i])
    count = (distance(start, end) * 100.0).to_int_clamped() + 1
    for sample in 0..=count {
      place = start.mix(end, F64(sample) / F64(count))
      if distance(place, body.link.axle()) > 13.0 { continue }
      if own.encloses(place) { return 0.0 }
      for side in 1..5 {
        least = min(least, distance_to_segment(place, own.points[side - 1], own.points[side]))
      }
    }
  }

  least
}

test "a gap agrees with a slow measurement, and with the span that's drawn" (
  corners: [(Coordinate, Coordinate); 3],
  bearing: Degrees,
  is_solid: Bool,
) {
  body = standing(fleet.rigid_truck, point(0.3, 0.1), Direction.from_bearing(F64(bearing))).tractor
  outline = outline_of(corners.map(((x, y)) => (F64(x), F64(y))), is_solid: is_solid)
  meters = F64(gap_between(body, outline)) / 1000.0
  span = shortest_span(body, outline)
  expect meters.is_near(sampled_meters(body, outline), 0.006)
  expect meters.is_near(min(distance(span.on_body, span.on_obstacle), 5.0), 0.00051)
}

test "no line is missed in an outline of many sections" {
  near = each(0..20)
  places = List.filled_by(20, i => (F64(i - near) * 12.0 - 3.0, if i == near { 2.0 } else { 30.0 }))
  expect gap_between(truck, outline_of(places)) == 750
  crossing = List.filled_by(21, i => (-3.0, F64(i - near) * 20.0 - 10.0))
  expect gap_between(truck, outline_of(crossing)) == 0
}

test "a vehicle in an island's notch is clear of it, whichever way the island is drawn" {
  corners: List<(F64, F64)> = [
    (-30.0, -30.0), (30.0, -30.0), (30.0, 30.0), (-30.0, 30.0),
    (-30.0, 2.0), (3.0, 2.0), (3.0, -4.0), (-30.0, -4.0),
  ]
  island = outline_of(each(corners, corners.reversed()), is_solid: true)
  expect gap_between(truck, island) == 750
  expect gap_between(standing(fleet.rigid_truck, point(1.5, 0.0), east).tractor, island) == 100
  expect gap_between(standing(fleet.rigid_truck, point(1.7, 0.0), east).tractor, island) == 0

  // These stand in its arms and behind the notch, more than 5 m from any edge.
  for place in [point(0.0, 15.0), point(0.0, -15.0), point(20.0, 2.0)] {
    expect gap_between(standing(fleet.rigid_truck, place, east).tractor, island) == 0
  }
}

test "a corner that's level with a vehicle's middle doesn't turn an island inside out" {
  diamond = [(-90.0, 0.0), (0.0, -90.0), (90.0, 0.0), (0.0, 90.0)]
  arrowhead = [(40.0, 0.0), (-90.0, -90.0), (90.0, 0.0), (-90.0, 90.0)]
  expect gap_between(truck, outline_of(diamond, is_solid: true)) == 0
  expect gap_between(truck, outline_of(arrowhead, is_solid: true)) == wide_gap
}

// The map fills the middle of a star, which its edge goes round twice.
test "an island is solid where it overlaps itself" {
  star = [(0.0, -90.0), (53.0, 73.0), (-86.0, -28.0), (86.0, -28.0), (-53.0, 73.0)]
  expect gap_between(truck, outline_of(star, is_solid: true)) == 0
}
