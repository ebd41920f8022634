import math { pi }
import ./curve { Curve }
import ./drive { drive }
import ./fleet
import ./helpers { Stop, circle, route_through, wild_route }

test "a straight run sweeps a rectangle, and doesn't cut in" {
  end = each((50.0, 0.0), (30.0, 40.0), (0.0, -50.0))
  poses = thinned(drive(fleet.forty_foot, Curve(route_through([(0.0, 0.0), end]))), 0.2)
  expect area_of(swept_polygons(poses)).is_near(2.5 * (50.0 + 16.2), 0.05)
  expect greatest_cut_in(poses, 30.0) < 1e-6
}

test "laps of a circle sweep one ring, from the inner rear wheel to the outer front corner" {
  all = thinned(drive(fleet.rigid_truck, Curve(circle(12.0, laps: 3))), 0.2)
  rear = (12.0 * 12.0 - 5.6 * 5.6).sqrt()
  ring = pi * ((rear + 1.25).powi(2) + 7.0 * 7.0 - (rear - 1.25).powi(2))
  expect area_of(swept_polygons(all[all.size / 3..])).is_near(ring, 0.1)
  expect greatest_cut_in(all, 20.0).is_near(12.0 - rear, 0.002)
}

// Whether a browser would fill this place, by the nonzero rule, or it's within 2 mm of a side.
fn is_painted(polygons: [List<Point>], place: Point) -> Bool {
  var winding = 0
  for polygon in polygons {
    for i, a in polygon {
      b = polygon[(i + 1) % polygon.size]
      if distance_to_segment(place, a, b) < 0.002 { return true }
      if a.y <= place.y < b.y and (b - a).cross(place - a) > 0.0 { winding += 1 }
      if b.y <= place.y < a.y and (b - a).cross(place - a) < 0.0 { winding -= 1 }
    }
  }

  winding != 0
}

fn paints_corners_and_axles(stops: [Stop]) -> Bool {
  poses = drive(fleet.forty_foot, Curve(wild_route(stops)))
  polygons = swept_polygons(poses)
  bodies = thinned(poses, 9.0).flat_map(pose => pose.bodies())
  bodies.flat_map(it => it.corners() + [it.link.axle()]).all(it => is_painted(polygons, it))
}

test "on any route, the swept ground has the vehicle's corners and axles" (stops: List<Stop>) {
  set_time_limit(120s)
  expect paints_corners_and_axles(stops)
}

// Ribbons that skipped some steps used to cut across this one.
test "a kink in the route is swept too" {
  expect paints_corners_and_axles([
    Stop { x: -20, y: 4, bearing: 8 },
    Stop { x: 1, y: 3, bearing: none },
    Stop { x: 3, y: 6, bearing: none },
    Stop { x: 4, y: 10, bearing: 0 },
  ])
}
