import ./curve { Curve }
import ./fleet
import ./helpers { circle, route_through }

test "each stretch past the limit is found whole, and being at the limit is allowed" {
  found = stretches_over([41.0, 40.0, 10.0, 42.0, 45.0, 41.0, 0.0, 50.0], 40.0)
  expect found.map(it => (it.first, it.last)) == [(0, 0), (3, 5), (7, 7)]
}

test "a circle that's smaller than the trailer folds the hitch, whichever way it turns" {
  var route = circle(8.0)
  if each(false, true) { route.change(points => points.reverse()) }
  found = excesses_in([Run(fleet.forty_foot, Curve(route), [])])
  expect found.map(it => (it.joint, it.limit)) == [(:hitch, 70.0)]
}

test "a rigid truck runs out of steering, whichever way it turns" {
  var route = circle(8.0, laps: 2)
  if each(false, true) { route.change(points => points.reverse()) }
  found = excesses_in([Run(fleet.rigid_truck, Curve(route), [])])
  expect found.map(it => (it.joint, it.limit)) == [(:steering, 36.0)]
  expect found[0].angle.is_near((5.6 / 8.0).asin().to_degrees(), 0.01)
}

test "a route that doubles straight back can't be steered" {
  var route = route_through([(0.0, 0.0), (20.0, 0.0)])
  route.change(points => for edit it in points { it.bearing = 270.0 })
  found = excesses_in([Run(fleet.rigid_truck, Curve(route), [])])
  expect found[0].angle > 179.0
}

// On a circle, the steering follows da/ds = 1/radius - sin(a)/wheelbase. This bend is an eighth of
// one, 1.11 m long, and takes it to 39.2°. It eases off as soon as the route goes straight.
test "steering that's past its limit just at the end of a short bend is listed" {
  var route = route_through([(0.0, 0.0), (1.0, 0.4142), (21.0, 20.4142)])
  route.change(
    points => for i in 0..3 {
      points[i].bearing = if i == 0 { 90.0 } else { 135.0 }
    }
  )
  found =
    excesses_in([Run(Vehicle { ..fleet.twenty_foot, steering_limit: 39.0 }, Curve(route), [])])
  expect found.map(it => (it.joint, it.angle.to_fixed(1))) == [(:steering, "39.2")]
}
