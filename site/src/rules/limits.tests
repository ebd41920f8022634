import ./curve { Curve }
import ./fleet
import ./helpers { circle, route_through }

test "each stretch past the limit is found whole, and being at the limit is allowed" {
  found = stretches_over([41.0, 40.0, 10.0, 42.0, 45.0, 41.0, 0.0, 50.0], 40.0)
  expect found.map(it => (it.first, it.last)) == [(0, 0), (3, 5), (7, 7)]
}

test "a circle that's smaller than the trailer folds the hitch, whichever way it turns" {
  var route = circle(8.0)
  if each(false, true) { route.change(points => points.reverse()) }
  found = excesses_in([Run(fleet.forty_foot, Curve(route), [])])
  expect found.map(it => (it.joint, it.limit)) == [(:hitch, 70.0)]
}

test "a rigid truck runs out of steering, whichever way it turns" {
  var route = circle(8.0, laps: 2)
  if each(false, true) { route.change(points => points.reverse()) }
  found = excesses_in([Run(fleet.rigid_truck, Curve(route), [])])
  expect found.map(it => (it.joint, it.limit)) == [(:steering, 36.0)]
  expect found[0].angle.is_near((5.6 / 8.0).asin().to_degrees(), 0.01)
}

test "a route that doubles straight back can't be steered" {
  var route = route_through([(0.0, 0.0), (20.0, 0.0)])
  route.change(points => for edit it in points { it.bearing = 270.0 })
  found = excesses_in([Run(fleet.rigid_truck, Curve(route), [])])
  expect found[0].angle > 179.0
}
