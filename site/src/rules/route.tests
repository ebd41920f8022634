import ./geometry { point }
import ./helpers { route_through }

test "a change that's refused leaves the route as it was" {
  original = route_through([(0.0, 0.0), (20.0, 0.0)])
  var route = copy original
  expect route.change(points => points.truncate(1)) fails Refusal.too_few
  expect route.change(points => points[1].place = point(0.5, 0.5)) fails Refusal.crowded
  expect route.change(points => points[1].place = point(500.1, 0.0)) fails Refusal.too_long
  expect route == original

  route.change(points => points[1].place = point(500.0, 0.0))
  expect route.waypoints[1].place.x == 500.0
}

expect Route.from_stand_in([]) is none
