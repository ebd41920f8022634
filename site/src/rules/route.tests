import ./geometry { point }
import ./helpers { route_through }

test "a change that's refused leaves the route as it was" {
  original = route_through([(0.0, 0.0), (20.0, 0.0)])
  var route = copy original
  expect route.change(points => points.truncate(1)) fails Refusal.too_few
  expect route.change(points => points[1].place = point(0.5, 0.5)) fails Refusal.crowded
  expect route.change(points => points[1].place = point(500.1, 0.0)) fails Refusal.too_long
  expect route == original

  route.change(points => points[1].place = point(500.0, 0.0))
  expect route.waypoints[1].place.x == 500.0
}

expect Route.from_stand_in([]) is none

test "a reversed route has the points backward, and each set heading turned round" {
  var route = route_through([(0.0, 0.0), (10.0, 1.0), (20.0, 2.0), (30.0, 3.0), (40.0, 4.0)])
  route.change(
    points => for i, bearing in [0.0, 180.0, 270.1, 360.0] { points[i].bearing = bearing }
  )

  reversed = route.reversed().waypoints
  expect reversed.map(it => it.place) == route.waypoints.map(it => it.place).reversed()
  expect reversed.map(it => it.bearing) == [none, 180.0, 90.1, 0.0, 180.0]
}

type Centimeters = Int where 200 <= it <= 16_000

test "any route can be reversed, even one of just 500 m" (
  a: Centimeters,
  b: Centimeters,
  c: Centimeters,
) {
  places = [0, a, a + b, a + b + c, 50_000].map(it => (F64(it - 12_345) / 100.0, 0.0))
  expect route_through(places).reversed().reversed() == route_through(places)
}

expect route_through([
  (-123.45, 0.0), (-121.06, 0.0), (-118.78, 0.0), (-116.78, 0.0), (376.55, 0.0),
]).reversed().waypoints.size == 5
