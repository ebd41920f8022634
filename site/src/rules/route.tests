import ./curve { Curve }
import ./geometry { distance_to_segment, point }
import ./helpers { Stop, route_through }

test "a change that's refused leaves the route as it was" {
  original = route_through([(0.0, 0.0), (20.0, 0.0)])
  var route = copy original
  expect route.change(points => points.truncate(1)) fails Refusal.too_few
  expect route.change(points => points[1].place = point(0.5, 0.5)) fails Refusal.crowded
  expect route.change(points => points[1].place = point(500.1, 0.0)) fails Refusal.too_long
  expect route == original

  route.change(points => points[1].place = point(500.0, 0.0))
  expect route.waypoints[1].place.x == 500.0
}

expect Route.from_stand_in([]) is none

test "a reversed route has the points backward, and each set heading turned round" {
  var route = route_through([(0.0, 0.0), (10.0, 1.0), (20.0, 2.0), (30.0, 3.0), (40.0, 4.0)])
  route.change(
    points => for i, bearing in [0.0, 180.0, 270.1, 360.0] { points[i].bearing = bearing }
  )

  reversed = route.reversed().waypoints
  expect reversed.map(it => it.place) == route.waypoints.map(it => it.place).reversed()
  expect reversed.map(it => it.bearing) == [none, 180.0, 90.1, 0.0, 180.0]
}

type Centimeters = Int where 200 <= it <= 16_000

test "any route can be reversed, even one of just 500 m" (
  a: Centimeters,
  b: Centimeters,
  c: Centimeters,
) {
  places = [0, a, a + b, a + b + c, 50_000].map(it => (F64(it - 12_345) / 100.0, 0.0))
  expect route_through(places).reversed().reversed() == route_through(places)
}

expect route_through([
  (-123.45, 0.0), (-121.06, 0.0), (-118.78, 0.0), (-116.78, 0.0), (376.55, 0.0),
]).reversed().waypoints.size == 5

// The furthest that `back` strays from the stretch of `out` that it should be retracing.
fn straying(back: Curve, out: Curve) -> F64 {
  var most = 0.0
  for station in back.stations {
    due = out.length() - station.traveled
    var nearest = 1000.0
    for i in max(out.step_at(due - 0.3), 1)..=max(out.step_at(due + 0.3), 1) {
      (from, to) = (out.stations[i - 1].place, out.stations[i].place)
      nearest = min(nearest, distance_to_segment(station.place, from, to))
    }

    most = max(most, nearest)
  }

  most
}

fn meters_apart(out: Route, back: Route) -> F64 {
  max(straying(Curve(back), Curve(out)), straying(Curve(out), Curve(back)))
}

fn expect_retraced(route: Route) {
  back = route.reversed()
  expect meters_apart(route, back) <= 0.01
  for index, original in route.waypoints.reversed() {
    waypoint = back.waypoints[index]
    expect waypoint.place == original.place
    if original.bearing is not none {
      expect waypoint.bearing is not none
    } else if waypoint.bearing is not none {
      var freed = copy back
      freed.change(points => points[index].bearing = none)
      expect meters_apart(route, freed) > 0.0005
    }
  }
}

// The legs are from 1 m to hundreds, and turn any way, even straight back.
test "any route's reversed copy has its line, and sets only the headings that it has to" (
  stops: List<Stop>,
  keeps_headings: Bool,
) {
  set_time_limit(120s)
  scale = each(0.1, 1.0, 12.0)
  var route = route_through([(-10.0 * scale, 0.0), (0.0, 0.0)])
  for stop in stops[..min(stops.size, 8)] {
    waypoint = Waypoint {
      place: point(F64(stop.x), F64(stop.y)) * scale,
      bearing: if keeps_headings and stop.bearing is some(degrees) { F64(degrees) } else { none },
    }

    route.change(points => points.push(waypoint)) catch _ { continue }
  }

  expect_retraced(route)
}

test "so has that of a loop, a spike, a line that doubles back, or a long zigzag" {
  set_time_limit(120s)
  places: List<(F64, F64)> = each(
    [(0.0, 0.0), (40.0, 0.0), (0.0, 5.0)],
    [(0.0, 0.0), (30.0, 0.0), (14.0, -62.0), (42.0, -44.0)],
    [(0.0, 0.0), (250.0, 0.0), (0.0, 0.0)],
    [(-10.0, 0.0), (0.0, 0.0), (1.0, 0.0), (0.0, 0.0), (-1.0, 0.0)],
    [(0.0, 0.0), (1.0, 0.0), (-497.0, 1.0)],
    List.filled_by(40, i => (F64(i % 2) * 12.0, F64(i))),
  )

  expect_retraced(route_through(places))
}
