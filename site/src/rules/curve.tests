import ./geometry { degrees_between, point }
import ./helpers { Degrees, Stop, route_through, wild_route }

test "two points make a straight line" {
  curve = Curve(route_through([(0.0, 0.0), (30.0, 40.0)]))
  expect curve.length().is_near(50.0, 1e-9)
  expect distance(curve.stations[curve.step_at(25.0)].place, point(15.0, 20.0)) <= 0.11
  expect curve.step_at(99.0) == curve.stations.size - 1
}

test "unevenly spaced points on a circle make that circle" {
  curve = Curve(route_through([(0.0, -13.0), (5.0, -12.0), (13.0, 0.0), (0.0, 13.0)]))
  expect curve.start_heading.bearing().is_near(90.0, 1e-9)
  expect curve.stations.all(station => station.place.length().is_near(13.0, 0.005))
}

test "a heading that has been set is followed" {
  var route = route_through([(0.0, 0.0), (20.0, 0.0)])
  route.change(points => points[0].bearing = 0.0)
  expect Curve(route).stations[1].place.y < -0.04
  expect headings_of(route)[1].bearing().is_near(180.0, 1e-9)
}

test "any curve visits each waypoint, in steps of at most 10 cm" (stops: List<Stop>) {
  route = wild_route(stops)
  stations = Curve(route).stations
  for i in 1..stations.size {
    expect distance(stations[i - 1].place, stations[i].place) <= 0.1 + 1e-9
  }

  for waypoint in route.waypoints {
    expect stations.any(station => distance(station.place, waypoint.place) < 1e-9)
  }
}

// A tight bend turns a little even in the first step, so this takes shorter ones.
test "any curve sets off on its start heading" (second: Stop, bearing: Degrees?, rest: List<Stop>) {
  var route = wild_route([second] + rest)
  route.change(points => {
    _ = points.remove(0)
    points[0].bearing = bearing.map(it => F64(it))
  })

  curve = Curve(route, step: 0.01)
  first_move = curve.stations[1].place - curve.stations[0].place
  expect degrees_between(curve.start_heading.ahead(), first_move).abs() < 1.5
}

test "a free waypoint takes account of the headings that are set on either side" {
  var route = route_through([(0.0, 0.0), (10.0, -10.0), (20.0, -20.0)])
  route.change(points => for i in [0, 2] { points[i].bearing = 90.0 })
  expect headings_of(route)[1].bearing().is_near(22.5, 1e-9)
}

test "any curve arrives on its end heading" (stops: List<Stop>) {
  curve = Curve(wild_route(stops), step: 0.01)
  last = curve.stations.size - 1
  last_move = curve.stations[last].place - curve.stations[last - 1].place
  expect degrees_between(curve.end_heading.ahead(), last_move).abs() < 1.5
}
