import ./examples { booth, curb, empty_site }

fn searched(trip: Trip) -> Route? {
  var search = Search(trip)
  while not search.is_done() { search.advance() }
  search.proposal()
}

test "a route that fails is mended, with the same ends and the clearance that's wanted" {
  set_time_limit(120s)
  blocked = Trip { ..empty_site.trip(0), obstacles: [booth("Booth", 25.0, 0.0, 4.0, 2.4)] }
  trip = each(examples.tema_gate.trip(0), examples.turnaround.trip(0), blocked)
  route = searched(trip) else panic("no route was found")
  report = Report(Trip { ..trip, route })
  expect report.passes() and (report.tightest()?.gap else 0) >= 300
  expect route.waypoints.first() == trip.route.waypoints.first()
  expect route.waypoints.last() == trip.route.waypoints.last()
}

test "nothing is offered where there's no way through, or nothing to gain" {
  expect searched(Trip {
    ..empty_site.trip(0),
    obstacles: [curb("Wall", [(25.0, -900.0), (25.0, 900.0)])],
  }) is none

  expect searched(examples.chicane.trip(0)) is none
}
