import ./examples { booth, curb, empty_site }

fn searched(plan: Plan) -> Route? {
  var search = Search(plan)
  while not search.is_done() { search.advance() }
  search.proposal()
}

test "a route that fails is mended, with the same ends and the clearance that's wanted" {
  set_time_limit(120s)
  blocked = Plan { ..empty_site, obstacles: [booth("Booth", 25.0, 0.0, 4.0, 2.4)] }
  plan = each(examples.tema_gate, examples.turnaround, blocked)
  route = searched(plan) else panic("no route was found for {plan.name}")
  report = Report(Plan { ..plan, route })
  expect report.passes() and (report.tightest()?.gap else 0) >= 300
  expect route.waypoints.first() == plan.route.waypoints.first()
  expect route.waypoints.last() == plan.route.waypoints.last()
}

test "nothing is offered where there's no way through, or nothing to gain" {
  expect searched(Plan { ..empty_site, obstacles: [curb("Wall", [(25.0, -900.0), (25.0, 900.0)])] })
    is none
  expect searched(examples.chicane) is none
}
