import ./check { Check }
import ./examples { booth }
import ./helpers { route_through, two_lanes }
import ./plan { NamedRoute }
import ./obstacle

// Each route has a lane of its own, with whatever gives it its grade.
fn graded(grades: [Grade]) -> Plan {
  var routes = List<NamedRoute>(), obstacles = List<obstacle.Obstacle>()
  for index, grade in grades {
    south = 30.0 * F64(index)
    route = route_through([(0.0, south), (10.0, south)])
    routes.push(NamedRoute { name: "{index}", route, ticks: [grade != :unchecked] })
    match grade {
      :failed => obstacles.push(booth("", 5.0, south, 4.0, 2.0))
      :stops_short => obstacles.push(booth("", 20.0, south, 4.0, 2.0))
      :tight => obstacles.push(booth("", 5.0, south + 2.4, 4.0, 2.0))
      :unchecked | :passed => {}
    }
  }

  Plan { ..examples.empty_site, routes, obstacles }
}

fn summaries_in(plan: Plan) -> List<Summary> { plan.trips().map(it => Summary(Check(it))) }

test "the gate has the worst grade, and counts the routes that have it" (
  first: Grade,
  others: List<Grade>,
) {
  set_time_limit(120s)
  grades = [first] + others[..min(others.size, 7)]
  in_order: List<Grade> = [:failed, :unchecked, :stops_short, :tight, :passed]
  worst = in_order.first_where(it => grades.has(it)) else panic("there's a grade")
  plan = graded(grades)
  expect gate_verdict(plan, summaries_in(plan).reversed())
    == GateVerdict { worst, count: grades.count(it => it == worst) }
}

test "a summary from before any change that matters to a route doesn't count" {
  known = summaries_in(two_lanes())
  expect gate_verdict(two_lanes(), known) == GateVerdict { worst: :passed, count: 2 }
  var plan = two_lanes()
  match each(0..5) {
    0 => plan.obstacles = two_lanes(south: 4.6).obstacles
    1 => plan.margin = 2.0
    2 => plan.vehicles[0].tractor.width = 6.0
    3 => plan.routes[1].ticks[0] = false
    else => plan.routes[1].route = route_through([(50.0, 4.0), (0.0, 4.0)])
  }

  expect gate_verdict(plan, known) is none
  expect gate_verdict(plan, known + summaries_in(plan)) is some(it) and it.worst != :passed
}

test "trucks that meet head on, on different routes, don't hit each other" {
  var plan = two_lanes()
  plan.routes[1].route = route_through([(50.0, 0.0), (0.0, 0.0)])
  expect gate_verdict(plan, summaries_in(plan)) == GateVerdict { worst: :passed, count: 2 }
}
