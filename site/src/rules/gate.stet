// The verdict on all of a plan's routes together.
import ./outcome { Outcome, outcome_of }
import ./plan { Plan }
import ./report { Report }
import ./summary { Summary, known_summary }
import ./trip { Trip }

// An outcome without its details. The worst is first.
pub type Grade = failed | unchecked | stops_short | tight | passed

pub table grade_of(outcome: Outcome) -> Grade {
  :failed            => :failed
  :unchecked         => :unchecked
  :stops_short(_, _) => :stops_short
  :tight             => :tight
  :passed            => :passed
}

// Each is checked in full, and they're ranked as the gate ranks them.
pub spec fn is_no_worse(after: Trip, before: Trip) -> Bool {
  Int(grade_of(outcome_of(after, Report(after))))
    >= Int(grade_of(outcome_of(before, Report(before))))
}

// `count` is how many routes have the worst grade.
pub data GateVerdict { worst: Grade, count: Size }

// There's none until every route's summary is known. `known` may have stale ones, which don't
// count.
pub fn gate_verdict(plan: Plan, known: [Summary]) -> GateVerdict? {
  spec routes = range_list(0, plan.routes.size)

  claim (result is none) == any route in routes { known_grade(plan, route, known) is none }

  // No route is worse, and it counts just those that are as bad.
  claim if result is some(verdict) {
    verdict.count >= 1
      and verdict.count == routes.count(it => known_grade(plan, it, known) == verdict.worst)
      and every route in routes {
        known_grade(plan, route, known) is some(grade) and Int(grade) >= Int(verdict.worst)
      }
  }

  // It's never green unless every route is, alone and on the site as it now stands.
  claim if result is some(verdict) and verdict.worst == :passed {
    every route in routes {
      any it in known {
        it.trip == plan.trip(route) and outcome_of(it.trip, Report(it.trip)) is :passed
      }
    }
  }

  var grades = List<Grade>()
  for route in 0..plan.routes.size { grades.push(try known_grade(plan, route, known)) }
  worst = grades.min_by(it => Int(it)) else panic("a plan has a route")
  GateVerdict { worst, count: grades.count(it => it == worst) }
}

fn known_grade(plan: Plan, route: Size, known: [Summary]) -> Grade? {
  grade_of((try known_summary(plan.trip(route), known)).outcome)
}

// If no route gets worse, the gate has a better grade, or the same one for no more routes.
pub proof fn follows_its_routes(before: Plan, after: Plan, known: [Summary]) {
  spec routes = range_list(0, before.routes.size)

  require after.routes.size == before.routes.size
  require gate_verdict(before, known) is not none, gate_verdict(after, known) is not none
  require every route in routes {
    known_grade(before, route, known) is some(was)
      and known_grade(after, route, known) is some(now)
      and Int(now) >= Int(was)
  }

  claim gate_verdict(before, known) is some(was)
    and gate_verdict(after, known) is some(now)
    and (Int(now.worst) > Int(was.worst) or (now.worst == was.worst and now.count <= was.count))
}
