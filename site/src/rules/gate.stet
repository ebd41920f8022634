// The verdict on all of a plan's routes together.
import ./outcome { Outcome, outcome_of }
import ./plan { Plan }
import ./report { Report }
import ./summary { Summary, known_summary }

// An outcome without its details. The worst is first.
pub type Grade = failed | unchecked | stops_short | tight | passed

pub table grade_of(outcome: Outcome) -> Grade {
  :failed            => :failed
  :unchecked         => :unchecked
  :stops_short(_, _) => :stops_short
  :tight             => :tight
  :passed            => :passed
}

// `count` is how many routes have the worst grade.
pub data GateVerdict { worst: Grade, count: Size }

// There's none until every route's summary is known. `known` may have stale ones, which don't
// count.
pub fn gate_verdict(plan: Plan, known: [Summary]) -> GateVerdict? {
  spec routes = range_list(0, plan.routes.size)

  claim (result is none) == any route in routes { known_grade(plan, route, known) is none }

  // No route is worse, and it counts just those that are as bad.
  claim if result is some(verdict) {
    verdict.count >= 1
      and verdict.count == routes.count(it => known_grade(plan, it, known) == verdict.worst)
      and every route in routes {
        known_grade(plan, route, known) is some(grade) and Int(grade) >= Int(verdict.worst)
      }
  }

  // It's never green unless every route is, alone and on the site as it now stands.
  claim if result is some(verdict) and verdict.worst == :passed {
    every route in routes {
      any it in known {
        it.trip == plan.trip(route) and outcome_of(it.trip, Report(it.trip)) is :passed
      }
    }
  }

  var grades = List<Grade>()
  for route in 0..plan.routes.size { grades.push(try known_grade(plan, route, known)) }
  worst = grades.min_by(it => Int(it)) else panic("a plan has a route")
  GateVerdict { worst, count: grades.count(it => it == worst) }
}

fn known_grade(plan: Plan, route: Size, known: [Summary]) -> Grade? {
  grade_of((try known_summary(plan.trip(route), known)).outcome)
}
