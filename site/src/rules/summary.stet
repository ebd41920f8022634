// What the page shows of a route that isn't open. It's small, so it's kept until its trip changes.
import ./check { Check }
import ./clearance { Gap, wide_gap }
import ./outcome { Outcome, outcome_of }
import ./report { Report }
import ./run { counts }
import ./trip { Trip }

// `least_gaps` has one for each obstacle, which is none if there's no vehicle.
pub type Summary {
  pub readonly trip: Trip,
  pub readonly outcome: Outcome,
  pub readonly least_gaps: List<Gap?>,
}
  claim @outcome == outcome_of(@trip, Report(@trip))
  claim @least_gaps.size == @trip.obstacles.size
  claim every obstacle, gap in @least_gaps { gap == Report(@trip).least_gap_to(obstacle) }

pub fn Summary.new(check: Check) -> Summary {
  claim identical(result.trip, check.trip)

  least_gaps = List.filled_by(check.trip.obstacles.size, it => check.report.least_gap_to(it))
  Summary { trip: check.trip, outcome: check.outcome, least_gaps }
}

// The least gap that counts. There's none without a vehicle.
pub fn Summary.tightest(self) -> Gap? {
  // It never hides a touch, or a gap of under 5 cm, whatever the obstacle is.
  claim every gap in @least_gaps {
    if result is some(shown) and gap is some(least) and least < 50 { shown <= least }
  }

  if @trip.vehicles.is_empty() { return none }
  others = @least_gap(to_guides: false)
  if @has_close_guide() { min(others, @least_gap(to_guides: true)) } else { others }
}

pub fn Summary.has_close_guide(self) -> Bool { counts(@least_gap(to_guides: true), true) }

pub fn Summary.least_gap(self, to_guides: Bool = false) -> Gap {
  claim every index, obstacle in @trip.obstacles {
    if obstacle.is_guide == to_guides and @least_gaps[index] is some(gap) { result <= gap }
  }

  claim result == wide_gap or any index, obstacle in @trip.obstacles {
    obstacle.is_guide == to_guides and @least_gaps[index] == result
  }

  var least: Gap = wide_gap
  for index, obstacle in @trip.obstacles {
    if obstacle.is_guide == to_guides and @least_gaps[index] is some(gap) {
      least = min(least, gap)
    }
  }

  least
}

pub fn known_summary(trip: Trip, known: [Summary]) -> Summary? {
  claim if result is some(summary) { summary.trip == trip }
  claim (result is none) == every summary in known { summary.trip != trip }

  known.first_where(it => it.trip == trip)
}
