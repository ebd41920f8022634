// What the page shows of a route that isn't open. It's small, so it's kept until its trip changes.
import ./check { Check }
import ./clearance { Gap, wide_gap }
import ./outcome { Outcome, outcome_of }
import ./report { Report }
import ./trip { Trip }

// `least_gaps` has one for each obstacle. Without a vehicle, every gap here is none.
pub type Summary {
  pub readonly trip: Trip,
  pub readonly outcome: Outcome,
  pub readonly least_gaps: List<Gap?>,
  pub readonly tightest: Gap?,
  pub readonly close_guide: Gap?,
}
  claim @outcome == outcome_of(@trip, Report(@trip))
  claim @least_gaps.size == @trip.obstacles.size
  claim every obstacle, gap in @least_gaps { gap == Report(@trip).least_gap_to(obstacle) }
  claim (@tightest is none) == @trip.vehicles.is_empty()
  claim if @tightest is some(shown) { shown == (Report(@trip).tightest()?.gap else wide_gap) }
  claim @close_guide == Report(@trip).close_guide()?.gap

  // It never hides a touch, or a gap of under 5 cm, whatever the obstacle is.
  claim every gap in @least_gaps {
    if @tightest is some(shown) and gap is some(least) and least < 50 { shown <= least }
  }

pub fn Summary.new(check: Check) -> Summary {
  claim identical(result.trip, check.trip)

  Summary {
    trip: check.trip,
    outcome: check.outcome,
    least_gaps: List.filled_by(check.trip.obstacles.size, it => check.report.least_gap_to(it)),
    tightest: if check.trip.vehicles.is_empty() { none } else { check.tightest?.gap else wide_gap },
    close_guide: check.report.close_guide()?.gap,
  }
}

// The least gap to anything but a guide.
pub fn Summary.room(self) -> Gap {
  claim every index, obstacle in @trip.obstacles {
    if not obstacle.is_guide and @least_gaps[index] is some(gap) { result <= gap }
  }

  claim result == wide_gap or any index, obstacle in @trip.obstacles {
    not obstacle.is_guide and @least_gaps[index] == result
  }

  var least: Gap = wide_gap
  for index, obstacle in @trip.obstacles {
    if not obstacle.is_guide and @least_gaps[index] is some(gap) { least = min(least, gap) }
  }

  least
}

pub fn known_summary(trip: Trip, known: [Summary]) -> Summary? {
  claim if result is some(summary) { summary.trip == trip }
  claim (result is none) == every summary in known { summary.trip != trip }

  known.first_where(it => it.trip == trip)
}
