// A trip with its results. It's large, and slow to make or to copy.
import ./clearance { wide_gap }
import ./outcome { Outcome, outcome_of }
import ./report { Report }
import ./run { Encounter }
import ./trip { Trip }
import ./vehicle { Vehicle }

// Only this file can make one, so no trip is ever paired with another's results.
pub type Check {
  pub readonly trip: Trip,
  pub readonly report: Report,
  pub readonly outcome: Outcome,
  pub readonly tightest: Encounter?,
}
  claim identical(@report, Report(@trip))
  claim @outcome == outcome_of(@trip, @report) and @tightest == @report.tightest()

pub fn Check.new(trip: Trip) -> Check {
  claim identical(result.trip, trip)

  report = Report(trip)
  Check { trip, outcome: outcome_of(trip, report), tightest: report.tightest(), report }
}

pub fn Check.vehicle_of(self, run: Size) -> Vehicle { @report.runs[run].vehicle }
pub fn Check.traveled_at(self, step: Size) -> F64 { @report.curve.stations[step].traveled }
pub fn Check.obstacle_name(self, obstacle: Size) -> Text { @trip.obstacles[obstacle].name }

// What there is to say of the tightest gap that counts. With `only_guides` or `nothing_near`, none
// is under 5 m.
pub type Nearest = no_obstacles | only_guides | nothing_near | gap(Encounter)

pub fn Check.nearest(self) -> Nearest {
  if @tightest is some(found) and found.gap < wide_gap { return :gap(found) }
  if @report.has_guides() { return :only_guides }
  if @tightest is none { :no_obstacles } else { :nothing_near }
}

// The run and the step of the first collision, or else the first limit that's passed, or else the
// tightest gap.
pub fn Check.worst_moment(self) -> (Size, Size) {
  if @report.collisions.first() is some(hit) { return (hit.run, hit.step) }
  if @report.excesses.first() is some(excess) { return (excess.run, excess.worst) }
  @tightest.map(it => (it.run, it.step)) else (0, 0)
}
