// Each route's summary, and the gate's verdict on them all.
import ../rules/check { Check }
import ../rules/gate { gate_verdict }
import ../rules/summary { Summary, known_summary }
import ./open_route
import ./work

// These only save time. A summary is found by its trip, so a stale one is never used.
var known: List<Summary> = []

// A drag checks only the open route. Any other that it affects has no summary until it's over.
pub live summaries: List<Summary?> = work.plan.trips().map(trip => {
  if trip == open_route.trip { return Summary(open_route.check) }
  if known_summary(trip, @known) is some(summary) { return summary }
  if work.has_draft { none } else { Summary(Check(trip)) }
})

pub live gate = gate_verdict(work.plan, @summaries.filter_map(it => it))

task remember_summaries {
  restart on work.saved

  @known = @summaries.filter_map(it => it)
}
