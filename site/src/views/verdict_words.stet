// What the page says of a route's verdict and of the gate's, and the color that each has.
import ../rules/ahead { Touch }
import ../rules/check { Check }
import ../rules/gate { GateVerdict, Grade }
import ../rules/run { Encounter }
import ./words { along }

// The class that colors a verdict. There's no grade while a route waits for a drag to end.
pub table tone_of(grade: Grade?) -> Literal {
  some(:failed)                      => "bad"
  some(:unchecked) or none           => "neutral"
  some(:stops_short) or some(:tight) => "tight"
  some(:passed)                      => "good"
}

pub table route_heading(grade: Grade) -> Str {
  :failed      => "Route fails"
  :unchecked   => "Nothing to check"
  :stops_short => "Route passes, but it stops short"
  :tight       => "Route passes, but it's tight"
  :passed      => "Route passes"
}

pub table result_in_list(grade: Grade?) -> Str {
  none               => "Waiting…"
  some(:failed)      => "Fails"
  some(:unchecked)   => "No vehicle"
  some(:stops_short) => "Stops short"
  some(:tight)       => "Tight"
  some(:passed)      => "Passes"
}

pub fn gate_heading(verdict: GateVerdict, routes: Size) -> Text {
  (count, is_one) = (verdict.count, verdict.count == 1)
  match verdict.worst {
    :failed => "{count} of {routes} routes {if is_one { "fails" } else { "fail" }}"
    :unchecked => "{count} of {routes} routes {if is_one { "has" } else { "have" }} no vehicle"
    :stops_short => "Every route passes, but {count} {if is_one { "stops" } else { "stop" }} short"
    :tight => "Every route passes, but {count} {if is_one { "is" } else { "are" }} tight"
    :passed => "Every route passes"
  }
}

expect Grade.all.map(worst => gate_heading(GateVerdict { worst, count: 2 }, 3)) == [
  "2 of 3 routes fail",
  "2 of 3 routes have no vehicle",
  "Every route passes, but 2 stop short",
  "Every route passes, but 2 are tight",
  "Every route passes",
]

// The main reason for a route's verdict. A pass goes on to tell of anything that keeps it amber.
pub fn explanation(check: Check) -> Text {
  if check.report.runs.is_empty() { return "Select at least one vehicle under Vehicles." }
  if check.report.collisions.first() is some(hit) {
    return "First collision: {check.vehicle_of(hit.run).name} hits {check.obstacle_name(hit.obstacle)}, {along(check, hit.step)}."
  }

  if check.report.excesses.first() is some(excess) {
    name = check.vehicle_of(excess.run).name
    return "{name} goes past its {excess.joint.name} limit, {along(check, excess.stretch.first)}."
  }

  var text = clearance_sentence(check)
  if check.report.close_guide() is some(nearest) { text += " {guide_warning(check, nearest)}" }
  if check.outcome is :stops_short(touch, _) { text += " {stops_short_warning(check, touch)}" }
  text
}

// The results say this too.
pub const only_guides_are_near = "Apart from guides, nothing comes within 5 m."

fn clearance_sentence(check: Check) -> Text {
  match check.nearest() {
    :no_obstacles => "No limit is exceeded. There are no curbs or booths to hit yet."
    :only_guides => only_guides_are_near
    :nothing_near => "Every selected vehicle clears everything by 5 m or more."
    :gap(nearest) => "{check.vehicle_of(nearest.run).name} comes closest, {words.gap(nearest.gap)} from {check.obstacle_name(nearest.obstacle)}."
  }
}

// The verdict has already given this gap, unless another obstacle is nearer still.
fn guide_warning(check: Check, nearest: Encounter) -> Text {
  if nearest == check.tightest {
    return "That's {along(check, nearest.step)}. Under 5 cm is tight even at a guide."
  }

  (vehicle, guide) = (check.vehicle_of(nearest.run), check.obstacle_name(nearest.obstacle))
  "Under 5 cm is tight even at a guide, and {vehicle.name} is {words.gap(nearest.gap)} from {guide}, {along(check, nearest.step)}."
}

fn stops_short_warning(check: Check, touch: Touch) -> Text {
  (vehicle, obstacle) = (check.vehicle_of(touch.run), check.obstacle_name(touch.obstacle))
  past = words.meters(F64(touch.millimeters) / 1000.0)
  "Driving straight on, {vehicle.name} would hit {obstacle}, {past} past the end."
}
