// Says whether the route passes, and the main reason why.
import icons { Icon }
import ../rules/ahead { Touch }
import ../rules/check { Check }
import ../rules/clearance { wide_gap }
import ../rules/outcome { Outcome }
import ../rules/run { Encounter }
import ../state/entries { take_entry }
import ../state/finder
import ./words

// A heading, and the class that colors it.
table look_of(outcome: Outcome) -> (Literal, Literal) {
  :unchecked         => ("Nothing to check", "neutral")
  :failed            => ("Route fails", "bad")
  :stops_short(_, _) => ("Route passes, but it stops short", "tight")
  :tight             => ("Route passes, but it's tight", "tight")
  :passed            => ("Route passes", "good")
}

// A route's name is only given if there are others.
pub view Verdict(check: Check, name: Str?) {
  (title, tone) = look_of(check.outcome)

  <section class="verdict {tone}" role="status">
    if name is some(it) { <small>{it}</small> }
    <h2>
      match check.outcome {
        :unchecked => <Icon name={icons.info}/>
        :failed => <Icon name={icons.octagon_x}/>
        :stops_short(_, _) | :tight => <Icon name={icons.triangle_alert}/>
        :passed => <Icon name={icons.circle_check}/>
      }
      {title}
    </h2>
    <p>
      {reason(check)}
      if check.report.passes() and check.report.close_guide() is some(nearest) {
        " {guide_warning(check, nearest)}"
      }
      if check.outcome is :stops_short(touch, _) { " {warning(check, touch)}" }
    </p>
    if finder.trial is not none {
      <button on.click={finder.find_route.stop()}>
        <span class="spinner"></span>"Stop searching"
      </button>
    } else if check.outcome is :failed | :tight | :stops_short(_, true) {
      <button
        class="primary"
        data-tip="Moves the points between the start and the end"
        on.click={await start_search()}
      >
        <Icon name={icons.route}/>
        if check.outcome == :failed { "Find a way through" } else { "Find more room" }
      </button>
    }
  </section>
}

fn start_search() {
  await take_entry()
  finder.find_route()
}

fn reason(check: Check) -> Text {
  if check.report.runs.is_empty() { return "Select at least one vehicle under Vehicles." }
  if check.report.collisions.first() is some(hit) {
    return "First collision: {check.vehicle_of(hit.run).name} hits {check.obstacle_name(hit.obstacle)}, {along(check, hit.step)}."
  }

  if check.report.excesses.first() is some(excess) {
    name = check.vehicle_of(excess.run).name
    return "{name} goes past its {excess.joint.name} limit, {along(check, excess.stretch.first)}."
  }

  if check.is_clear_but_for_guides() { return words.only_guides_are_near }
  nearest =
    check.tightest else return "No limit is exceeded. There are no curbs or booths to hit yet."
  if nearest.gap == wide_gap {
    return "Every selected vehicle clears everything by 5 m or more."
  }

  "{check.vehicle_of(nearest.run).name} comes closest, {words.gap(nearest.gap)} from {check.obstacle_name(nearest.obstacle)}."
}

// The verdict has already given this gap, unless another obstacle is nearer still.
fn guide_warning(check: Check, nearest: Encounter) -> Text {
  if nearest == check.tightest {
    return "That's {along(check, nearest.step)}. Under 5 cm is tight even at a guide."
  }

  (vehicle, guide) = (check.vehicle_of(nearest.run), check.obstacle_name(nearest.obstacle))
  "Under 5 cm is tight even at a guide, and {vehicle.name} is {words.gap(nearest.gap)} from {guide}, {along(check, nearest.step)}."
}

fn warning(check: Check, touch: Touch) -> Text {
  (vehicle, obstacle) = (check.vehicle_of(touch.run), check.trip.obstacles[touch.obstacle])
  past = words.meters(F64(touch.millimeters) / 1000.0)
  "Driving straight on, {vehicle.name} would hit {obstacle.name}, {past} past the end."
}

pub fn along(check: Check, step: Size) -> Text { "{words.meters(check.traveled_at(step))} along" }
