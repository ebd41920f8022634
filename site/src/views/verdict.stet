// Says whether the route passes, and the main reason why.
import icons { Icon }
import ../rules/ahead { Touch }
import ../rules/clearance { wide_gap }
import ../rules/outcome { Outcome }
import ../rules/run { Encounter }
import ../state/finder
import ../state/work
import ./field { take_entry }
import ./words

// A heading, and the class that colors it.
table look_of(outcome: Outcome) -> (Literal, Literal) {
  :unchecked         => ("Nothing to check", "neutral")
  :failed            => ("Route fails", "bad")
  :stops_short(_, _) => ("Route passes, but it stops short", "tight")
  :tight             => ("Route passes, but it's tight", "tight")
  :passed            => ("Route passes", "good")
}

live outcome = work.check.outcome

pub view Verdict() {
  (title, tone) = look_of(@outcome)

  <section class="verdict {tone}" role="status">
    if work.has_several_routes { <small>{work.open_name}</small> }
    <h2>
      match @outcome {
        :unchecked => <Icon name={icons.info}/>
        :failed => <Icon name={icons.octagon_x}/>
        :stops_short(_, _) | :tight => <Icon name={icons.triangle_alert}/>
        :passed => <Icon name={icons.circle_check}/>
      }
      {title}
    </h2>
    <p>
      {reason()}
      if @outcome is :stops_short(touch, _) { " {warning(touch)}" }
    </p>
    if finder.trial is not none {
      <button on.click={finder.find_route.stop()}>
        <span class="spinner"></span>"Stop searching"
      </button>
    } else if @outcome is :failed | :tight | :stops_short(_, true) {
      <button
        class="primary"
        data-tip="Moves the points between the start and the end"
        on.click={await start_search()}
      >
        <Icon name={icons.route}/>
        if @outcome == :failed { "Find a way through" } else { "Find more room" }
      </button>
    }
  </section>
}

fn start_search() {
  await take_entry()
  finder.find_route()
}

fn reason() -> Text {
  if work.report.runs.is_empty() { return "Select at least one vehicle under Vehicles." }
  if work.report.collisions.first() is some(hit) {
    return "First collision: {work.vehicle_of(hit.run).name} hits {obstacle_name(hit)}, {along(hit.step)}."
  }

  if work.report.excesses.first() is some(excess) {
    name = work.vehicle_of(excess.run).name
    return "{name} goes past its {excess.joint.name} limit, {along(excess.stretch.first)}."
  }

  nearest =
    work.tightest else return "No limit is exceeded. There are no curbs or booths to hit yet."
  if nearest.gap == wide_gap {
    return "Every selected vehicle clears everything by 5 m or more."
  }

  "{work.vehicle_of(nearest.run).name} comes closest, {words.gap(nearest.gap)} from {obstacle_name(nearest)}."
}

fn warning(touch: Touch) -> Text {
  (vehicle, obstacle) = (work.vehicle_of(touch.run), work.plan.obstacles[touch.obstacle])
  past = words.meters(F64(touch.millimeters) / 1000.0)
  "Driving straight on, {vehicle.name} would hit {obstacle.name}, {past} past the end."
}

pub fn obstacle_name(encounter: Encounter) -> Text { work.plan.obstacles[encounter.obstacle].name }

pub fn along(step: Size) -> Text { "{words.meters(work.traveled_at(step))} along" }
