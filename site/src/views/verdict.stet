// Says whether the route passes, and the main reason why.
import icons { Icon }
import ../rules/check { Check }
import ../rules/gate { grade_of }
import ../state/entries { take_entry }
import ../state/finder
import ./verdict_words { explanation, route_heading, tone_of }

// A route's name is only given if there are others.
pub view Verdict(check: Check, name: Str?) {
  grade = grade_of(check.outcome)

  <section class="verdict {tone_of(grade)}" role="status">
    if name is some(it) { <small>{it}</small> }
    <h2>
      match grade {
        :unchecked => <Icon name={icons.info}/>
        :failed => <Icon name={icons.octagon_x}/>
        :stops_short | :tight => <Icon name={icons.triangle_alert}/>
        :passed => <Icon name={icons.circle_check}/>
      }
      {route_heading(grade)}
    </h2>
    <p>{explanation(check)}</p>
    if finder.trial is not none {
      <button on.click={finder.find_route.stop()}>
        <span class="spinner"></span>"Stop searching"
      </button>
    } else if check.outcome is :failed | :tight | :stops_short(_, true) {
      <button
        class="primary"
        data-tip="Moves the points between the start and the end"
        on.click={await start_search()}
      >
        <Icon name={icons.route}/>
        if check.outcome == :failed { "Find a way through" } else { "Find more room" }
      </button>
    }
  </section>
}

fn start_search() {
  await take_entry()
  finder.find_route()
}
