// Lists what the check found. Choosing a line takes the truck there.
import ../rules/check { Check }
import ../rules/geometry { Point }
import ../state/camera
import ../state/playback
import ./comparison { Comparison }
import ./verdict_words { only_guides_are_near }
import ./words { along }

pub view Results(check: Check, swept_ground: [List<List<Point>>]) {
  if check.report.runs.is_empty() {
    <p class="muted">"Results appear here once a vehicle is selected."</p>
  } else {
    <Collisions check={check}/>
    <Limits check={check}/>
    <Tightest check={check}/>
    <section>
      <h3>"By vehicle"</h3><Comparison report={check.report} swept_ground={swept_ground}/>
    </section>
  }
}

view Collisions(check: Check) {
  <section class="collisions">
    <h3>"Collisions, in travel order"</h3>
    if check.report.collisions.is_empty() { <p>"Nothing is hit."</p> }
    <ol>
      for index, hit in check.report.collisions key index {
        <Finding
          check={check}
          mark="{index + 1}"
          kind="collision"
          title={check.obstacle_name(hit.obstacle)}
          detail={along(check, hit.step)}
          run={hit.run}
          step={hit.step}
        />
      }
    </ol>
  </section>
}

view Limits(check: Check) {
  <section class="limits">
    <h3>"Steering and hitch"</h3>
    if check.report.excesses.is_empty() { <p>"Within their limits all the way."</p> }
    <ol>
      for index, excess in check.report.excesses key index {
        <Finding
          check={check}
          mark="!"
          kind="excess"
          title="{excess.joint.label} needs {words.degrees(excess.angle)}, limit {excess.limit}°"
          detail="{check.traveled_at(excess.stretch.first).to_fixed(1)} to {along(check, excess.stretch.last)}"
          run={excess.run}
          step={excess.worst}
        />
      }
    </ol>
  </section>
}

view Tightest(check: Check) {
  <section class="tightest">
    <h3>"Tightest clearance"</h3>
    match check.nearest() {
      :no_obstacles => <p>"Mark a curb or a booth to measure one."</p>
      :only_guides => <p>{only_guides_are_near}</p>
      :nothing_near => <p>"Nothing comes within 5 m."</p>
      :gap(nearest) if nearest.gap == 0 => <p>"None, since there's a collision."</p>
      :gap(nearest) => <ol>
        <Finding
          check={check}
          mark="↔"
          kind="gap"
          title="{words.gap(nearest.gap)} from {check.obstacle_name(nearest.obstacle)}"
          detail={along(check, nearest.step)}
          run={nearest.run}
          step={nearest.step}
        />
      </ol>
    }
  </section>
}

view Finding(
  check: Check,
  mark: Str,
  kind: Literal,
  title: Str,
  detail: Str,
  run: Size,
  step: Size,
) {
  <li>
    <button
      class="plain finding"
      class.shown={playback.run == run and playback.step == step}
      on.click={go_to(check, run, step)}
    >
      <span class="mark {kind}">{mark}</span>
      <div><strong>{title}</strong><small>"{check.vehicle_of(run).name}, {detail}"</small></div>
    </button>
  </li>
}

fn go_to(check: Check, run: Size, step: Size) {
  playback.show(run, step)
  camera.bring_into_view(check.report.curve.stations[step].place)
}
