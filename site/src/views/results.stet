// Lists what the check found. Choosing a line takes the truck there.
import ../rules/clearance { wide_gap }
import ../state/camera
import ../state/playback
import ../state/work
import ./comparison { Comparison }
import ./verdict { along, obstacle_name }
import ./words

pub view Results() {
  if work.report.runs.is_empty() {
    <p class="muted">"Results appear here once a vehicle is selected."</p>
  } else {
    <Collisions/>
    <Limits/>
    <Tightest/>
    <section><h3>"By vehicle"</h3><Comparison/></section>
  }
}

view Collisions() {
  <section id="collisions">
    <h3>"Collisions, in travel order"</h3>
    if work.report.collisions.is_empty() { <p>"Nothing is hit."</p> }
    <ol>
      for index, hit in work.report.collisions key index {
        <Finding
          mark="{index + 1}"
          kind="collision"
          title={obstacle_name(hit)}
          detail={along(hit.step)}
          run={hit.run}
          step={hit.step}
        />
      }
    </ol>
  </section>
}

view Limits() {
  <section id="limits">
    <h3>"Steering and hitch"</h3>
    if work.report.excesses.is_empty() { <p>"Within their limits all the way."</p> }
    <ol>
      for index, excess in work.report.excesses key index {
        <Finding
          mark="!"
          kind="excess"
          title="{excess.joint.label} needs {words.degrees(excess.angle)}, limit {excess.limit}°"
          detail="{work.traveled_at(excess.stretch.first).to_fixed(1)} to {along(excess.stretch.last)}"
          run={excess.run}
          step={excess.worst}
        />
      }
    </ol>
  </section>
}

view Tightest() {
  <section id="tightest">
    <h3>"Tightest clearance"</h3>
    match work.tightest {
      none => <p>"Mark a curb or a booth to measure one."</p>
      some(nearest) if nearest.gap == 0 => <p>"None, since there's a collision."</p>
      some(nearest) if nearest.gap == wide_gap => <p>"Nothing comes within 5 m."</p>
      some(nearest) => <ol>
        <Finding
          mark="↔"
          kind="gap"
          title="{words.gap(nearest.gap)} from {obstacle_name(nearest)}"
          detail={along(nearest.step)}
          run={nearest.run}
          step={nearest.step}
        />
      </ol>
    }
  </section>
}

view Finding(mark: Str, kind: Literal, title: Str, detail: Str, run: Size, step: Size) {
  <li>
    <button
      class="plain finding"
      class.shown={playback.run == run and playback.step == step}
      on.click={go_to(run, step)}
    >
      <span class="mark {kind}">{mark}</span>
      <div><strong>{title}</strong><small>"{work.vehicle_of(run).name}, {detail}"</small></div>
    </button>
  </li>
}

fn go_to(run: Size, step: Size) {
  playback.show(run, step)
  camera.bring_into_view(work.report.curve.stations[step].place)
}
