// Lists all that's on the map, so that it can be selected and added to without a pointer.
import icons { Icon }
import ../rules/editing { as_margin }
import ../rules/obstacle { Shape }
import ../state/camera
import ../state/editor
import ../state/open_route
import ../state/work
import ./field { Field }

pub view SiteList() {
  fn rename(name: Str) {
    if not name.is_blank() { editor.change(plan => plan.name = name.trim()) }
  }

  <div class="fields pair">
    <label class="field">
      "Plan name" <input value={work.plan.name} on.change={rename(value)}/>
    </label>
    <Field label="Wanted clearance">
      <input
        inputmode="decimal"
        data-tip="A route with less, or with under 5 cm, still passes, but is called tight."
        value={F64(work.plan.margin)}
        on.change={editor.change(plan => plan.margin = as_margin(value))}
      />
    </Field>
  </div>
  <Obstacles/>
  <Waypoints/>
}

view Obstacles() {
  <section id="obstacles">
    <h3>"Curbs and booths"</h3>
    if work.plan.obstacles.is_empty() {
      <p>"There are none yet. Mark one with the tools above the map."</p>
    }
    for index, obstacle in work.plan.obstacles key index {
      <button
        class="plain entry"
        aria-pressed={editor.selected_obstacle == index}
        on.click={editor.select(:obstacle(index, none))}
      >
        <div>
          {obstacle.name}
          if obstacle.is_guide { " " <span class="badge">"Guide"</span> }
        </div>
        <div class="muted">{describe(obstacle.shape)}</div>
      </button>
    }
    <div class="row additions">
      <button class="small" on.click={editor.place_curb(camera.middle)}>
        <Icon name={icons.plus}/>"Add a curb"
      </button>
      <button class="small" on.click={editor.place_booth(camera.middle)}>
        <Icon name={icons.plus}/>"Add a booth"
      </button>
    </div>
  </section>
}

fn describe(shape: Shape) -> Text {
  match shape {
    :booth(booth) => "{booth.length} × {booth.width} m"
    :curb(curb) if curb.is_island => "Island, {curb.corners.size} corners"
    :curb(curb) => "Curb, {curb.corners.size} points"
  }
}

view Waypoints() {
  <section id="waypoints">
    <h3>"Route points"</h3>
    for index, waypoint in open_route.trip.route.waypoints key index {
      <button
        class="plain entry"
        aria-pressed={editor.selection == :waypoint(index)}
        on.click={editor.select(:waypoint(index))}
      >
        <div>"Point {index + 1}"</div>
        <div class="muted">"{waypoint.place.x} east, {waypoint.place.y} south"</div>
      </button>
    }
  </section>
}
