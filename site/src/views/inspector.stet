// The exact measurements of what's selected on the map.
import icons { Icon }
import ../rules/editing { as_bearing, as_radius, as_side, on_site }
import ../rules/geometry { Point, point }
import ../rules/obstacle { Booth, Curb, Obstacle }
import ../rules/refusal { Refusal }
import ../rules/route { Waypoint }
import ../state/all_routes
import ../state/editor
import ../state/finder
import ../state/open_route
import ../state/work
import ./field { Field }
import ./words

pub view Inspector() {
  match editor.selection {
    some(:waypoint(index)) => if open_route.trip.route.waypoints.get(index) is some(waypoint) {
      <WaypointFields key={index} index={index} waypoint={waypoint}/>
    }
    some(:obstacle(index, corner)) => if work.plan.obstacles.get(index) is some(obstacle) {
      <ObstacleFields key={index} index={index} obstacle={obstacle} corner={corner}/>
    }
    none => {}
  }
}

view Card(title: Str, removal: Str, children: view(), ...section) {
  <section class="inspector" aria-label="Selection" ...>
    <header>
      <strong>{title}</strong>
      <button class="ghost small" on.click={editor.remove_selection()}>
        <Icon name={icons.trash_2}/>{removal}
      </button>
      <button class="ghost small icon" aria-label="Select nothing" on.click={editor.escape()}>
        <Icon name={icons.x}/>
      </button>
    </header>
    <div class="fields">children()</div>
  </section>
}

view WaypointFields(index: Size, waypoint: Waypoint) {
  fn move_to(wanted: Point) {
    editor.change(plan => {
      place = on_site(wanted)
      plan.routes[open_route.position].route.change(points => points[index].place = place)
    })
  }

  fn turn_to(wanted: F64?) {
    editor.change(plan => {
      bearing = wanted.map(it => as_bearing(it))
      plan.routes[open_route.position].route.change(points => points[index].bearing = bearing)
    })
  }

  // A search's answer would replace this point, and take its fields away.
  <Card title="Route point {index + 1}" removal="Remove point" on.input={finder.find_route.stop()}>
    <PlaceFields place={waypoint.place} on.move={move_to(value)}/>
    <Field label="Heading" unit="°">
      <input
        inputmode="decimal"
        placeholder="Auto"
        data-tip="Clockwise from north. Leave it blank to let the curve choose."
        value={waypoint.bearing.map(it => F64(it))}
        on.change={turn_to(value)}
      />
    </Field>
    <button class="small" on.click={editor.add_point()}>"Add a point"</button>
  </Card>
}

view PlaceFields(place: Point, on.move: Point) {
  <Field label="East"><input value={place.x} on.change={on.move(point(value, place.y))}/></Field>
  <Field label="South"><input value={place.y} on.change={on.move(point(place.x, value))}/></Field>
}

view ObstacleFields(index: Size, obstacle: Obstacle, corner: Size?) {
  fn rename(name: Str) {
    if not name.is_blank() {
      editor.change(plan => plan.obstacles[index].name = name.trim())
    }
  }

  is_corner = corner is not none and obstacle.shape is :curb(it) and it.corners.size > 2

  <Card title={obstacle.name} removal={if is_corner { "Remove corner" } else { "Remove" }}>
    <label class="field">"Name" <input value={obstacle.name} on.change={rename(value)}/></label>
    match obstacle.shape {
      :booth(booth) => <BoothFields index={index} booth={booth}/>
      :curb(curb) => <CurbFields index={index} curb={curb} corner={corner}/>
    }
    <label class="tick-box">
      <input
        type="checkbox"
        data-tip="A guide is left out of the clearance. A touch still fails, and under 5 cm is still tight."
        checked={obstacle.is_guide}
        on.change={editor.change(plan => plan.obstacles[index].is_guide = checked)}
      />
      "Guide"
    </label>
    <RouteGaps obstacle={index}/>
  </Card>
}

view RouteGaps(obstacle: Size) {
  <div class="route-gaps">
    <h3>"Least gap, by route"</h3>
    <dl>
      for route, summary in all_routes.summaries key route {
        gap = summary?.least_gaps[obstacle]
        <div>
          <dt>{work.plan.routes[route].name}</dt>
          <dd class.danger={gap == 0}>
            if summary is none {
              "Waiting…"
            } else {
              "{gap.map(it => words.gap(it)) else "No vehicle"}"
            }
          </dd>
        </div>
      }
    </dl>
  </div>
}

fn change_booth(index: Size, make_change: fn(edit Booth) fails Refusal) {
  editor.change(plan => if edit plan.obstacles[index].shape is :booth(booth) {
    make_change(edit booth)
  })
}

view BoothFields(index: Size, booth: Booth) {
  <PlaceFields
    place={booth.center}
    on.move={change_booth(index, it => it.center = on_site(value))}
  />
  <Field label="Length">
    <input
      inputmode="decimal"
      value={F64(booth.length)}
      on.change={change_booth(index, it => it.length = as_side(value))}
    />
  </Field>
  <Field label="Width">
    <input
      inputmode="decimal"
      value={F64(booth.width)}
      on.change={change_booth(index, it => it.width = as_side(value))}
    />
  </Field>
  <Field label="Bearing" unit="°">
    <input
      inputmode="decimal"
      value={F64(booth.bearing)}
      on.change={change_booth(index, it => it.bearing = as_bearing(value))}
    />
  </Field>
}

fn change_curb(index: Size, make_change: fn(edit Curb) fails Refusal) {
  editor.change(plan => if edit plan.obstacles[index].shape is :curb(curb) {
    make_change(edit curb)
  })
}

view CurbFields(index: Size, curb: Curb, corner: Size?) {
  <Field label="Corner radius">
    <input
      inputmode="decimal"
      data-tip="A corner's arc takes at most half of each side."
      value={F64(curb.radius)}
      on.change={change_curb(index, it => it.radius = as_radius(value))}
    />
  </Field>
  <label class="tick-box">
    <input
      type="checkbox"
      checked={curb.is_island}
      on.change={change_curb(index, it => it.is_island = checked)}
    />
    "Solid island"
  </label>
  <label class="field">
    "Corner"
    <select value={corner} on.change={editor.select(:obstacle(index, value))}>
      <option value="">"All"</option>
      for at in 0..curb.corners.size {
        <option value="{at}">"Corner {at + 1}"</option>
      }
    </select>
  </label>
  if corner is some(at) and curb.corners.get(at) is some(place) {
    <PlaceFields
      key={at}
      place={place}
      on.move={change_curb(index, it => it.corners[at] = on_site(value))}
    />
  }
  <button class="small" on.click={editor.add_point()}>"Add a corner"</button>
}
