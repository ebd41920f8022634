// Renames, copies and removes the open route, and adds another.
import icons { Icon }
import ../rules/editing { on_site }
import ../rules/geometry { point }
import ../rules/routes { add_route, remove_route, rename_route }
import ../rules/sketch
import ../state/camera
import ../state/editor
import ../state/entries { take_entry }
import ../state/open_route

const straight_route = point(40.0, 0.0)

type Action = duplicate | reversed_copy | straight | removal

pub view RouteActions() {
  <label class="field">
    "Route name"

    // The key keeps what's typed for one route from going to the next that opens.
    <input
      key={open_route.times_switched}
      value={open_route.name}
      on.change={editor.change_routes((plan, open) => rename_route(edit plan, open, value))}
    />
  </label>
  <div class="row">
    <button class="small" on.click={await run(:duplicate)}><Icon name={icons.files}/>"Copy"</button>
    <button class="small" on.click={await run(:reversed_copy)}>
      <Icon name={icons.arrow_left_right}/>"Copy reversed"
    </button>
    <button class="small" on.click={await run(:removal)}>
      <Icon name={icons.trash_2}/>"Remove route"
    </button>
    <button class="small" on.click={await run(:straight)}>
      <Icon name={icons.plus}/>"Add a straight route"
    </button>
  </div>
  <p class="footnote">
    "A plan's routes share its curbs, booths, vehicles and wanted clearance. Each has its own ticked vehicles, and a new one starts with the open route's."
  </p>
}

fn run(chosen: Action) {
  await take_entry()
  editor.change_routes((plan, open) => {
    route = copy plan.routes[open].route
    match chosen {
      :duplicate => add_route(edit plan, route, open)
      :reversed_copy => add_route(edit plan, route.reversed(), open)
      :straight => {
        ends = [-0.5, 0.5].map(share => on_site(camera.middle + straight_route * share))
        add_route(edit plan, sketch.route_along(ends), open)
      }
      :removal => remove_route(edit plan, open)
    }
  })
}
