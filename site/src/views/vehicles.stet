// The plan's vehicles, to select, add, edit and remove.
import icons { Icon }
import widgets/menus
import widgets/toasts
import ../rules/fleet
import ../rules/plan { Plan }
import ../rules/vehicle { Vehicle }
import ../state/editor
import ../state/open_route
import ../state/playback
import ../state/work
import ./vehicle_form { VehicleForm }
import ./words

// A vehicle as it was when its form was opened. Another tab may change the plan in the meantime.
data Opened { index: Size, vehicle: Vehicle }

var editing: Opened? = none

pub view Vehicles() {
  <section>
    <h3>
      "{if work.has_several_routes { "The open route" } else { "The route" }} is checked for each one that's selected"
    </h3>
    <ul class="list" tabindex="-1">
      for index, vehicle in work.plan.vehicles key index {
        <Row index={index} vehicle={vehicle} on.open={@editing = Opened { index, vehicle }}/>
      }
    </ul>
    if work.plan.vehicles.is_empty() { <p>"There are no vehicles yet."</p> }
  </section>
  <menus.Menu>
    view label() { <Icon name={icons.plus}/>"Add a vehicle" }
    for model in fleet.all key model.name {
      <menus.MenuItem on.click={add(model)}>{model.name}</menus.MenuItem>
    }
  </menus.Menu>
  <p class="footnote">
    "These start with typical dimensions. Edit them to match the trucks that use your gate."
  </p>
}

// It's drawn outside the tabs, since printing changes the tab.
pub view VehicleEditor() {
  if @editing is some(opened) {
    <VehicleForm
      original={opened.vehicle}
      on.save={save(opened, value)}
      on.close={@editing = none}
    />
  }
}

fn save(opened: Opened, entered: Vehicle) {
  if fleet.position_of(work.plan.vehicles, opened.vehicle, opened.index) is some(index) {
    return change_fleet(plan => plan.vehicles[index] = entered)
  }

  add(entered)
  added = work.plan.vehicles.last() else panic("a vehicle has just been added")
  toasts.show(
    "“{opened.vehicle.name}” was changed or removed while you were editing it, so yours has been added as a new vehicle, “{added.name}”.",
    duration: 10s,
  )
}

fn add(model: Vehicle) {
  change_fleet(plan => plan.add_vehicle(fleet.newcomer(plan.vehicles, model), open_route.position))
}

// The truck on the map may be another vehicle afterward, so it goes back to the worst moment.
fn change_fleet(make_change: fn(edit Plan)) {
  editor.change(plan => make_change(edit plan))
  playback.show_worst()
}

view Row(index: Size, vehicle: Vehicle, on.open) {
  <li class="vehicle">
    <input
      type="checkbox"
      id="vehicle-{index}"
      checked={open_route.named.ticks[index]}
      on.change={change_fleet(plan => plan.routes[open_route.position].ticks[index] = checked)}
    />
    <div>
      <label for="vehicle-{index}">
        <i class="swatch paint-{vehicle.paint.name}"></i>{vehicle.name}
      </label>
      <small>
        "{words.meters(vehicle.length())} long, {if vehicle.trailer is none { "rigid" } else { "with a trailer" }}"
      </small>
    </div>
    <button class="small" aria-label="Edit {vehicle.name}" on.click={on.open()}>"Edit"</button>
    <button
      class="ghost small icon"
      aria-label="Remove {vehicle.name}"
      on.click={change_fleet(plan => plan.remove_vehicle(index))}
    >
      <Icon name={icons.trash_2}/>
    </button>
  </li>
}
