// A dialog for a vehicle's dimensions, with a drawing that follows them.
import router
import widgets/dialog
import ../rules/drive { standing }
import ../rules/fleet
import ../rules/geometry { Bounds, east, point }
import ../rules/vehicle { Trailer, Unit, Vehicle }
import ./field { Field }
import ./truck { Truck }
import ./words

pub view VehicleForm(original: Vehicle, on.save: Vehicle, on.close) {
  var name = copy original.name
  var tractor = original.tractor
  var steering_limit: vehicle.SteeringLimit = original.steering_limit
  var has_trailer = original.trailer is not none
  var trailer = original.trailer else fleet.container_trailer

  live entered = Vehicle {
    ..original,
    name: @name.trim(),
    tractor: @tractor,
    steering_limit: @steering_limit,
    trailer: if @has_trailer { @trailer } else { none },
  }

  task guard_entries {
    run while @entered != original

    await router.ask_before_leaving("Leave without saving this vehicle?")
  }

  // Reading the fields by name is what puts its range under one that's refused.
  fn save(tractor: Unit, steering_limit: vehicle.SteeringLimit, trailer: Trailer?) {
    on.save(Vehicle { ..@entered, tractor, steering_limit, trailer })
    on.close()
  }

  // Unlike a Dialog, this isn't closed by a stray click outside it.
  <dialog.AlertDialog
    role="dialog"
    class="vehicle-form"
    aria-label="Vehicle dimensions"
    on.close={on.close()}
  >
    // allow(unchecked-edit): on.save only replaces a vehicle that is still just like `original`.
    <form on.submit={save(form)}>
      <label class="field">"Vehicle name" <input value={edit @name}/></label>
      <Diagram shown={@entered}/>
      <strong>"Truck"</strong>
      <div class="fields" role="group" aria-label="Truck" id="tractor">
        <UnitFields
          name="tractor"
          unit={edit @tractor}
          wheelbase="Wheelbase"
          ahead="Front overhang"
        />
        <Field label="Steering limit" unit="°">
          <input required inputmode="decimal" name="steering_limit" value={edit @steering_limit}/>
        </Field>
      </div>
      <label>
        <input type="checkbox" role="switch" checked={edit @has_trailer}/>
        <span><strong>"Trailer"</strong></span>
      </label>
      if @has_trailer { <TrailerFields trailer={edit @trailer}/> }
      <footer>
        <button type="button" on.click={on.close()}>"Cancel"</button>
        <button class="primary" disabled={@name.is_blank()}>"Save"</button>
      </footer>
    </form>
  </dialog.AlertDialog>
}

view UnitFields(name: Literal, edit unit: Unit, wheelbase: Str, ahead: Str) {
  <Field label={wheelbase}>
    <input required inputmode="decimal" name="{name}.wheelbase" value={edit @unit.wheelbase}/>
  </Field>
  <Field label={ahead}>
    <input
      required
      inputmode="decimal"
      name="{name}.front_overhang"
      value={edit @unit.front_overhang}
    />
  </Field>
  <Field label="Rear overhang">
    <input
      required
      inputmode="decimal"
      name="{name}.rear_overhang"
      value={edit @unit.rear_overhang}
    />
  </Field>
  <Field label="Width">
    <input required inputmode="decimal" name="{name}.width" value={edit @unit.width}/>
  </Field>
}

view TrailerFields(edit trailer: Trailer) {
  <div class="fields" role="group" aria-label="Trailer's dimensions" id="trailer">
    <UnitFields
      name="trailer.unit"
      unit={edit @trailer.unit}
      wheelbase="Hitch to axle"
      ahead="Ahead of hitch"
    />
    <Field label="Hitch limit" unit="°">
      <input
        required
        inputmode="decimal"
        name="trailer.hitch_limit"
        value={edit @trailer.hitch_limit}
      />
    </Field>
    <Field label="Hitch ahead of rear axle">
      <input
        required
        data-tip="Make it negative for a hitch behind the truck's rear axle."
        name="trailer.hitch_offset"
        value={edit @trailer.hitch_offset}
      />
    </Field>
  </div>
}

view Diagram(shown: Vehicle) {
  pose = standing(shown, point(0.0, 0.0), east)
  Bounds { low, high } = Bounds.around(pose.bodies().flat_map(it => it.corners()))

  <figure>
    <svg
      viewBox="{low.x - 1.0} {low.y - 1.5} {high.x - low.x + 2.0} {high.y - low.y + 3.0}"
      role="img"
      aria-label="The vehicle from above"
    >
      <Truck pose={pose} paint={shown.paint}/>
      for index, body in pose.bodies() key index {
        (unit, axle) = (body.unit, body.link.axle().x)
        y = if index == 0 { high.y + 0.4 } else { low.y - 0.4 }
        <Measure from={axle - unit.rear_overhang} length={unit.rear_overhang} y={y}/>
        <Measure from={axle} length={unit.wheelbase} y={y}/>
        <Measure from={axle + unit.wheelbase} length={unit.front_overhang} y={y}/>
      }
    </svg>
    <figcaption>
      "{words.meters(shown.length())} long. At full lock, the middle of the front axle turns on a radius of {words.meters(shown.turning_radius())}."
    </figcaption>
  </figure>
}

view Measure(from: F64, length: F64, y: F64) {
  <path class="measure" d="M{from} {y - 0.15}v0.3m0 -0.15h{length}m0 -0.15v0.3"/>
  <text x={from + length / 2.0} y={y + (0.5).copysign(y)}>"{length}"</text>
}
