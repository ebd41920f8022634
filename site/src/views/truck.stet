// Draws a vehicle from above. Each body is drawn in its own coordinates, in meters.
import ../rules/drive { Body, Pose, corners_of }
import ../rules/vehicle { Paint, Unit }
import ./paths
import ./sweep { tire_inset }

pub view Truck(pose: Pose, paint: Paint) {
  <g class="truck paint-{paint.name}">
    <Tractor body={pose.tractor} steering={pose.steering} is_rigid={pose.trailer is none}/>
    if pose.trailer is some(trailer) {
      <g class="trailer" transform={placement(trailer)}>
        <Load unit={trailer.unit}/>
        <Axle unit={trailer.unit} x={0.0}/>
        <circle class="hitch" cx={trailer.unit.wheelbase} r="0.22"/>
      </g>
    }
  </g>
}

fn placement(body: Body) -> Text { paths.placed(body.link.axle(), body.link.heading.bearing()) }

view Tractor(body: Body, steering: F64, is_rigid: Bool) {
  unit = body.unit
  (nose, side) = (unit.wheelbase + unit.front_overhang, unit.width / 2.0)
  cab = min(2.3, nose)

  <g class="tractor" transform={placement(body)}>
    if is_rigid {
      <Load unit={unit}/>
    } else {
      <path class="chassis" d={paths.polygon(corners_of(unit))}/>
    }
    <rect class="cab" x={nose - cab} y={-side} width={cab} height={unit.width} rx="0.12"/>
    <rect
      class="glass"
      x={nose - 0.65}
      y={0.2 - side}
      width="0.42"
      height={unit.width - 0.4}
      rx="0.15"
    />
    <Axle unit={unit} x={0.0}/>
    <Axle unit={unit} x={unit.wheelbase} steering={steering}/>
  </g>
}

// A box with a container's ribs.
view Load(unit: Unit) {
  length = unit.rear_overhang + unit.wheelbase + unit.front_overhang

  <path class="load" d={paths.polygon(corners_of(unit))}/>
  <path
    class="ribs"
    d="M{0.4 - unit.rear_overhang} 0h{length - 0.7}"
    stroke-width={unit.width - 0.4}
  />
}

// Wheels are drawn over the body, since where they go is the point of the picture.
view Axle(unit: Unit, x: F64, steering: F64 = 0.0) {
  for index, side in [-1.0, 1.0] key index {
    <rect
      class="wheel"
      x="-0.5"
      y={-tire_inset}
      width="1"
      height={2.0 * tire_inset}
      rx="0.1"
      transform="translate({x} {side * (unit.width / 2.0 - tire_inset)}) rotate({steering})"
    />
  }
}
