// What the routes were checked with. It only shows on paper, where the forms can't be opened.
import ../rules/vehicle { Unit, Vehicle }
import ../state/all_routes
import ../state/work
import ./words

pub view Printout() {
  guides = work.plan.obstacles.filter(it => it.is_guide).map(it => it.name)

  <section class="printout">
    <h3>"Checked with"</h3>
    <p>"Wanted clearance: {work.plan.margin} m"</p>
    if not guides.is_empty() {
      <p>"Guides, left out of the clearance: {guides.join(", ")}"</p>
    }
    if all_routes.summaries.any(it => it?.close_guide is not none) {
      <p>"A gap of under 5 cm counts, even at a guide."</p>
    }
    for index, vehicle in work.plan.ticked_vehicles() key index { <Dimensions vehicle={vehicle}/> }
  </section>
}

view Dimensions(vehicle: Vehicle) {
  <div class="dimensions">
    <h4>
      <i class="swatch paint-{vehicle.paint.name}"></i>
      "{vehicle.name}, {words.meters(vehicle.length())} long"
    </h4>
    <strong>"Truck"</strong>
    <dl>
      <UnitFigures unit={vehicle.tractor} wheelbase="Wheelbase" ahead="Front overhang"/>
      <Figure label="Steering limit" figure="{vehicle.steering_limit}°"/>
    </dl>
    if vehicle.trailer is some(trailer) {
      <strong>"Trailer"</strong>
      <dl>
        <UnitFigures unit={trailer.unit} wheelbase="Hitch to axle" ahead="Ahead of hitch"/>
        <Figure label="Hitch limit" figure="{trailer.hitch_limit}°"/>
        <Figure label="Hitch ahead of rear axle" figure="{trailer.hitch_offset} m"/>
      </dl>
    }
  </div>
}

view UnitFigures(unit: Unit, wheelbase: Str, ahead: Str) {
  <Figure label={wheelbase} figure="{unit.wheelbase} m"/>
  <Figure label={ahead} figure="{unit.front_overhang} m"/>
  <Figure label="Rear overhang" figure="{unit.rear_overhang} m"/>
  <Figure label="Width" figure="{unit.width} m"/>
}

view Figure(label: Str, figure: Str) {
  <div><dt>{label}</dt><dd>{figure}</dd></div>
}
