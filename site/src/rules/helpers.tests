import ./clearance { Gap }
import ./drive { Body }
import ./examples { booth, curb, empty_site }
import ./fleet
import ./geometry { Direction, Point, point }
import ./obstacle { Obstacle }
import ./plan { NamedRoute, Plan }
import ./route { Route, Waypoint }
import ./run { Run }
import ./vehicle { Trailer, Unit, Vehicle }

pub fn route_through(places: [(F64, F64)]) -> Route {
  Route(places.map(((x, y)) => Waypoint { place: point(x, y) }))
}

// Empty site, with whichever of these are given. Without `ticks`, every vehicle is ticked.
pub fn plan_with(
  route: Route = empty_site.routes[0].route,
  vehicles: List<Vehicle> = [fleet.forty_foot],
  ticks: List<Bool>? = none,
  obstacles: List<Obstacle> = [],
) -> Plan {
  only = NamedRoute { name: "Route 1", route, ticks: ticks else vehicles.map(_ => true) }
  Plan { ..empty_site, routes: [only], vehicles, obstacles }
}

// In and Out are 7 m apart, and the kiosk's middle is `south` of In.
pub fn two_lanes(south: F64 = 3.5) -> Plan {
  out = Route([
    Waypoint { place: point(50.0, 7.0) },
    Waypoint { place: point(0.0, 7.0), bearing: 270.0 },
  ])
  Plan {
    ..empty_site,
    routes: [
      NamedRoute { ..empty_site.routes[0], name: "In" },
      NamedRoute { name: "Out", route: out, ticks: [true] },
    ],
    obstacles: [booth("Kiosk", 25.0, south, 4.0, 2.0)],
  }
}

// Empty site between two curbs, with a kiosk whose middle is `south` of the route.
pub fn lane(south: F64 = 2.4, east: F64 = 25.0, width: F64 = 7.0) -> Plan {
  plan_with(obstacles: lane_curbs(width) + [booth("Kiosk", east, south, 4.0, 2.0)])
}

pub fn lane_curbs(width: F64) -> List<Obstacle> {
  [
    curb("North curb", [(-20.0, -width / 2.0), (90.0, -width / 2.0)]),
    curb("South curb", [(-20.0, width / 2.0), (90.0, width / 2.0)]),
  ]
}

// Empty site, with two rails and then a kiosk whose middle is `south` of the route. The truck is
// 2.5 m wide, so it has 0.20 m from the north rail and 0.25 m from the other, unless they're moved.
pub fn weighbridge(
  are_guides: Bool = true,
  south: F64 = 2.6,
  north_rail: F64 = -1.45,
  south_rail: F64 = 1.5,
) -> Plan {
  rails = [
    curb("North rail", [(20.0, north_rail), (38.0, north_rail)]),
    curb("South rail", [(20.0, south_rail), (38.0, south_rail)]),
  ]

  kiosk = booth("Kiosk", 45.0, south, 4.0, 2.0)
  plan_with(obstacles: rails.map(it => Obstacle { ..it, is_guide: are_guides }) + [kiosk])
}

// It has only its gaps: a list for each obstacle, with one for each step.
pub fn run_with(take gaps: List<List<Gap>>) -> Run {
  Run { vehicle: fleet.forty_foot, poses: [], gaps }
}

// Generated things are put in a small yard, so that they often meet.
pub type Coordinate = Int where -20 <= it <= 20
pub type Degrees = Int where 0 <= it <= 360
pub data Stop { x: Coordinate, y: Coordinate, bearing: Degrees? }

// Builds a route from the first few stops that it accepts. It may loop or double back.
pub fn wild_route(stops: [Stop]) -> Route {
  var route = route_through([(-25.0, 0.0), (-21.0, 0.0)])
  for stop in stops[..min(stops.size, 4)] {
    waypoint = Waypoint {
      place: point(F64(stop.x), F64(stop.y)),
      bearing: if stop.bearing is some(degrees) { F64(degrees) } else { none },
    }

    route.change(points => points.push(waypoint)) catch :crowded { continue }
  }

  route
}

// Goes clockwise round the origin, from the north.
pub fn circle(radius: F64, laps: Int = 1) -> Route {
  Route(List.filled_by(laps * 12 + 1, i => {
    Waypoint { place: Direction.from_bearing(F64(i) * 30.0).ahead() * radius }
  }))
}

// How far a generated dimension is through the range that the form allows, so that it's often at
// an end. vehicle.tests checks that these are the form's ranges.
pub type Tenths = Int where 0 <= it <= 10
pub data UnitDraw { wheelbase: Tenths, front: Tenths, rear: Tenths, width: Tenths }
pub data TrailerDraw { size: UnitDraw, hitch_offset: Tenths, hitch_limit: Tenths }
pub data VehicleDraw { size: UnitDraw, steering_limit: Tenths, trailer: TrailerDraw? }

fn between(low: F64, high: F64, tenths: Tenths) -> F64 { low + (high - low) * F64(tenths) / 10.0 }

pub fn UnitDraw.unit(self) -> Unit {
  Unit {
    wheelbase: between(1.0, 20.0, @wheelbase),
    front_overhang: between(0.0, 8.0, @front),
    rear_overhang: between(0.0, 8.0, @rear),
    width: between(1.0, 8.0, @width),
  }
}

pub fn VehicleDraw.vehicle(self) -> Vehicle {
  trailer = @trailer.map(it => Trailer {
    unit: it.size.unit(),
    hitch_offset: between(-5.0, 2.0, it.hitch_offset),
    hitch_limit: between(5.0, 120.0, it.hitch_limit),
  })

  Vehicle {
    name: "Drawn",
    tractor: @size.unit(),
    steering_limit: between(5.0, 80.0, @steering_limit),
    trailer,
  }
}

// A truck and a trailer with no overhangs, and the most generous limits.
pub fn rig(wheelbase: F64, hitch_offset: F64, trailer_wheelbase: F64) -> Vehicle {
  tractor = Unit { wheelbase, front_overhang: 0.0, rear_overhang: 0.0, width: 1.0 }
  trailer = Trailer {
    unit: Unit { ..tractor, wheelbase: trailer_wheelbase },
    hitch_offset,
    hitch_limit: 120.0,
  }

  Vehicle { name: "Rig", tractor, steering_limit: 80.0, trailer }
}

// How far a place is outside a body. It shares no geometry with the code that it checks.
pub fn meters_from(body: Body, place: Point) -> F64 {
  (unit, heading) = (body.unit, body.link.heading)
  (x, y) = (place.x - body.link.lead.x, place.y - body.link.lead.y)
  (ahead, aside) = (x * heading.x + y * heading.y, x * heading.y - y * heading.x)
  past_end = max(ahead - unit.front_overhang, -ahead - unit.wheelbase - unit.rear_overhang)
  point(max(past_end, 0.0), max(aside.abs() - unit.width / 2.0, 0.0)).length()
}
