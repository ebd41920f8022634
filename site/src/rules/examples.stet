// Plans to start from. The sites are made up, and aren't surveys of the real port.
import ./fleet
import ./geometry { Bearing, point }
import ./obstacle { Booth, CornerRadius, Curb, Obstacle, Side }
import ./plan { NamedRoute, Plan }
import ./route { Route, Waypoint }

pub const all: List<Plan> = [tema_gate, turnaround, chicane, three_routes, empty_site]

// These are the two containers, out of the whole fleet.
const usual_ticks: List<Bool> = [true, true, false, false]

pub const tema_gate = Plan {
  name: "Tema port gate",
  vehicles: fleet.all,
  routes: only_route(usual_ticks, [
    facing(-2.0, 21.0, 90.0),
    facing(13.0, 21.0, 90.0),
    via(27.5, 7.0),
    via(30.0, -9.0),
    facing(44.0, -16.0, 90.0),
    facing(60.0, -16.0, 90.0),
  ]),
  obstacles: [
    booth("Inspection booth", 23.8, 4.0, 6.0, 2.6, bearing: 0.0),
    island("West island", [(-20.0, 14.0), (22.0, 14.0), (22.0, -8.0), (-20.0, -8.0)], 8.0),
    island("East island", [(33.0, 14.0), (64.0, 14.0), (64.0, -8.0), (33.0, -8.0)], 9.0),
    curb("Harbour Road curb", [(-20.0, 26.0), (64.0, 26.0)]),
    booth("Container stack", 42.0, -23.5, 24.4, 4.9),
    booth("Customs shed", 8.0, -19.0, 18.0, 9.0),
  ],
}

pub const turnaround = Plan {
  name: "Turnaround for rejected trucks",
  vehicles: [fleet.forty_foot, fleet.rigid_truck],
  routes: only_route(
    [true, true],
    [
      facing(-22.0, 7.5, 90.0),
      facing(8.0, 7.5, 90.0),
      via(15.0, 0.5),
      facing(8.0, -6.5, 270.0),
      facing(-30.0, -6.5, 270.0),
    ],
  ),
  obstacles: [
    curb("Outer curb", [(-40.0, 15.0), (23.0, 15.0), (23.0, -15.0), (-40.0, -15.0)], radius: 13.0),
    island("Median", [(-40.0, 2.5), (-1.0, 2.5), (-1.0, -1.5), (-40.0, -1.5)], 2.0),
    booth("Gate office", -32.0, 0.5, 6.0, 2.6),
  ],
}

pub const chicane = Plan {
  name: "Security chicane",
  vehicles: fleet.all,
  routes: only_route(usual_ticks, [
    facing(-26.0, 3.0, 90.0),
    facing(-16.0, 3.0, 90.0),
    via(5.0, -3.0),
    facing(28.0, 3.0, 90.0),
    facing(44.0, 3.0, 90.0),
  ]),
  obstacles: [
    curb("North curb", [(-43.0, -6.5), (47.0, -6.5)]),
    curb("South curb", [(-43.0, 6.5), (47.0, 6.5)]),
    booth("First barrier", -18.0, -3.5, 5.0, 0.8, bearing: 0.0),
    booth("Second barrier", 5.0, 3.5, 5.0, 0.8, bearing: 0.0),
    booth("Guard booth", 30.0, -3.0, 5.0, 4.0),
  ],
}

pub const three_routes = Plan {
  name: "Gate with three routes",
  vehicles: fleet.all,
  routes: [
    NamedRoute {
      name: "In",
      route: route_of([facing(-34.0, 4.0, 90.0), facing(46.0, 4.0, 90.0)]),
      ticks: [true, true, true, true],
    },
    NamedRoute {
      name: "Out",
      route: route_of([facing(46.0, -4.0, 270.0), facing(-34.0, -4.0, 270.0)]),
      ticks: [true, true, true, false],
    },
    NamedRoute {
      name: "To inspection",
      route: route_of([
        facing(-34.0, 4.0, 90.0),
        facing(14.0, 4.0, 90.0),
        facing(29.0, 19.0, 180.0),
        facing(29.0, 38.0, 180.0),
      ]),
      ticks: usual_ticks,
    },
  ],
  obstacles: [
    booth("Gatehouse", 2.0, 0.0, 8.0, 3.6),
    curb("North curb", [(-52.0, -7.0), (16.0, -7.0), (64.0, -10.0)]),
    curb("Yard curb", [(-52.0, 7.0), (24.5, 7.0), (24.5, 32.0)], radius: 12.0),
    island("Quay", [(33.0, 7.0), (64.0, 7.0), (64.0, 32.0), (33.0, 32.0)], 2.0),
    booth("Scanner", 10.0, 28.0, 14.0, 10.0),
  ],
}

pub const empty_site = Plan {
  name: "Empty site",
  vehicles: [fleet.forty_foot],
  routes: only_route([true], [facing(0.0, 0.0, 90.0), via(50.0, 0.0)]),
  obstacles: [],
}

fn only_route(take ticks: List<Bool>, take waypoints: List<Waypoint>) -> List<NamedRoute> {
  [NamedRoute { name: "Route 1", route: route_of(waypoints), ticks }]
}

fn route_of(take waypoints: List<Waypoint>) -> Route {
  Route(waypoints) catch _ { panic("an example's route has to be valid") }
}

fn via(x: F64, y: F64) -> Waypoint { Waypoint { place: point(x, y) } }

fn facing(x: F64, y: F64, bearing: Bearing) -> Waypoint { Waypoint { place: point(x, y), bearing } }

pub fn booth(
  name: Str,
  x: F64,
  y: F64,
  length: Side,
  width: Side,
  bearing: Bearing = 90.0,
) -> Obstacle {
  Obstacle { name, shape: :booth(Booth { center: point(x, y), length, width, bearing }) }
}

pub fn curb(
  name: Str,
  corners: [(F64, F64)],
  radius: CornerRadius = 0.0,
  is_island: Bool = false,
) -> Obstacle {
  Obstacle {
    name,
    shape: :curb(Curb { corners: corners.map(((x, y)) => point(x, y)), radius, is_island }),
  }
}

fn island(name: Str, corners: [(F64, F64)], radius: CornerRadius) -> Obstacle {
  curb(name, corners, radius: radius, is_island: true)
}
