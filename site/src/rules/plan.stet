// All that a planner enters. It's what the page saves, and what Undo takes back.
import json { Json }
import ./geometry { Bounds }
import ./obstacle { Obstacle }
import ./older { OlderPlan }
import ./route { Route }
import ./trip { Trip }
import ./vehicle { Vehicle }

pub const most_routes = 8

// The clearance that the planner would like. A route with less still passes, but is called tight.
pub type Margin = F64 where 0.0 <= it <= 3.0, "must be from 0 to 3 m"

// `ticks` says, for each of the plan's vehicles, whether this route has to suit it.
pub data NamedRoute { name: Text, route: Route, ticks: List<Bool> }

pub data Plan {
  name: Text,
  routes: List<NamedRoute>,
  vehicles: List<Vehicle>,
  obstacles: List<Obstacle>,
  margin: Margin = 0.3,
}
  where 1 <= routes.size <= most_routes
    and (every named in routes {
      named.ticks.size == vehicles.size and not named.name.is_blank()
    })
    and every later in 0..routes.size {
      every earlier in 0..later { routes[earlier].name != routes[later].name }
    }

pub Plan is Json {
  is_saved = true
  version = 2

  fn upgrade(take old: OlderPlan) -> Plan {
    ticks = old.vehicles.map(it => it.is_selected)
    Plan {
      name: old.name,
      routes: [NamedRoute { name: "Route 1", route: old.route, ticks }],
      vehicles: old.vehicles.map(it => it.vehicle()),
      obstacles: old.obstacles,
      margin: old.margin,
    }
  }
}

// One of the routes, as if it were alone in the plan.
pub fn Plan.trip(self, route: Size) -> Trip {
  named = @routes[route]
  vehicles = ticked(@vehicles, named.ticks)
  Trip { route: named.route, vehicles, obstacles: @obstacles, margin: @margin }
}

fn ticked(vehicles: [Vehicle], ticks: [Bool]) -> List<Vehicle> {
  require ticks.size == vehicles.size
  claim identical(result, range_list(0, ticks.size).filter(i => ticks[i]).map(i => vehicles[i]))

  var found = List<Vehicle>()
  for index, vehicle in vehicles {
    if ticks[index] { found.push(vehicle) }
  }

  found
}

// A route is checked on the whole site, and with just the vehicles that are ticked for it.
pub proof fn leaves_nothing_out(plan: Plan, route: Size) {
  spec named = plan.routes[route]
  spec trip = plan.trip(route)

  require route < plan.routes.size

  claim identical(trip.route, named.route)
  claim identical(trip.obstacles, plan.obstacles) and identical(trip.margin, plan.margin)
  claim identical(
    trip.vehicles,
    range_list(0, plan.vehicles.size).filter(i => named.ticks[i]).map(i => plan.vehicles[i]),
  )
}

pub fn Plan.trips(self) -> List<Trip> { List.filled_by(@routes.size, route => @trip(route)) }

// Those that are ticked for any route.
pub fn Plan.ticked_vehicles(self) -> List<Vehicle> {
  ticked(@vehicles, List.filled_by(@vehicles.size, i => @routes.any(it => it.ticks[i])))
}

pub fn Plan.position_of(self, route_name: Str) -> Size? {
  @routes.find_where(it => it.name == route_name)
}

pub fn Plan.bounds(self) -> Bounds {
  Bounds.around(@trips().map(it => it.bounds()).flat_map(it => [it.low, it.high]))
}

// It's ticked for this route alone.
pub fn Plan.add_vehicle(edit self, take vehicle: Vehicle, route: Size) {
  claim identical(@vehicles, old @vehicles + [vehicle])
  claim @routes.size == old @routes.size and every index, named in old @routes {
    identical(@routes[index], NamedRoute { ..named, ticks: named.ticks + [index == route] })
  }

  @vehicles.push(vehicle)
  for index, edit named in @routes { named.ticks.push(index == route) }
}

pub fn Plan.remove_vehicle(edit self, index: Size) {
  require index < @vehicles.size
  claim identical(@vehicles, old @vehicles[..index] + old @vehicles[index + 1..])
  claim @routes.size == old @routes.size and every route, named in old @routes {
    spec ticks = named.ticks[..index] + named.ticks[index + 1..]
    @routes[route].ticks == ticks and identical(@routes[route].route, named.route)
  }

  _ = @vehicles.remove(index)
  for edit named in @routes { _ = named.ticks.remove(index) }
}
