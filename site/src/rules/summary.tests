import ./examples { booth }
import ./fleet
import ./helpers { Coordinate, Stop, plan_with, wild_route }
import ./obstacle { Obstacle }

test "a route's tightest gap in the list is the one in its results" (
  stops: List<Stop>,
  places: List<(Coordinate, Coordinate, Bool)>,
  has_rigid: Bool,
  has_loader: Bool,
) {
  set_time_limit(120s)
  plan = plan_with(
    route: wild_route(stops[..min(stops.size, 1)]),
    vehicles: [fleet.rigid_truck, fleet.low_loader],
    ticks: [has_rigid, has_loader],
    obstacles: places[..min(places.size, 3)].map(((x, y, is_guide)) => {
      Obstacle { ..booth("", F64(x), F64(y), 1.0, 1.0), is_guide }
    }),
  )

  check = Check(plan.trip(0))
  expect Summary(check).tightest
    == if has_rigid or has_loader { some(check.tightest?.gap else 5000) } else { none }
}
