// One route and all that its results depend on.
import ./curve { Curve }
import ./geometry { Bounds }
import ./obstacle { Obstacle }
import ./plan { Margin }
import ./route { Route }
import ./vehicle { Vehicle }

// It has only the vehicles that are selected for the route.
pub data Trip { route: Route, vehicles: List<Vehicle>, obstacles: List<Obstacle>, margin: Margin }

pub fn Trip.margin_in_millimeters(self) -> Int { (@margin * 1000.0).round().to_int_clamped() }

// Takes in the route, the obstacles, and the vehicles as they stand at the start.
pub fn Trip.bounds(self) -> Bounds {
  curve = Curve(@route, step: 2.0)
  longest = @vehicles.map(it => it.length()).max() else 0.0
  var points = curve.stations.map(station => station.place)
  points.push(points[0] - curve.start_heading.ahead() * longest)
  for obstacle in @obstacles { points.append(obstacle.outline().points) }
  Bounds.around(points)
}
