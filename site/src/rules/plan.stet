// All that a planner enters. It's what the page saves, and what Undo takes back.
import json { Json }
import ./curve { Curve }
import ./geometry { Bounds }
import ./obstacle { Obstacle }
import ./route { Route }
import ./vehicle { Vehicle }

// The clearance that the planner would like. A route with less still passes, but is called tight.
pub type Margin = F64 where 0.0 <= it <= 3.0, "must be from 0 to 3 m"

pub data Plan {
  name: Text,
  route: Route,
  vehicles: List<Vehicle>,
  obstacles: List<Obstacle>,
  margin: Margin = 0.3,
}

pub Plan is Json

pub fn Plan.margin_in_millimeters(self) -> Int { (@margin * 1000.0).round().to_int_clamped() }

// Takes in the route, the obstacles, and the vehicles as they stand at the start.
pub fn Plan.bounds(self) -> Bounds {
  curve = Curve(@route, step: 2.0)
  longest = @vehicles.filter(it => it.is_selected).map(it => it.length()).max() else 0.0
  var points = curve.stations.map(station => station.place)
  points.push(points[0] - curve.start_heading.ahead() * longest)
  for obstacle in @obstacles { points.append(obstacle.outline().points) }
  Bounds.around(points)
}
