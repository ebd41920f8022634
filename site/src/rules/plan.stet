// All that a planner enters. It's what the page saves, and what Undo takes back.
import json { Json }
import ./obstacle { Obstacle }
import ./route { Route }
import ./trip { Trip }
import ./vehicle { Vehicle }

// The clearance that the planner would like. A route with less still passes, but is called tight.
pub type Margin = F64 where 0.0 <= it <= 3.0, "must be from 0 to 3 m"

pub data Plan {
  name: Text,
  route: Route,
  vehicles: List<Vehicle>,
  obstacles: List<Obstacle>,
  margin: Margin = 0.3,
}

pub Plan is Json

pub fn Plan.trip(self) -> Trip {
  vehicles = @vehicles.filter(it => it.is_selected)
  Trip { route: @route, vehicles, obstacles: @obstacles, margin: @margin }
}
