// A plan as it was saved when it could have only one route. Browsers and files still hold these.
import json { Json }
import ./obstacle { Obstacle }
import ./plan { Margin }
import ./route { Route }
import ./vehicle { Paint, SteeringLimit, Trailer, Unit, Vehicle }

pub data OlderPlan {
  name: Text,
  route: Route,
  vehicles: List<OlderVehicle>,
  obstacles: List<Obstacle>,
  margin: Margin = 0.3,
}

pub OlderPlan is Json

pub data OlderVehicle {
  name: Text,
  tractor: Unit,
  steering_limit: SteeringLimit,
  trailer: Trailer? = none,
  paint: Paint = :blue,
  is_selected: Bool = true,
}

pub fn OlderVehicle.vehicle(self) -> Vehicle {
  Vehicle {
    name: @name,
    tractor: @tractor,
    steering_limit: @steering_limit,
    trailer: @trailer,
    paint: @paint,
  }
}
