// Vehicles to start from. Their dimensions are typical, and aren't those of any one make.
import ./names { unused_name }
import ./vehicle { Paint, Trailer, Unit, Vehicle }

const road_tractor = Unit { wheelbase: 3.8, front_overhang: 1.4, rear_overhang: 0.9, width: 2.5 }

pub const container_trailer = Trailer {
  unit: Unit { wheelbase: 8.6, front_overhang: 0.9, rear_overhang: 2.9, width: 2.5 },
  hitch_offset: 0.5,
  hitch_limit: 70.0,
}

pub const forty_foot = Vehicle {
  name: "40 ft container",
  tractor: road_tractor,
  steering_limit: 38.0,
  trailer: container_trailer,
}

pub const twenty_foot = Vehicle {
  name: "20 ft container",
  paint: :teal,
  tractor: road_tractor,
  steering_limit: 38.0,
  trailer: Trailer {
    unit: Unit { wheelbase: 5.4, front_overhang: 0.8, rear_overhang: 1.2, width: 2.5 },
    hitch_offset: 0.5,
    hitch_limit: 70.0,
  },
}

pub const rigid_truck = Vehicle {
  name: "Rigid truck",
  paint: :violet,
  tractor: Unit { wheelbase: 5.6, front_overhang: 1.4, rear_overhang: 2.8, width: 2.5 },
  steering_limit: 36.0,
}

pub const low_loader = Vehicle {
  name: "Low loader",
  paint: :ochre,
  tractor: Unit { ..road_tractor, wheelbase: 4.2 },
  steering_limit: 36.0,
  trailer: Trailer {
    unit: Unit { wheelbase: 11.5, front_overhang: 1.0, rear_overhang: 2.0, width: 3.0 },
    hitch_offset: 0.3,
    hitch_limit: 65.0,
  },
}

pub const all: List<Vehicle> = [forty_foot, twenty_foot, rigid_truck, low_loader]

// It gets a name of its own, and the color that's least used.
pub fn newcomer(vehicles: [Vehicle], model: Vehicle) -> Vehicle {
  name = unused_name(model.name, vehicles.map(it => it.name))
  paint = Paint.all.min_by(choice => vehicles.count(it => it.paint == choice)) else model.paint
  Vehicle { ..model, name, paint }
}

// Where a vehicle is now, if it's unchanged. Of two that are alike, it's the one that hasn't moved.
pub fn position_of(vehicles: [Vehicle], wanted: Vehicle, was_at: Size) -> Size? {
  claim if result is some(index) { vehicles.get(index) == wanted }
  claim (result is none) == not vehicles.has(wanted)

  if vehicles.get(was_at) == wanted { was_at } else { vehicles.find(wanted) }
}

expect position_of([rigid_truck, rigid_truck], rigid_truck, 1) == 1
