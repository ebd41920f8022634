// A vehicle's dimensions, in meters and degrees.
import ./towing { Wheelbase }

pub type Overhang = F64 where 0.0 <= it <= 8.0, "must be from 0 to 8 m"
pub type Width = F64 where 1.0 <= it <= 8.0, "must be from 1 to 8 m"
pub type HitchOffset = F64 where -5.0 <= it <= 2.0, "must be from -5 to 2 m"
pub type SteeringLimit = F64 where 5.0 <= it <= 80.0, "must be from 5° to 80°"
pub type HitchLimit = F64 where 5.0 <= it <= 120.0, "must be from 5° to 120°"

// One rigid part of a vehicle. A trailer's wheelbase and front overhang start from its hitch.
pub data Unit {
  wheelbase: Wheelbase,
  front_overhang: Overhang,
  rear_overhang: Overhang,
  width: Width,
}

// The hitch is `hitch_offset` ahead of the tractor's rear axle, or behind it if that's negative.
pub data Trailer { unit: Unit, hitch_offset: HitchOffset, hitch_limit: HitchLimit }

// The color that a vehicle is drawn in. Red is kept for collisions.
pub type Paint = blue | teal | violet | ochre | pink | olive

pub data Vehicle {
  name: Text,
  tractor: Unit,
  steering_limit: SteeringLimit,
  trailer: Trailer? = none,
  paint: Paint = :blue,
}

// From the frontmost point to the rearmost, when it stands straight.
pub fn Vehicle.length(self) -> F64 {
  (ahead, behind) = (@tractor.front_overhang, @tractor.wheelbase + @tractor.rear_overhang)
  trailer = @trailer else return ahead + behind
  to_hitch = @tractor.wheelbase - trailer.hitch_offset
  max(ahead, trailer.unit.front_overhang - to_hitch)
    + max(behind, to_hitch + trailer.unit.wheelbase + trailer.unit.rear_overhang)
}

pub fn Vehicle.length_in_millimeters(self) -> Int {
  claim 1000 <= result <= 100_000

  (@length() * 1000.0).round().to_int_clamped()
}

// The radius of the circle that the middle of the front axle follows at full lock.
pub fn Vehicle.turning_radius(self) -> F64 {
  @tractor.wheelbase / @steering_limit.to_radians().sin()
}
