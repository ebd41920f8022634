// Drives a vehicle along a curve, and records where it stands at each step.
import ./curve { Curve }
import ./geometry { Direction, Point, degrees_between, distance, is_within, point }
import ./towing { Link, never_slips, never_stretches, sideways_slip }
import ./vehicle { Trailer, Unit, Vehicle }

part proofs/drive

// A unit in its place on the ground.
pub data Body { link: Link, unit: Unit }

// The claims about gaps need this of a body.
pub spec fn Body.is_well_placed(self) -> Bool {
  is_within(@link.lead, 4000.0) and identical(@link.length, @unit.wheelbase)
}

// A body's own coordinates run forward and to the right from its axle.
pub fn Body.on_ground(self, own: Point) -> Point {
  @link.axle() + @link.heading.ahead() * own.x + @link.heading.right() * own.y
}

// In its own coordinates, clockwise from the front left. They include the overhangs.
pub fn corners_of(unit: Unit) -> [Point; 4] {
  (front, rear, side) =
    (unit.wheelbase + unit.front_overhang, -unit.rear_overhang, unit.width / 2.0)
  [point(front, -side), point(front, side), point(rear, side), point(rear, -side)]
}

pub fn Body.corners(self) -> List<Point> { corners_of(@unit).map(corner => @on_ground(corner)) }

// `steering` is the angle in degrees of a wheel at the middle of the front axle.
pub data Pose { tractor: Body, trailer: Body?, steering: F64 }

pub fn Pose.bodies(self) -> List<Body> {
  if @trailer is some(trailer) { [@tractor, trailer] } else { [@tractor] }
}

pub fn Pose.last_body(self) -> Body { @trailer else @tractor }

pub fn Pose.hitch_angle(self) -> F64 {
  trailer = @trailer else return 0.0
  degrees_between(trailer.link.heading.ahead(), @tractor.link.heading.ahead())
}

pub fn drive(vehicle: Vehicle, curve: Curve) -> List<Pose> {
  claim result.size == curve.stations.size
  claim every step, pose in result { stands_at(pose, vehicle, curve.stations[step].place) }
  claim every step in 1..result.size { is_towed_from(result[step], result[step - 1]) }
  claim if curve.is_near_site() { only_rolls(result, vehicle) and are_well_placed(result) } by {
    towing_rolls(result, vehicle, curve)
  }

  // A vehicle starts out straight, facing along the curve, and steers the way that it moves.
  claim stands_straight(result[0], curve.start_heading)
  claim every step in 1..result.size {
    is_steered_from(result[step], result[step - 1], curve.stations[step].tangent)
  }

  var poses: List<Pose> = [standing(vehicle, curve.stations[0].place, curve.start_heading)]
  for step in 1..curve.stations.size {
    station = curve.stations[step]
    poses.push(poses[step - 1].moved_to(station.place, station.tangent, vehicle))
  }

  poses
}

// Goes straight on from `start`, which is step 0, for the vehicle's own length.
pub fn drive_on(vehicle: Vehicle, start: Pose, heading: Direction) -> List<Pose> {
  spec is_its_own = stands_at(start, vehicle, start.tractor.link.lead)

  claim identical(result.first(), some(start))
  claim millimeters_on(vehicle, result.size - 1) == vehicle.length_in_millimeters()
  claim every step in 0..result.size - 1 { millimeters_on(vehicle, step) == 100 * step }
  claim vehicle.length_in_millimeters() <= 100 * (result.size - 1)
  claim if is_its_own {
    every step in 1..result.size {
      stands_at(result[step], vehicle, place_on(vehicle, start, heading, step))
        and is_towed_from(result[step], result[step - 1])
    }
  }

  // So the gaps that are measured on the way are true ones.
  claim if is_its_own and is_within(start.tractor.link.lead, 3000.0) {
    are_well_placed(result)
  } by {
    driving_on_stays_near_site(result, vehicle, start, heading)
  }

  var poses: List<Pose> = [start]
  for step in 1..=vehicle.length_in_millimeters().ceil_div(100) {
    place = place_on(vehicle, start, heading, step)
    poses.push(poses[step - 1].moved_to(place, heading.ahead(), vehicle))
  }

  poses
}

// The steps of driving on are 10 cm long, but the last goes no further than the vehicle's length.
pub fn millimeters_on(vehicle: Vehicle, step: Int) -> Int {
  min(100 * step, vehicle.length_in_millimeters())
}

fn place_on(vehicle: Vehicle, start: Pose, heading: Direction, step: Int) -> Point {
  start.tractor.link.lead + heading.ahead() * (F64(millimeters_on(vehicle, step)) / 1000.0)
}

// The front axle is at `place`, each unit has its own dimensions, and the trailer is on its hitch.
spec fn stands_at(pose: Pose, vehicle: Vehicle, place: Point) -> Bool {
  is_led_from(pose.tractor, vehicle.tractor, place) and match (pose.trailer, vehicle.trailer) {
    (some(body), some(trailer)) =>
      is_led_from(body, trailer.unit, ahead_of_axle(pose.tractor.link, trailer.hitch_offset))
    (none, none) => true
    else => false
  }
}

spec fn ahead_of_axle(link: Link, meters: F64) -> Point {
  link.axle() + link.heading.ahead() * meters
}

spec fn is_led_from(body: Body, unit: Unit, lead: Point) -> Bool {
  identical(body.unit, unit)
    and identical(body.link.length, unit.wheelbase)
    and identical(body.link.lead, lead)
}

// Each unit only ever moves by `Link.towed_to`, which is proved not to slip.
spec fn is_towed_from(after: Pose, before: Pose) -> Bool {
  identical(after.tractor.link, before.tractor.link.towed_to(after.tractor.link.lead))
    and if after.trailer is some(now) and before.trailer is some(earlier) {
      identical(now.link, earlier.link.towed_to(now.link.lead))
    } else {
      true
    }
}

// With rounding taken into account, no unit stretches or slips by a thousandth of a millimeter.
pub spec fn only_rolls(poses: [Pose], vehicle: Vehicle) -> Bool {
  opaque
  (every pose in poses { keeps_lengths(pose, vehicle) })
    and every step in 1..poses.size { rolls_from(poses[step], poses[step - 1]) }
}

pub spec fn are_well_placed(poses: [Pose]) -> Bool {
  every pose in poses {
    pose.tractor.is_well_placed() and pose.last_body().is_well_placed()
  }
}

spec fn keeps_lengths(pose: Pose, vehicle: Vehicle) -> Bool {
  spans(pose.tractor.link, vehicle.tractor.wheelbase)
    and if vehicle.trailer is some(trailer) {
      pose.trailer is some(body) and spans(body.link, trailer.unit.wheelbase)
    }
}

spec fn spans(link: Link, wheelbase: F64) -> Bool {
  (distance(link.axle(), link.lead) - wheelbase).abs() <= 1e-6
}

spec fn rolls_from(after: Pose, before: Pose) -> Bool {
  sideways_slip(before.tractor.link, after.tractor.link).abs() <= 1e-6
    and sideways_slip(before.last_body().link, after.last_body().link).abs() <= 1e-6
}

spec fn stands_straight(pose: Pose, heading: Direction) -> Bool {
  pose.steering == 0.0 and every body in pose.bodies() { identical(body.link.heading, heading) }
}

// The steering is the sharper of two turns to the right. One is from the truck's mean heading in a
// step to its front axle's move, and the other from its heading at the step's end to the curve's.
spec fn is_steered_from(after: Pose, before: Pose, tangent: Point) -> Bool {
  (from, to) = (before.tractor.link, after.tractor.link)
  facing = point(from.heading.x + to.heading.x, from.heading.y + to.heading.y)
  in_step = turn_to(point(to.lead.x - from.lead.x, to.lead.y - from.lead.y), facing)
  at_end = turn_to(tangent, point(to.heading.x, to.heading.y))
  identical(after.steering, if at_end.abs() > in_step.abs() { at_end } else { in_step })
}

spec fn turn_to(going: Point, facing: Point) -> F64 {
  forward = facing.x * going.x + facing.y * going.y
  rightward = facing.x * going.y - facing.y * going.x
  rightward.atan2(forward).to_degrees()
}

pub fn standing(vehicle: Vehicle, place: Point, heading: Direction) -> Pose {
  tractor = body_at(vehicle.tractor, place, heading)
  trailer = vehicle.trailer.map(it => body_at(it.unit, hitch(tractor, it), heading))
  Pose { tractor, trailer, steering: 0.0 }
}

fn body_at(unit: Unit, lead: Point, heading: Direction) -> Body {
  Body { link: Link { lead, heading, length: unit.wheelbase }, unit }
}

fn hitch(tractor: Body, trailer: Trailer) -> Point {
  tractor.link.axle() + tractor.link.heading.ahead() * trailer.hitch_offset
}

fn Body.towed_to(self, lead: Point) -> Body { Body { link: @link.towed_to(lead), unit: @unit } }

fn Pose.moved_to(self, place: Point, tangent: Point, vehicle: Vehicle) -> Pose {
  tractor = @tractor.towed_to(place)
  steering = steering_between(@tractor.link, tractor.link, tangent)
  if @trailer is some(body) and vehicle.trailer is some(trailer) {
    return Pose { tractor, trailer: body.towed_to(hitch(tractor, trailer)), steering }
  }

  Pose { tractor, trailer: none, steering }
}

// The steering often peaks just at a waypoint, where the mean over either step would miss it.
fn steering_between(before: Link, after: Link, tangent: Point) -> F64 {
  mean = degrees_between(before.heading.ahead() + after.heading.ahead(), after.lead - before.lead)
  at_end = degrees_between(after.heading.ahead(), tangent)
  if at_end.abs() > mean.abs() { at_end } else { mean }
}
