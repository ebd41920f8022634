import random
import ./curve { longest_step }
import ./fleet
import ./geometry { distance, east }
import ./helpers { Stop, UnitDraw, VehicleDraw, circle, rig, wild_route }
import ./route { Route, Waypoint }

test "a standing vehicle's corners include its overhangs" {
  pose = standing(fleet.forty_foot, point(0.0, 0.0), east)
  expect distance(pose.tractor.corners()[0], point(1.4, -1.25)) < 1e-9
  expect distance(pose.last_body().corners()[1], point(-2.4, 1.25)) < 1e-9
  expect distance(pose.last_body().corners()[2], point(-14.8, 1.25)) < 1e-9
  expect fleet.forty_foot.length().is_near(16.2, 1e-9)
  expect fleet.rigid_truck.length().is_near(9.8, 1e-9)
}

test "a steady turn matches the textbook, wherever the hitch is" {
  offset = each(0.5, 0.0, -2.0)
  var vehicle = copy fleet.forty_foot
  if edit vehicle.trailer is some(trailer) { trailer.hitch_offset = offset }
  poses = drive(vehicle, Curve(circle(15.0, laps: 3)))
  pose = poses[poses.size - 1]

  rear_radius = (15.0 * 15.0 - 3.8 * 3.8).sqrt()
  trailer_radius = (rear_radius * rear_radius + offset * offset - 8.6 * 8.6).sqrt()
  fold = (8.6 / trailer_radius).atan() - (offset / rear_radius).atan()
  expect pose.steering.is_near((3.8 / 15.0).asin().to_degrees(), 0.01)
  expect pose.last_body().link.axle().length().is_near(trailer_radius, 0.001)
  expect pose.hitch_angle().is_near(fold.to_degrees(), 0.01)
}

test "at its turning radius, a vehicle is at full lock" {
  poses = drive(fleet.rigid_truck, Curve(circle(fleet.rigid_truck.turning_radius(), laps: 3)))
  expect poses[poses.size - 1].steering.is_near(36.0, 0.01)
}

test "on any route, the trailer neither stretches nor slips" (stops: List<Stop>) {
  poses = drive(fleet.forty_foot, Curve(wild_route(stops)))
  for step in 1..poses.size {
    (before, after) = (poses[step - 1].last_body().link, poses[step].last_body().link)
    expect distance(poses[step].tractor.link.lead, after.lead).is_near(3.3, 1e-9)
    expect distance(after.lead, after.axle()).is_near(8.6, 1e-9)
    sideways = before.heading.right() + after.heading.right()
    expect (after.axle() - before.axle()).dot(sideways).abs() < 1e-9
  }
}

test "a steady turn matches the textbook at the ends of the form's ranges" {
  (wheelbase, offset, towed) = (each(1.0, 20.0), each(-5.0, 2.0), each(1.0, 20.0))
  poses = drive(rig(wheelbase, offset, towed), Curve(circle(39.0, laps: 2)))
  pose = poses[poses.size - 1]

  rear_radius = (39.0 * 39.0 - wheelbase * wheelbase).sqrt()
  trailer_radius = (rear_radius * rear_radius + offset * offset - towed * towed).sqrt()
  fold = (towed / trailer_radius).atan() - (offset / rear_radius).atan()
  expect pose.steering.is_near((wheelbase / 39.0).asin().to_degrees(), 0.01)
  expect pose.last_body().link.axle().length().is_near(trailer_radius, 0.001)
  expect pose.hitch_angle().is_near(fold.to_degrees(), 0.01)
}

fn expect_rolls(vehicle: Vehicle, stops: [Stop]) {
  poses = drive(vehicle, Curve(wild_route(stops)))
  for step in 1..poses.size {
    (earlier, now) = (poses[step - 1], poses[step])
    expect_step_rolls(earlier.tractor.link, now.tractor.link, vehicle.tractor.wheelbase)
    trailer = vehicle.trailer else continue
    link = now.last_body().link
    to_hitch = (vehicle.tractor.wheelbase - trailer.hitch_offset).abs()
    expect distance(now.tractor.link.lead, link.lead).is_near(to_hitch, 1e-9)
    expect_step_rolls(earlier.last_body().link, link, trailer.unit.wheelbase)
  }
}

fn expect_step_rolls(before: Link, after: Link, wheelbase: F64) {
  expect distance(after.lead, after.axle()).is_near(wheelbase, 1e-9)
  sideways = before.heading.right() + after.heading.right()
  expect (after.axle() - before.axle()).dot(sideways).abs() < 1e-9

  // A unit that flipped end for end would have no mean heading to slip across.
  expect distance(before.axle(), after.axle()) <= distance(before.lead, after.lead) + 1e-9

  // A hitch that's five wheelbases behind the axle swings five times as far as the front moves.
  expect distance(before.lead, after.lead) <= 0.51
}

test "no vehicle stretches or slips, on any route" (draw: VehicleDraw, stops: List<Stop>) {
  expect_rolls(draw.vehicle(), stops)
}

test "the shortest truck doesn't slip with its hitch furthest behind it" (stops: List<Stop>) {
  for towed in [1.0, 20.0] { expect_rolls(rig(1.0, -5.0, towed), stops) }
}

// The textbook's equation, in angles: a unit turns by its lead's sideways move over its wheelbase.
fn turned(angle: F64, move: Point, wheelbase: F64) -> F64 {
  halfway = angle + (move.y * angle.cos() - move.x * angle.sin()) / (2.0 * wheelbase)
  angle + (move.y * halfway.cos() - move.x * halfway.sin()) / wheelbase
}

// Where the last axle is at each step, by that equation, with each step cut into ten.
fn modeled_axles(vehicle: Vehicle, curve: Curve) -> List<Point> {
  to_hitch = vehicle.tractor.wheelbase - (vehicle.trailer?.hitch_offset else 0.0)
  towed = vehicle.trailer?.unit.wheelbase else 0.0
  var truck = curve.start_heading.y.atan2(curve.start_heading.x), trailer = truck
  var front = curve.stations[0].place, pin = front - toward(truck) * to_hitch
  var axles = List<Point>()
  for station in curve.stations {
    move = (station.place - front) / 10.0
    for _ in 0..10 {
      (front, truck) = (front + move, turned(truck, move, vehicle.tractor.wheelbase))
      next_pin = front - toward(truck) * to_hitch
      if towed > 0.0 { trailer = turned(trailer, next_pin - pin, towed) }
      pin = next_pin
    }

    axles.push(pin - toward(trailer) * towed)
  }

  axles
}

fn toward(angle: F64) -> Point { point(angle.cos(), angle.sin()) }

// Past a limit the route has failed, and a trailer that's being pushed could fold either way.
fn drift_within_limits(vehicle: Vehicle, stops: [Stop], step_length: F64 = longest_step) -> F64 {
  curve = Curve(wild_route(stops), step: step_length)
  axles = modeled_axles(vehicle, curve)
  var drift = 0.0
  for step, pose in drive(vehicle, curve) {
    if pose.steering.abs() > vehicle.steering_limit { break }
    if pose.hitch_angle().abs() > (vehicle.trailer?.hitch_limit else 0.0) { break }
    drift = max(drift, distance(pose.last_body().link.axle(), axles[step]))
  }

  drift
}

test "the fleet's last axles follow a slow model to half a millimeter" (stops: List<Stop>) {
  for vehicle in fleet.all { expect drift_within_limits(vehicle, stops) < 0.0005 }
}

// The drift comes from the step's length, and goes by its square. The most that has been seen is
// 15 mm, for the second of these, whose hitch can swing half a meter in a step.
test "any vehicle follows it to 25 mm, or to 1 mm in steps of 2 cm" (
  draw: VehicleDraw,
  stops: List<Stop>,
) {
  for vehicle in [draw.vehicle(), rig(1.0, -5.0, 1.0)] {
    expect drift_within_limits(vehicle, stops) < 0.025
    expect drift_within_limits(vehicle, stops, step_length: 0.02) < 0.001
  }
}

test "in a bend that's a meter long, half the step gives a quarter of the drift" {
  (stubby, bend) = (rig(1.0, -5.0, 1.0), [Stop { x: -20, y: 0, bearing: 5 }])
  drift = drift_within_limits(stubby, bend)
  expect drift < 0.0053
  expect drift_within_limits(stubby, bend, step_length: 0.05).is_near(drift / 4.0, 0.0002)
}

// The most steering that the textbook's equation needs anywhere, in steps of 2 mm.
fn modeled_steering(route: Route, wheelbase: F64) -> F64 {
  curve = Curve(route, step: 0.002)
  var truck = curve.start_heading.y.atan2(curve.start_heading.x), most = 0.0
  for i in 1..curve.stations.size {
    move = curve.stations[i].place - curve.stations[i - 1].place
    next = turned(truck, move, wheelbase)
    facing = toward((truck + next) / 2.0)
    (truck, most) = (next, max(most, facing.cross(move).atan2(facing.dot(move)).abs()))
  }

  most.to_degrees()
}

// No vehicle's limit is over 80°, so anything more just has to be seen to be more.
test "the most steering that's found is the most that's needed, however short the bends" (
  size: UnitDraw,
  seed: u64,
) {
  var rng = random.new(seed)
  spacing = 1.0 + 9.0 * rng.float().powi(3)
  route = Route(List.filled_by(4, i => Waypoint {
    place: point(F64(i), 0.6 * rng.float()) * spacing,
    bearing: if rng.chance(0.5) { 50.0 + 80.0 * rng.float() } else { none },
  }))

  vehicle = Vehicle { ..fleet.rigid_truck, tractor: size.unit() }
  found = drive(vehicle, Curve(route)).map(pose => pose.steering.abs()).max() else 0.0
  needed = modeled_steering(route, vehicle.tractor.wheelbase)
  expect min(found, 81.0).is_near(min(needed, 81.0), 0.2)
}
