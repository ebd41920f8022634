import ./fleet
import ./geometry { distance, east }
import ./helpers { Stop, circle, wild_route }

test "a standing vehicle's corners include its overhangs" {
  pose = standing(fleet.forty_foot, point(0.0, 0.0), east)
  expect distance(pose.tractor.corners()[0], point(1.4, -1.25)) < 1e-9
  expect distance(pose.last_body().corners()[1], point(-2.4, 1.25)) < 1e-9
  expect distance(pose.last_body().corners()[2], point(-14.8, 1.25)) < 1e-9
  expect fleet.forty_foot.length().is_near(16.2, 1e-9)
  expect fleet.rigid_truck.length().is_near(9.8, 1e-9)
}

test "a steady turn matches the textbook, wherever the hitch is" {
  offset = each(0.5, 0.0, -2.0)
  var vehicle = copy fleet.forty_foot
  if edit vehicle.trailer is some(trailer) { trailer.hitch_offset = offset }
  poses = drive(vehicle, Curve(circle(15.0, laps: 3)))
  pose = poses[poses.size - 1]

  rear_radius = (15.0 * 15.0 - 3.8 * 3.8).sqrt()
  trailer_radius = (rear_radius * rear_radius + offset * offset - 8.6 * 8.6).sqrt()
  fold = (8.6 / trailer_radius).atan() - (offset / rear_radius).atan()
  expect pose.steering.is_near((3.8 / 15.0).asin().to_degrees(), 0.01)
  expect pose.last_body().link.axle().length().is_near(trailer_radius, 0.001)
  expect pose.hitch_angle().is_near(fold.to_degrees(), 0.01)
}

test "at its turning radius, a vehicle is at full lock" {
  poses = drive(fleet.rigid_truck, Curve(circle(fleet.rigid_truck.turning_radius(), laps: 3)))
  expect poses[poses.size - 1].steering.is_near(36.0, 0.01)
}

test "on any route, the trailer neither stretches nor slips" (stops: List<Stop>) {
  poses = drive(fleet.forty_foot, Curve(wild_route(stops)))
  for step in 1..poses.size {
    (before, after) = (poses[step - 1].last_body().link, poses[step].last_body().link)
    expect distance(poses[step].tractor.link.lead, after.lead).is_near(3.3, 1e-9)
    expect distance(after.lead, after.axle()).is_near(8.6, 1e-9)
    sideways = before.heading.right() + after.heading.right()
    expect (after.axle() - before.axle()).dot(sideways).abs() < 1e-9
  }
}
