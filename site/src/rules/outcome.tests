import random
import ./drive { Body, Pose }
import ./examples { curb, empty_site }
import ./geometry { Direction, Point, point }
import ./helpers { VehicleDraw, route_through }
import ./vehicle { Vehicle }

// A slow model of driving straight on, which gives a pose every 10 cm and at the vehicle's length.
// It has each axle chase its lead a millimeter at a time, and shares no towing with the code.
fn chased(vehicle: Vehicle, start: Pose, heading: Direction) -> List<Pose> {
  var pose = start, poses = List<Pose>()
  length = (vehicle.length() * 1000.0).round().to_int_clamped()
  for millimeters in 1..=length {
    chase(edit pose.tractor, pose.tractor.link.lead + heading.ahead() / 1000.0)
    if vehicle.trailer is some(trailer) and edit pose.trailer is some(body) {
      chase(edit body, pose.tractor.on_ground(point(trailer.hitch_offset, 0.0)))
    }

    if millimeters % 100 == 0 or millimeters == length { poses.push(pose) }
  }

  poses
}

fn chase(edit body: Body, lead: Point) {
  body.link.heading = Direction.along(lead - body.link.axle()) else panic("an axle isn't its lead")
  body.link.lead = lead
}

// How far a post is inside a vehicle, which is negative if it's outside.
fn depth_in(pose: Pose, post: Point) -> F64 {
  depths = pose.bodies().map(body => {
    (unit, from_lead) = (body.unit, post - body.link.lead)
    (ahead, aside) =
      (from_lead.dot(body.link.heading.ahead()), from_lead.dot(body.link.heading.right()))
    to_ends = min(unit.front_overhang - ahead, ahead + unit.wheelbase + unit.rear_overhang)
    min(to_ends, unit.width / 2.0 - aside.abs())
  })

  depths.max() else panic("a vehicle has a body")
}

// The model and the code may differ by this many meters.
const doubt = 0.005

test "a pass with room is green just when a slow model drives on past a post untouched" (
  drawn: VehicleDraw,
  seed: Int,
) {
  set_time_limit(120s)
  var rng = random.new(seed), vehicle = drawn.vehicle()
  vehicle.steering_limit = 80.0
  if edit vehicle.trailer is some(trailer) { trailer.hitch_limit = 120.0 }

  // The route ends in a bend, so the vehicle has yet to straighten.
  (end, bearing) = (point(30.0, 24.0 * rng.float() - 12.0), 50.0 + 80.0 * rng.float())
  var route = route_through([(0.0, 0.0), (end.x, end.y)])
  route.change(points => points[1].bearing = bearing)
  site = Plan { ..empty_site, route, vehicles: [vehicle], margin: 0.0 }
  heading = Direction.from_bearing(bearing)
  start = Report(site).runs[0].poses.last() else panic("a run has a step")
  model = chased(vehicle, start, heading)

  for _ in 0..12 {
    ahead = (1.6 * rng.float() - 0.4) * vehicle.length()
    post = end + heading.ahead() * ahead + heading.right() * (12.0 * rng.float() - 6.0)
    plan = Plan { ..site, obstacles: [curb("Post", [(post.x, post.y), (post.x, post.y)])] }
    report = Report(plan)
    if not report.passes() or (report.tightest()?.gap else 0) < 50 { continue }

    if outcome_of(plan, report) is :passed {
      expect model.all(pose => depth_in(pose, post) < doubt)
    } else {
      expect model.any(pose => depth_in(pose, post) > -doubt)
    }
  }
}
