import random
import ./drive { Body, Pose }
import ./examples { curb, empty_site }
import ./fleet
import ./geometry { Direction, Point, point }
import ./helpers { VehicleDraw, route_through }
import ./vehicle { Unit, Vehicle }

// A slow model of driving straight on, which gives a pose every 10 cm and at the vehicle's length.
// It has each axle chase its lead a millimeter at a time, and shares no towing with the code.
fn chased(vehicle: Vehicle, start: Pose, heading: Direction) -> List<Pose> {
  var pose = start, poses = List<Pose>()
  length = (vehicle.length() * 1000.0).round().to_int_clamped()
  for millimeters in 1..=length {
    chase(edit pose.tractor, pose.tractor.link.lead + heading.ahead() / 1000.0)
    if vehicle.trailer is some(trailer) and edit pose.trailer is some(body) {
      chase(edit body, pose.tractor.on_ground(point(trailer.hitch_offset, 0.0)))
    }

    if millimeters % 100 == 0 or millimeters == length { poses.push(pose) }
  }

  poses
}

fn chase(edit body: Body, lead: Point) {
  body.link.heading = Direction.along(lead - body.link.axle()) else panic("an axle isn't its lead")
  body.link.lead = lead
}

// How far a post is inside a vehicle, which is negative if it's outside.
fn depth_in(pose: Pose, post: Point) -> F64 {
  depths = pose.bodies().map(body => {
    (unit, from_lead) = (body.unit, post - body.link.lead)
    (ahead, aside) =
      (from_lead.dot(body.link.heading.ahead()), from_lead.dot(body.link.heading.right()))
    to_ends = min(unit.front_overhang - ahead, ahead + unit.wheelbase + unit.rear_overhang)
    min(to_ends, unit.width / 2.0 - aside.abs())
  })

  depths.max() else panic("a vehicle has a body")
}

// The model and the code may differ by this many meters.
const doubt = 0.005

test "a pass with room is green just when a slow model drives on past a post untouched" (
  drawn: VehicleDraw,
  seed: Int,
) {
  set_time_limit(120s)
  var rng = random.new(seed), vehicle = drawn.vehicle()
  vehicle.steering_limit = 80.0
  if edit vehicle.trailer is some(trailer) { trailer.hitch_limit = 120.0 }

  // The route ends in a bend, so the vehicle has yet to straighten.
  (end, bearing) = (point(30.0, 24.0 * rng.float() - 12.0), 50.0 + 80.0 * rng.float())
  var route = route_through([(0.0, 0.0), (end.x, end.y)])
  route.change(points => points[1].bearing = bearing)
  site = Trip { ..empty_site.trip(0), route, vehicles: [vehicle], margin: 0.0 }
  heading = Direction.from_bearing(bearing)
  start = Report(site).runs[0].poses.last() else panic("a run has a step")
  model = chased(vehicle, start, heading)

  for _ in 0..12 {
    ahead = (1.6 * rng.float() - 0.4) * vehicle.length()
    post = end + heading.ahead() * ahead + heading.right() * (12.0 * rng.float() - 6.0)
    trip = Trip { ..site, obstacles: [curb("Post", [(post.x, post.y), (post.x, post.y)])] }
    report = Report(trip)
    if not report.passes() or (report.tightest()?.gap else 0) < 50 { continue }

    if outcome_of(trip, report) is :stops_short(touch, _) {
      step = touch.millimeters.ceil_div(100) - 1
      expect depth_in(model[step], post) > -doubt
      expect model[..step].all(pose => depth_in(pose, post) < doubt)
    } else {
      expect outcome_of(trip, report) is :passed
      expect model.all(pose => depth_in(pose, post) < doubt)
    }
  }
}

fn touch_of(vehicles: List<Vehicle>, walls: [F64]) -> (Size, Size, Int)? {
  obstacles = walls.map(east => curb("Wall", [(east, -9.0), (east, 9.0)]))
  trip = Trip { ..empty_site.trip(0), vehicles, obstacles }
  :stops_short(touch, _) = outcome_of(trip, Report(trip)) else return none
  (touch.run, touch.obstacle, touch.millimeters)
}

// Every nose is at 51.4 when the route ends.
test "driving on ends just at a vehicle's length, even if that's between two steps" {
  rigid = fleet.rigid_truck
  longer = Vehicle { ..rigid, tractor: Unit { ..rigid.tractor, rear_overhang: 2.83 } }
  expect touch_of([rigid], [61.2]) == (0, 0, 9800) and touch_of([rigid], [61.201]) is none
  expect touch_of([longer], [61.23]) == (0, 0, 9830) and touch_of([longer], [61.231]) is none
  expect touch_of([fleet.forty_foot, longer], [61.22]) == (1, 0, 9830)
}

test "the first touch is the nearest, and then goes by vehicle and by obstacle" {
  expect touch_of([fleet.rigid_truck, fleet.forty_foot], [66.0, 62.0]) == (1, 1, 10_600)
  expect touch_of([fleet.forty_foot, fleet.rigid_truck], [61.2, 61.15]) == (0, 0, 9800)
}
