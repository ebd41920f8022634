// The changes that can be made to a plan on the map. Each may fail with a Refusal. `route` is the
// position of the route that's open.
import ./geometry { Bearing, Direction, Place, Point, point }
import ./handles { Handle, Part }
import ./obstacle { Booth, CornerRadius, Obstacle, Side }
import ./plan { Margin, Plan }
import ./refusal { Refusal }
import ./route { Route, Waypoint }
import ./routes { changes_only }

// Places are kept to the centimeter, so that they read well in a field.
pub fn on_site(place: Point) -> Place {
  Place.of(point(place.x.round_to(2), place.y.round_to(2))) else fail Refusal.off_site
}

// These take a number that has been typed. A field that had the narrower type itself would refuse
// one without giving its range.
pub fn as_side(meters: F64) -> Side { Side.of(meters) else fail Refusal.bad_size }
pub fn as_bearing(degrees: F64) -> Bearing { Bearing.of(degrees) else fail Refusal.bad_bearing }

pub fn as_radius(meters: F64) -> CornerRadius {
  CornerRadius.of(meters) else fail Refusal.bad_radius
}

pub fn as_margin(meters: F64) -> Margin { Margin.of(meters) else fail Refusal.bad_margin }

pub fn drag(edit plan: Plan, route: Size, handle: Handle, offset: Point) {
  claim if handle.grip is :waypoint(_) | :heading(_) | :leg(_) {
    changes_only(route, plan, old plan)
  }

  place = on_site(handle.place + offset)
  match handle.grip {
    :waypoint(i) => plan.routes[route].route.change(points => points[i].place = place)
    :heading(i) =>
      plan.routes[route].route.change(points => points[i].bearing = aim(points[i].place, place))
    :leg(i) => plan.routes[route].route.change(points => points.insert(i + 1, Waypoint { place }))
    :obstacle(i) => shift(edit plan.obstacles[i], offset)
    :corner(i, corner) => match edit plan.obstacles[i].shape {
      :booth(booth) =>
        booth = booth_between(booth.corners()[(corner + 2) % 4], place, booth.bearing)
      :curb(curb) => curb.corners[corner] = place
    }
    :side(i, after) => if edit plan.obstacles[i].shape is :curb(curb) {
      curb.corners.insert(after + 1, place)
    }
    :turn(i) => if edit plan.obstacles[i].shape is :booth(booth) {
      booth.bearing = aim(booth.center, place) else booth.bearing
    }
  }
}

fn aim(from: Point, to: Point) -> Bearing? {
  Bearing.of((try Direction.along(to - from)).bearing().round().floor_mod(360.0))
}

fn shift(edit obstacle: Obstacle, offset: Point) {
  match edit obstacle.shape {
    :booth(booth) => booth.center = on_site(booth.center + offset)
    :curb(curb) => curb.corners = curb.corners.map(it => on_site(it + offset))
  }
}

// The booth that has these two as opposite corners.
pub fn booth_between(from: Point, to: Point, bearing: Bearing) -> Booth {
  heading = Direction.from_bearing(bearing)
  length = side_of((to - from).dot(heading.ahead()))
  width = side_of((to - from).dot(heading.right()))
  Booth { center: on_site(from.mix(to, 0.5)), length, width, bearing }
}

fn side_of(meters: F64) -> Side { as_side(meters.abs().round_to(2)) }

pub fn nudge(edit plan: Plan, route: Size, part: Part, offset: Point) {
  claim if part is :waypoint(_) { changes_only(route, plan, old plan) }

  match part {
    :waypoint(i) => nudge_waypoint(edit plan.routes[route].route, i, offset)
    :obstacle(i, corner) => if corner is some(at) and edit plan.obstacles[i].shape is :curb(curb) {
      curb.corners[at] = on_site(curb.corners[at] + offset)
    } else {
      shift(edit plan.obstacles[i], offset)
    }
  }
}

pub fn nudge_waypoint(edit route: Route, index: Size, offset: Point) {
  place = on_site(route.waypoints[index].place + offset)
  route.change(points => points[index].place = place)
}

// A curb that would be left with one corner goes altogether.
pub fn remove(edit plan: Plan, route: Size, part: Part) {
  claim if part is :waypoint(_) { changes_only(route, plan, old plan) }

  match part {
    :waypoint(i) => plan.routes[route].route.change(points => _ = points.remove(i))
    :obstacle(i, corner) => {
      if corner is some(at)
          and edit plan.obstacles[i].shape is :curb(curb)
          and curb.corners.size > 2 {
        _ = curb.corners.remove(at)
      } else {
        _ = plan.obstacles.remove(i)
      }
    }
  }
}
