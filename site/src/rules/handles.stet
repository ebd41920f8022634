// What can be picked up on the map, and which of those things a pointer is over.
import ./curve { Curve, headings_of }
import ./geometry { Direction, Point, distance }
import ./obstacle { Obstacle }
import ./trip { Trip }

// Something that can be selected. One of a curb's corners can be selected along with it.
pub type Part = waypoint(Size) | obstacle(index: Size, corner: Size?)

pub type Grip =
  | waypoint(Size)
  | heading(Size)
  | leg(Size)  // Pulling on the route adds a waypoint.
  | obstacle(Size)
  | corner(obstacle: Size, corner: Size)
  | side(obstacle: Size, after: Size)  // Pulling on a curb's side adds a corner.
  | turn(Size)

pub data Handle { grip: Grip, place: Point }

// The part that's selected once this has been dragged.
pub fn Grip.part(self) -> Part {
  match self {
    :waypoint(index) | :heading(index) => :waypoint(index)
    :leg(index) => :waypoint(index + 1)
    :obstacle(index) | :turn(index) => :obstacle(index, none)
    :corner(index, corner) => :obstacle(index, corner)
    :side(index, after) => :obstacle(index, after + 1)
  }
}

// A click adds no point, so it can't select the one that a drag would have added.
pub fn Grip.clicked_part(self) -> Part? {
  match self {
    :leg(_) => none
    :side(index, _) => :obstacle(index, none)
    else => @part()
  }
}

// How many pixels a handle that turns something stands off from it.
const arm_pixels = 46.0

// Every waypoint has a handle, and what's selected has more. `pixel` is the meters in one pixel.
pub fn handles_of(trip: Trip, selection: Part?, pixel: F64) -> List<Handle> {
  waypoints = trip.route.waypoints
  var handles =
    List.filled_by(waypoints.size, i => Handle { grip: :waypoint(i), place: waypoints[i].place })
  arm = arm_pixels * pixel
  if selection is some(:waypoint(index)) and waypoints.get(index) is some(waypoint) {
    place = waypoint.place + headings_of(trip.route)[index].ahead() * arm
    handles.push(Handle { grip: :heading(index), place })
  }

  if selection is some(:obstacle(index, _)) and trip.obstacles.get(index) is some(obstacle) {
    handles.append(obstacle_handles(obstacle, index, arm))
  }

  handles
}

fn obstacle_handles(obstacle: Obstacle, index: Size, arm: F64) -> List<Handle> {
  var handles = List<Handle>()
  match obstacle.shape {
    :booth(booth) => {
      for i, place in booth.corners() { handles.push(Handle { grip: :corner(index, i), place }) }
      reach = Direction.from_bearing(booth.bearing).ahead() * ((booth.length + arm) / 2.0)
      handles.push(Handle { grip: :turn(index), place: booth.center + reach })

      // Without this, a small booth would be all corners, and couldn't be moved.
      handles.push(Handle { grip: :obstacle(index), place: booth.center })
    }
    :curb(curb) => for i, place in curb.corners {
      handles.push(Handle { grip: :corner(index, i), place })
      if i + 1 == curb.corners.size and not curb.is_island { break }
      middle = place.mix(curb.corners[(i + 1) % curb.corners.size], 0.5)
      handles.push(Handle { grip: :side(index, i), place: middle })
    }
  }

  handles
}

// The handle that would add a point halfway to the next one, or from the last to the one before.
pub fn handle_beside(trip: Trip, part: Part) -> Handle? {
  match part {
    :waypoint(index) => {
      leg = min(index, trip.route.waypoints.size - 2)
      along = Curve(trip.route).stations.filter(it => it.leg == leg)
      Handle { grip: :leg(leg), place: along[along.size / 2].place }
    }
    :obstacle(index, corner) => {
      handles = obstacle_handles(trip.obstacles[index], index, 0.0)
      handles.last_where(it => it.grip is :side(_, after) and after <= (corner else 0))
    }
  }
}

// A handle comes first, then the route, and then the smallest obstacle that's there.
pub fn handle_at(trip: Trip, handles: [Handle], place: Point, reach: F64) -> Handle? {
  on_route = Curve(trip.route).stations.map(it => Handle { grip: :leg(it.leg), place: it.place })
  if nearest(handles, place, reach) is some(handle) { return handle }
  if nearest(on_route, place, reach) is some(handle) { return handle }

  outlines = trip.obstacles.map(it => it.outline())
  under = List.filled_by(outlines.size, i => i).filter(i => outlines[i].is_near(place, reach))
  smallest = try under.min_by(i => distance(outlines[i].bounds.low, outlines[i].bounds.high))
  Handle { grip: :obstacle(smallest), place }
}

fn nearest(handles: [Handle], place: Point, reach: F64) -> Handle? {
  handles.filter(it => distance(it.place, place) <= reach).min_by(it => distance(it.place, place))
}
