// Draws the handles that can be dragged.
import ../rules/check { Check }
import ../rules/geometry { Bounds, Direction, Point, point }
import ../rules/handles { Grip }
import ../rules/obstacle { Outline }
import ../rules/run { gap_at }
import ../state/camera
import ../state/editor
import ../state/open_route
import ../state/work
import ./lettering { beside, size_of }
import ./paths

pub view Grips() {
  for index, handle in editor.handles key index {
    if pivot_of(handle.grip) is some(pivot) {
      <path class="arm" d={paths.line([pivot, handle.place])}/>
    }
    <g
      class="grip"
      class.chosen={editor.selection == handle.grip.part()}
      transform={paths.pinned(handle.place, camera.pixel)}
    >
      match handle.grip {
        :waypoint(number) => <Waypoint
          check={open_route.check}
          index={number}
          pixel={camera.pixel}
        />
        :heading(_) | :turn(_) => <path class="turner" d="M0 -7L7 0L0 7L-7 0Z"/>
        :corner(_, _) => <rect class="corner" x="-4" y="-4" width="8" height="8"/>
        :side(_, _) => <circle class="side" r="4"/>
        :leg(_) | :obstacle(_) => {}
      }
    </g>
  }
}

// A printed map has only these two points, which show the way that its route runs.
pub view Ends(check: Check, pixel: F64) {
  waypoints = check.trip.route.waypoints

  for index in [0, waypoints.size - 1] {
    <g class="grip" transform={paths.pinned(waypoints[index].place, pixel)}>
      <Waypoint check={check} index={index} pixel={pixel}/>
    </g>
  }
}

view Waypoint(check: Check, index: Size, pixel: F64) {
  <circle class="waypoint" r="6.5"/>
  if index == 0 {
    <EndName
      text="Start"
      check={check}
      index={index}
      heading={check.report.curve.start_heading}
      pixel={pixel}
    />
  } else if index == check.trip.route.waypoints.size - 1 {
    <EndName
      text="End"
      check={check}
      index={index}
      heading={check.report.curve.end_heading}
      pixel={pixel}
    />
  }
}

view EndName(text: Str, check: Check, index: Size, heading: Direction, pixel: F64) {
  place = check.trip.route.waypoints[index].place
  offset = (room_for(text, place, heading, check, pixel).middle() - place) / pixel

  <text x={offset.x} y={offset.y}>{text}</text>
}

// The nearest spot that's clear, on the route's upper side, ahead or on its lower side. One that's
// on a booth comes last, since it would read as the booth's name.
fn room_for(text: Str, place: Point, heading: Direction, check: Check, pixel: F64) -> Bounds {
  side = if heading.right().y > 0.0 { -heading.right() } else { heading.right() }
  widest = check.report.runs.map(it => it.vehicle.tractor.width).max() else 0.0
  gap = max(widest / 2.0 + 5.0 * pixel, 12.0 * pixel)

  // These words are bold, and need some air.
  size = size_of(text, pixel) + point(10.0, 2.0) * pixel
  spots = [1.0, 1.5, 2.0, 3.0, 5.0].flat_map(times => {
    [side, heading.ahead(), -side].map(away => beside(place, away, times * gap, size))
  })

  spots.sorted_by(it => is_on_booth(it, check)).first_where(it => is_clear(it, check)) else spots[0]
}

fn is_on_booth(box: Bounds, check: Check) -> Bool {
  for index, obstacle in check.trip.obstacles {
    if obstacle.shape is :booth(_) and check.report.outlines[index].bounds.overlaps(box) {
      return true
    }
  }

  false
}

// Neither the line nor any vehicle passes over it.
fn is_clear(box: Bounds, check: Check) -> Bool {
  Bounds { low, high } = box
  outline = Outline([low, point(high.x, low.y), high, point(low.x, high.y)], true)
  not check.report.curve.stations.any(it => box.has(it.place))
    and check.report.runs.all(run => run.poses.all(pose => gap_at(pose, outline) > 0))
}

fn pivot_of(grip: Grip) -> Point? {
  if grip is :heading(index) { return open_route.trip.route.waypoints[index].place }
  if grip is :turn(index) and work.plan.obstacles[index].shape is :booth(booth) {
    return booth.center
  }

  none
}
