// Draws the ground that one vehicle sweeps, and the tracks of its rearmost wheels.
import ../rules/geometry { Point, point }
import ../rules/run { Run }
import ../rules/swept { thinned }
import ./paths

pub view Sweep(run: Run, polygons: [List<Point>]) {
  live ground = polygons.map(it => paths.polygon(it)).join("")

  // The fill hides every part of the stroke but the outline of the whole.
  <g class="sweep paint-{run.vehicle.paint.name}">
    <path class="swept-edge" d={@ground}/>
    <path class="swept-ground" d={@ground}/>
    <path class="track left" d={wheel_track(run, -1.0)}/>
    <path class="track right" d={wheel_track(run, 1.0)}/>
  </g>
}

// How far the middle of a tire is from the side of its body.
pub const tire_inset = 0.2

fn wheel_track(run: Run, side: F64) -> Text {
  bodies = thinned(run.poses, 0.4).map(pose => pose.last_body())
  paths.line(bodies.map(it => it.on_ground(point(0.0, side * (it.unit.width / 2.0 - tire_inset)))))
}
