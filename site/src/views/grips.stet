// Draws the handles that can be dragged.
import ../rules/geometry { Point }
import ../rules/handles { Grip }
import ../state/camera
import ../state/editor
import ../state/work
import ./paths

pub view Grips() {
  for index, handle in editor.handles key index {
    if pivot_of(handle.grip) is some(pivot) {
      <path class="arm" d={paths.line([pivot, handle.place])}/>
    }
    <g
      class="grip"
      class.chosen={editor.selection == handle.grip.part()}
      transform={paths.pinned(handle.place, camera.pixel)}
    >
      match handle.grip {
        :waypoint(number) => <Waypoint index={number}/>
        :heading(_) | :turn(_) => <path class="turner" d="M0 -7L7 0L0 7L-7 0Z"/>
        :corner(_, _) => <rect class="corner" x="-4" y="-4" width="8" height="8"/>
        :side(_, _) => <circle class="side" r="4"/>
        :leg(_) | :obstacle(_) => {}
      }
    </g>
  }
}

view Waypoint(index: Size) {
  <circle class="waypoint" r="6.5"/>
  if index == 0 {
    <text y="-19">"Start"</text>
  } else if index == work.plan.route.waypoints.size - 1 {
    <text y="-19">"End"</text>
  }
}

fn pivot_of(grip: Grip) -> Point? {
  if grip is :heading(index) { return work.plan.route.waypoints[index].place }
  if grip is :turn(index) and work.plan.obstacles[index].shape is :booth(booth) {
    return booth.center
  }

  none
}
