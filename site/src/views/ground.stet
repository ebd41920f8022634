// Draws the site itself: its grid, its curbs and its booths.
import ../rules/geometry { Point, point }
import ../rules/obstacle { Obstacle, Outline }
import ../state/camera
import ../state/editor
import ../state/work
import ./paths

// The side of one square, in meters.
live grid_spacing =
  [0.5, 1.0, 5.0, 10.0, 50.0, 100.0].first_where(it => it >= 28.0 * camera.pixel) else 500.0

pub view Grid() {
  (low, high, spacing) = (camera.visible.low, camera.visible.high, @grid_spacing)

  <pattern id="grid" width={spacing} height={spacing} patternUnits="userSpaceOnUse">
    <path class="grid-line" d="M{spacing} 0H0V{spacing}" stroke-width={2.0 * camera.pixel}/>
  </pattern>
  <rect x={low.x} y={low.y} width={high.x - low.x} height={high.y - low.y} fill="url(#grid)"/>
}

pub view ScaleBar() {
  <div class="scale-bar" style.width="{@grid_spacing / camera.pixel}px">
    "{@grid_spacing.to_fixed(if @grid_spacing < 1.0 { 1 } else { 0 })} m"
  </div>
}

// Curbs and booths are separate layers, so that a booth shows on top of an island.
pub view Obstacles(are_booths: Bool) {
  for index, obstacle in work.plan.obstacles key index {
    if (obstacle.shape is :booth(_)) != are_booths { continue }
    <Shape
      obstacle={obstacle}
      outline={work.report.outlines[index]}
      is_selected={editor.selected_obstacle == index}
      is_hit={work.report.collisions.any(hit => hit.obstacle == index)}
    />
  }
}

view Shape(obstacle: Obstacle, outline: Outline, is_selected: Bool, is_hit: Bool) {
  live path = paths.line(outline.points)

  <g class="obstacle" class.selected={is_selected} class.hit={is_hit}>
    if obstacle.shape is :booth(_) {
      <path class="booth" d={@path}/>
    } else {
      <path class="curb" class.island={outline.is_solid} d={@path}/>
      <path class="curb-paint" d={@path}/>
    }
  </g>
}

pub view Names() {
  for index, obstacle in work.plan.obstacles key index {
    (place, is_beside) = name_place(obstacle, work.report.outlines[index], camera.pixel)
    <text class="name" class.beside={is_beside} transform={paths.pinned(place, camera.pixel)}>
      {obstacle.name}
    </text>
  }
}

// A name goes inside its obstacle if there's room, or else to the left of it, or under a line.
fn name_place(obstacle: Obstacle, outline: Outline, pixel: F64) -> (Point, Bool) {
  if not outline.is_solid {
    return (outline.points[0].mix(outline.points[1], 0.5) + point(0.0, 13.0 * pixel), false)
  }

  (low, high) = (outline.bounds.low, outline.bounds.high)
  middle = low.mix(high, 0.5)
  if high.x - low.x > F64(obstacle.name.char_count()) * 6.0 * pixel { return (middle, false) }
  (point(low.x - 10.0 * pixel, middle.y), true)
}
