// Draws the site itself: its grid, its curbs and its booths.
import ../rules/geometry { point }
import ../rules/obstacle { Obstacle, Outline }
import ../state/camera
import ../state/editor
import ../state/work
import ./paths

// The side of one square, in meters.
live grid_spacing =
  [0.5, 1.0, 5.0, 10.0, 50.0, 100.0].first_where(it => it >= 28.0 * camera.pixel) else 500.0

pub view Grid() {
  (low, high, spacing) = (camera.visible.low, camera.visible.high, @grid_spacing)

  <pattern id="grid" width={spacing} height={spacing} patternUnits="userSpaceOnUse">
    <path class="grid-line" d="M{spacing} 0H0V{spacing}" stroke-width={2.0 * camera.pixel}/>
  </pattern>
  <rect x={low.x} y={low.y} width={high.x - low.x} height={high.y - low.y} fill="url(#grid)"/>
}

// It's part of the map's own drawing, so it stays true when a printer scales that to its paper.
pub view ScaleBar() {
  corner = point(camera.visible.low.x, camera.visible.high.y) + point(16.0, -18.0) * camera.pixel

  <g class="scale-bar" transform={paths.pinned(corner, camera.pixel)}>
    <rect width={@grid_spacing / camera.pixel} height="2"/>
    <text y="-5">"{@grid_spacing.to_fixed(if @grid_spacing < 1.0 { 1 } else { 0 })} m"</text>
  </g>
}

// Curbs and booths are separate layers, so that a booth shows on top of an island.
pub view Obstacles(are_booths: Bool) {
  for index, obstacle in work.plan.obstacles key index {
    if (obstacle.shape is :booth(_)) != are_booths { continue }
    <Shape
      obstacle={obstacle}
      outline={work.report.outlines[index]}
      is_selected={editor.selected_obstacle == index}
      is_hit={work.report.collisions.any(hit => hit.obstacle == index)}
    />
  }
}

view Shape(obstacle: Obstacle, outline: Outline, is_selected: Bool, is_hit: Bool) {
  live path = paths.line(outline.points)

  <g class="obstacle" class.selected={is_selected} class.hit={is_hit}>
    if obstacle.shape is :booth(_) {
      <path class="booth" d={@path}/>
    } else {
      <path class="curb" class.island={outline.is_solid} d={@path}/>
      <path class="curb-paint" d={@path}/>
    }
  </g>
}
