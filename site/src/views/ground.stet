// Draws the site itself: its grid, its curbs and its booths.
import ../rules/check { Check }
import ../rules/geometry { point }
import ../rules/obstacle { Obstacle, Outline }
import ../state/camera { Frame }
import ./paths

// The side of one square, in meters.
fn grid_spacing(pixel: F64) -> F64 {
  [0.5, 1.0, 5.0, 10.0, 50.0, 100.0].first_where(it => it >= 28.0 * pixel) else 500.0
}

// Each map on the page needs a number of its own, which names its pattern.
pub view Grid(frame: Frame, number: Int = 0) {
  (low, high, spacing) = (frame.visible.low, frame.visible.high, grid_spacing(frame.pixel))

  <pattern id="grid-{number}" width={spacing} height={spacing} patternUnits="userSpaceOnUse">
    <path class="grid-line" d="M{spacing} 0H0V{spacing}" stroke-width={2.0 * frame.pixel}/>
  </pattern>
  <rect
    x={low.x}
    y={low.y}
    width={high.x - low.x}
    height={high.y - low.y}
    fill="url(#grid-{number})"
  />
}

// It's part of the map's own drawing, so it stays true when a printer scales that to its paper.
pub view ScaleBar(frame: Frame) {
  spacing = grid_spacing(frame.pixel)
  corner = point(frame.visible.low.x, frame.visible.high.y) + point(16.0, -18.0) * frame.pixel

  <g class="scale-bar" transform={paths.pinned(corner, frame.pixel)}>
    <rect width={spacing / frame.pixel} height="2"/>
    <text y="-5">"{spacing.to_fixed(if spacing < 1.0 { 1 } else { 0 })} m"</text>
  </g>
}

// Curbs and booths are separate layers, so that a booth shows on top of an island.
pub view Obstacles(check: Check, are_booths: Bool, selected: Size? = none) {
  for index, obstacle in check.trip.obstacles key index {
    if (obstacle.shape is :booth(_)) != are_booths { continue }
    <Shape
      obstacle={obstacle}
      outline={check.report.outlines[index]}
      is_selected={selected == index}
      is_hit={check.report.collisions.any(hit => hit.obstacle == index)}
    />
  }
}

view Shape(obstacle: Obstacle, outline: Outline, is_selected: Bool, is_hit: Bool) {
  live path = paths.line(outline.points)

  <g class="obstacle" class.selected={is_selected} class.hit={is_hit}>
    if obstacle.is_guide { <path class="guide-marks" d={@path}/> }
    if obstacle.shape is :booth(_) {
      <path class="booth" d={@path}/>
    } else {
      <path class="curb" class.island={outline.is_solid} d={@path}/>
      <path class="curb-paint" d={@path}/>
    }
  </g>
}
