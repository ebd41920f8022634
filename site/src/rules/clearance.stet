// How far a body is from an obstacle.
import ./drive { Body }
import ./geometry {
  Bounds, Point, distance, distance_to_segment, nearest_on_segment, point, is_within,
}
import ./obstacle { Outline }

part proofs/footprint

// Clearances are whole millimeters, so that no verdict hangs on a comparison of floats. A gap of 0
// is a collision, and one of `wide_gap` stands for that much or more.
pub const wide_gap = 5000
pub type Gap = Int where 0 <= it <= wide_gap

const wide_meters = F64(wide_gap) / 1000.0

// This runs for every step of every vehicle, so it skips whatever is plainly too far to matter.
pub fn gap_between(body: Body, outline: Outline) -> Gap {
  box = Footprint(body)
  if box.is_beyond(wide_meters, outline.bounds) { return wide_gap }
  if outline.encloses(box.center) { return 0 }

  var least = wide_meters
  for section in outline.sections {
    if box.is_beyond(least, section.bounds) { continue }
    var start = box.own(outline.points[section.first])
    for i in section.first + 1..=section.last {
      end = box.own(outline.points[i])
      if box.separation(start, end) < least { least = min(least, box.distance_to(start, end)) }
      start = end
    }
  }

  (least * 1000.0).round().to_int(0, wide_gap) else panic("a gap has to be a number")
}

// A body's rectangle. In its own coordinates, it runs from `-half` to `half`.
type Footprint { center: Point, ahead: Point, half: Point }

fn Footprint.new(body: Body) -> Footprint {
  (unit, ahead) = (body.unit, body.link.heading.ahead())
  half = point(unit.front_overhang + unit.wheelbase + unit.rear_overhang, unit.width) / 2.0
  Footprint { center: body.link.lead + ahead * (unit.front_overhang - half.x), ahead, half }
}

fn Footprint.own(self, place: Point) -> Point {
  (x, y) = (place.x - @center.x, place.y - @center.y)
  point(x * @ahead.x + y * @ahead.y, y * @ahead.x - x * @ahead.y)
}

fn Footprint.is_beyond(self, meters: F64, bounds: Bounds) -> Bool {
  across = @half.x * @ahead.x.abs() + @half.y * @ahead.y.abs() + meters
  down = @half.x * @ahead.y.abs() + @half.y * @ahead.x.abs() + meters
  max(bounds.low.x - @center.x, @center.x - bounds.high.x) > across
    or max(bounds.low.y - @center.y, @center.y - bounds.high.y) > down
}

// How far a segment lies beyond one of the sides. It's never more than the distance to it.
fn Footprint.separation(self, start: Point, end: Point) -> F64 {
  along = max(min(start.x, end.x), -max(start.x, end.x)) - @half.x
  across = max(min(start.y, end.y), -max(start.y, end.y)) - @half.y
  max(along, across)
}

fn Footprint.distance_to(self, start: Point, end: Point) -> F64 {
  span = end - start
  line_crosses = start.cross(span).abs() <= @half.x * span.y.abs() + @half.y * span.x.abs()
  if line_crosses and @separation(start, end) <= 0.0 { return 0.0 }

  // Where they don't cross, they're nearest at an end of the segment or at a corner of the body.
  var least = min(@distance_to_point(start), @distance_to_point(end))
  for corner in [@half, -@half, point(@half.x, -@half.y), point(-@half.x, @half.y)] {
    least = min(least, distance_to_segment(corner, start, end))
  }

  least
}

fn Footprint.distance_to_point(self, own: Point) -> F64 {
  (own.abs() - @half).max(point(0.0, 0.0)).length()
}

// The shortest line from a body to an obstacle. If they touch, both ends are at a shared point.
pub data Span { on_body: Point, on_obstacle: Point }

pub fn shortest_span(body: Body, outline: Outline) -> Span {
  own = Outline(body.corners(), true)
  inside =
    outline.points.filter(it => own.encloses(it)) + own.points.filter(it => outline.encloses(it))
  var spans = inside.map(it => Span { on_body: it, on_obstacle: it })
  for side in 1..own.points.size {
    for i in 1..outline.points.size {
      edge = (own.points[side - 1], own.points[side])
      spans.append(spans_between(edge, (outline.points[i - 1], outline.points[i])))
    }
  }

  spans.min_by(it => distance(it.on_body, it.on_obstacle)) else panic("an outline has a side")
}

fn spans_between(body_edge: (Point, Point), obstacle_edge: (Point, Point)) -> List<Span> {
  ((a, b), (c, d)) = (body_edge, obstacle_edge)
  (side_of_c, side_of_d) = ((b - a).cross(c - a), (b - a).cross(d - a))
  if side_of_c * side_of_d < 0.0 and (d - c).cross(a - c) * (d - c).cross(b - c) < 0.0 {
    crossing = c.mix(d, side_of_c / (side_of_c - side_of_d))
    return [Span { on_body: nearest_on_segment(crossing, a, b), on_obstacle: crossing }]
  }

  [a, b].map(it => Span { on_body: it, on_obstacle: nearest_on_segment(it, c, d) })
    + [c, d].map(it => Span { on_body: nearest_on_segment(it, a, b), on_obstacle: it })
}
