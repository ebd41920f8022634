// How far a body is from an obstacle.
import ./drive { Body }
import ./geometry {
  Bounds, Point, distance, distance_to_segment, is_within, nearest_on_segment, point,
}
import ./obstacle { Outline, Section }

part proofs/clearance
part proofs/footprint
part proofs/nearest

// Clearances are whole millimeters, so that no verdict hangs on a comparison of floats. A gap of 0
// is a collision, and one of `wide_gap` stands for that much or more.
pub const wide_gap = 5000
pub type Gap = Int where 0 <= it <= wide_gap

const wide_meters = F64(wide_gap) / 1000.0

// This runs for every step of every vehicle, so it skips whatever is plainly too far to matter.
pub fn gap_between(body: Body, outline: Outline) -> Gap {
  // It's the true distance to the outline's lines, to within a millimeter.
  claim if can_measure(body, outline) { has_room(body, outline, result) }
  claim if can_measure(body, outline) and not outline.encloses(Footprint(body).center) {
    result == wide_gap or comes_within(body, outline, result)
  }

  // Standing inside is a collision too. What counts as inside is only tested.
  claim if can_measure(body, outline) and outline.encloses(Footprint(body).center) {
    result == 0
  } by {
    is_not_beyond_its_own_middle(body, outline.bounds)
  }

  box = Footprint(body)
  proof if can_measure(body, outline) { far_outline_has_room(body, outline) }
  if box.is_beyond(wide_meters, outline.bounds) { return wide_gap }
  if outline.encloses(box.center) { return 0 }

  var least = wide_meters
  for done, section in outline.sections {
    invariant if can_measure(body, outline) { clears_sections(body, outline, done, least) }

    spec before = least
    least = box.least_with(least, outline, section)
    proof if can_measure(body, outline) { clears_section(body, outline, section, before, least) }
  }

  gap = (least * 1000.0).round().to_int(0, wide_gap) else panic("a gap has to be a number")
  proof if can_measure(body, outline) {
    cleared_outline_has_room(body, outline, least, gap)
    measured_gap_is_real(body, outline, least, gap)
  }

  gap
}

pub spec fn can_measure(body: Body, outline: Outline) -> Bool {
  body.is_well_placed() and outline.is_well_boxed()
}

// No point of the body is a millimeter nearer than `gap` to any point on the outline's lines. So if
// they share a point, the gap is 0.
pub spec fn has_room(body: Body, outline: Outline, gap: Gap) -> Bool {
  opaque
  gap == 0 or every i in 1..outline.points.size {
    keeps_away(body, outline.points[i - 1], outline.points[i], (F64(gap) - 0.95) / 1000.0)
  }
}

pub proof fn has_room_for_less(body: Body, outline: Outline, gap: Gap, less: Gap) {
  require less <= gap, has_room(body, outline, gap)
  claim has_room(body, outline, less)

  if less < gap {
    prove (F64(less) - 0.95) / 1000.0 <= (F64(gap) - 0.95) / 1000.0
  }
}

// Some point of the body is less than a millimeter further than `gap` from one of the lines.
spec fn comes_within(body: Body, outline: Outline, gap: Gap) -> Bool {
  opaque
  any i in 1..outline.points.size {
    not keeps_away(body, outline.points[i - 1], outline.points[i], (F64(gap) + 0.95) / 1000.0)
  }
}

// A body's points go from its rear overhang to its front one, and across its whole width.
spec fn keeps_away(body: Body, start: Point, end: Point, meters: F64) -> Bool {
  opaque
  every share: F64 {
    every own: Point {
      if 0.0 <= share <= 1.0 and is_part_of(own, body) {
        meters <= meters_apart(body, own, start, end, share)
      }
    }
  }
}

spec fn is_part_of(own: Point, body: Body) -> Bool {
  opaque
  -body.unit.rear_overhang <= own.x <= body.unit.wheelbase + body.unit.front_overhang
    and own.y.abs() <= body.unit.width / 2.0
}

spec fn meters_apart(body: Body, own: Point, start: Point, end: Point, share: F64) -> F64 {
  opaque
  distance(body.on_ground(own), start.mix(end, share))
}

// A body's rectangle. In its own coordinates, it runs from `-half` to `half`.
type Footprint { center: Point, ahead: Point, half: Point }

fn Footprint.new(body: Body) -> Footprint {
  (unit, ahead) = (body.unit, body.link.heading.ahead())
  half = point(unit.front_overhang + unit.wheelbase + unit.rear_overhang, unit.width) / 2.0
  Footprint { center: body.link.lead + ahead * (unit.front_overhang - half.x), ahead, half }
}

fn Footprint.own(self, place: Point) -> Point {
  (x, y) = (place.x - @center.x, place.y - @center.y)
  point(x * @ahead.x + y * @ahead.y, y * @ahead.x - x * @ahead.y)
}

// The lesser of `so_far` and the distance to a section's lines.
fn Footprint.least_with(self, so_far: F64, outline: Outline, section: Section) -> F64 {
  claim if can_scan(self, so_far, outline, section) {
    has_scanned(self, so_far, outline, section, result)
  }

  if @is_beyond(so_far, section.bounds) { return so_far }
  var least = so_far, start = @own(outline.points[section.first])
  for i in section.first + 1..=section.last {
    invariant if can_scan(self, so_far, outline, section) {
      0.0 <= least <= so_far
        and (identical(least, so_far) or is_measured(self, outline, least))
        and identical(start, @own(outline.points[i - 1]))
        and every done in section.first + 1..i {
          allows(self, outline.points[done - 1], outline.points[done], least)
        }
    }

    end = @own(outline.points[i])
    proof if can_scan(self, so_far, outline, section) {
      is_measurable(self, outline.points[i - 1], outline.points[i])
    }

    if @separation(start, end) < least { least = min(least, @distance_to(start, end)) }
    start = end
  }

  least
}

fn Footprint.is_beyond(self, meters: F64, bounds: Bounds) -> Bool {
  across = @half.x * @ahead.x.abs() + @half.y * @ahead.y.abs() + meters
  down = @half.x * @ahead.y.abs() + @half.y * @ahead.x.abs() + meters
  max(bounds.low.x - @center.x, @center.x - bounds.high.x) > across
    or max(bounds.low.y - @center.y, @center.y - bounds.high.y) > down
}

// How far a segment lies beyond one of the sides. It's never more than the distance to it.
fn Footprint.separation(self, start: Point, end: Point) -> F64 {
  along = max(min(start.x, end.x), -max(start.x, end.x)) - @half.x
  across = max(min(start.y, end.y), -max(start.y, end.y)) - @half.y
  max(along, across)
}

fn Footprint.distance_to(self, start: Point, end: Point) -> F64 {
  span = end - start
  line_crosses = start.cross(span).abs() <= @half.x * span.y.abs() + @half.y * span.x.abs()
  if line_crosses and @separation(start, end) <= 0.0 { return 0.0 }

  // Where they don't cross, they're nearest at an end of the segment or at a corner of the body.
  var least = min(@distance_to_point(start), @distance_to_point(end))
  for corner in [@half, -@half, point(@half.x, -@half.y), point(-@half.x, @half.y)] {
    least = min(least, distance_to_segment(corner, start, end))
  }

  least
}

fn Footprint.distance_to_point(self, own: Point) -> F64 {
  (own.abs() - @half).max(point(0.0, 0.0)).length()
}

// The shortest line from a body to an obstacle. If they touch, both ends are at a shared point.
pub data Span { on_body: Point, on_obstacle: Point }

pub fn shortest_span(body: Body, outline: Outline) -> Span {
  own = Outline(body.corners(), true)
  inside =
    outline.points.filter(it => own.encloses(it)) + own.points.filter(it => outline.encloses(it))
  var spans = inside.map(it => Span { on_body: it, on_obstacle: it })
  for side in 1..own.points.size {
    for i in 1..outline.points.size {
      edge = (own.points[side - 1], own.points[side])
      spans.append(spans_between(edge, (outline.points[i - 1], outline.points[i])))
    }
  }

  spans.min_by(it => distance(it.on_body, it.on_obstacle)) else panic("an outline has a side")
}

fn spans_between(body_edge: (Point, Point), obstacle_edge: (Point, Point)) -> List<Span> {
  ((a, b), (c, d)) = (body_edge, obstacle_edge)
  (side_of_c, side_of_d) = ((b - a).cross(c - a), (b - a).cross(d - a))
  if side_of_c * side_of_d < 0.0 and (d - c).cross(a - c) * (d - c).cross(b - c) < 0.0 {
    crossing = c.mix(d, side_of_c / (side_of_c - side_of_d))
    return [Span { on_body: nearest_on_segment(crossing, a, b), on_obstacle: crossing }]
  }

  [a, b].map(it => Span { on_body: it, on_obstacle: nearest_on_segment(it, c, d) })
    + [c, d].map(it => Span { on_body: nearest_on_segment(it, a, b), on_obstacle: it })
}
