// The ground that a vehicle covers. It's drawn and measured, but the verdict doesn't rest on it.
import ./drive { Body, Pose, corners_of }
import ./geometry { Bounds, Point, distance, distance_to_segment, point }

// Some of the poses, about `spacing` meters apart, with the first and the last.
pub fn thinned(poses: [Pose], spacing: F64) -> List<Pose> {
  var kept = List<Pose>()
  for step, pose in poses {
    is_due = kept.last().map(last => moved(last, pose) >= spacing) else true
    if is_due or step == poses.size - 1 { kept.push(pose) }
  }

  kept
}

fn moved(from: Pose, to: Pose) -> F64 { distance(from.tractor.link.lead, to.tractor.link.lead) }

// Clockwise polygons, which overlap, and together make the swept ground. Ground comes under a body
// either at the start or across an edge that's moving outward, so only those edges leave a ribbon.
pub fn swept_polygons(poses: [Pose]) -> List<List<Point>> {
  var polygons = List<List<Point>>()
  for bodies in [poses.map(it => it.tractor), poses.filter_map(it => it.trailer)] {
    first = bodies.first() else continue
    polygons.push(first.corners())
    corners = corners_of(first.unit)
    for side in 0..4 {
      polygons.append(ribbons(bodies, Edge { start: corners[side], end: corners[(side + 1) % 4] }))
    }
  }

  polygons
}

// A side of a body, or part of one.
type Edge { start: Point, end: Point }

fn Edge.on_ground(self, body: Body) -> Edge {
  Edge { start: body.on_ground(@start), end: body.on_ground(@end) }
}

fn Edge.crossing(self, other: Edge) -> Point? {
  (along, across) = (@end - @start, other.end - other.start)
  (at_start, at_end) = (across.cross(@start - other.start), across.cross(@end - other.start))
  if at_start * at_end >= 0.0 { return none }
  if along.cross(other.start - @start) * along.cross(other.end - @start) >= 0.0 { return none }
  @start.mix(@end, at_start / (at_start - at_end))
}

// `edge` is in the bodies' own coordinates.
fn ribbons(bodies: [Body], edge: Edge) -> List<List<Point>> {
  var finished = List<List<Point>>(), starts = List<Point>(), ends = List<Point>()
  edges = bodies.map(body => edge.on_ground(body))
  for i in 1..edges.size {
    slide = Slide { from: edges[i - 1], to: edges[i] }
    waist = slide.waist()

    // A ribbon can't go on through a waist, so the half that moves outward stands alone.
    if waist is some(tip)
        and outward_of(Slide { ..slide, to: tip }, Slide { ..slide, from: tip }) is some(half) {
      finished.push([half.from.start, half.to.start, half.to.end, half.from.end])
    }

    leading = if waist is none { slide.outward_part() } else { none }
    if leading is some(part) {
      extend_line(edit starts, part.from.start, part.to.start)
      extend_line(edit ends, part.from.end, part.to.end)
    }

    if not starts.is_empty() and (leading is none or i == edges.size - 1) {
      finished.push(starts + ends.reversed())
      (starts, ends) = ([], [])
    }
  }

  finished
}

fn extend_line(edit line: List<Point>, from: Point, to: Point) {
  if line.last() != from { line.push(from) }
  if from != to { line.push(to) }
}

// The ground that an edge goes over in one step.
type Slide { from: Edge, to: Edge }

fn Slide.is_outward(self) -> Bool { (@to.start - @from.end).cross(@to.end - @from.start) > 1e-9 }

// In a turn, a side moves outward ahead of its axle and inward behind it, or the other way round.
fn Slide.outward_part(self) -> Slide? {
  still = @from.crossing(@to) else return if @is_outward() { self } else { none }
  outward_of(
    Slide { from: Edge { ..@from, end: still }, to: Edge { ..@to, end: still } },
    Slide { from: Edge { ..@from, start: still }, to: Edge { ..@to, start: still } },
  )
}

// Where the tracks of its ends cross, as they can if an edge swings further than its own length.
fn Slide.waist(self) -> Edge? {
  track = Edge { start: @from.start, end: @to.start }
  place = try track.crossing(Edge { start: @from.end, end: @to.end })
  Edge { start: place, end: place }
}

fn outward_of(first: Slide, second: Slide) -> Slide? {
  if first.is_outward() { first } else if second.is_outward() { second } else { none }
}

const strip_width = 0.1

// Strips lie at an odd angle, since one that ran along a straight lane would be all in or all out.
const strip_slant = point((0.3737).cos(), (0.3737).sin())

// In square meters. Ground that's covered twice counts once.
pub fn area_of(polygons: [List<Point>]) -> F64 {
  slanted = polygons.map(polygon => polygon.map(it => it.rotate(strip_slant)))
  bounds = Bounds.around(slanted.flat_map(it => it))
  var strips = List.filled(strip_below(bounds.high.y, bounds), List<Crossing>())
  for polygon in slanted {
    for i, start in polygon {
      add_crossings(edit strips, bounds, start, polygon[(i + 1) % polygon.size])
    }
  }

  strips.sum(crossings => covered_length(crossings)) * strip_width
}

// Where a polygon's side crosses the middle of a strip, into the polygon or out of it.
type Crossing { x: F64, change: Int }

fn strip_below(y: F64, bounds: Bounds) -> Int {
  ((y - bounds.low.y) / strip_width).round().to_int_clamped()
}

fn add_crossings(edit strips: List<List<Crossing>>, bounds: Bounds, start: Point, end: Point) {
  (from, to) = (strip_below(start.y, bounds), strip_below(end.y, bounds))
  for strip in min(from, to)..max(from, to) {
    y = bounds.low.y + (F64(strip) + 0.5) * strip_width
    x = start.mix(end, (y - start.y) / (end.y - start.y)).x
    strips[strip].push(Crossing { x, change: if to < from { 1 } else { -1 } })
  }
}

fn covered_length(crossings: [Crossing]) -> F64 {
  var length = 0.0, depth = 0, last = 0.0
  for crossing in crossings.sorted_by(it => it.x) {
    if depth != 0 { length += crossing.x - last }
    (depth, last) = (depth + crossing.change, crossing.x)
  }

  length
}

// How far the last axle gets from the line that the front axle took. Only the stretch of that line
// within `reach` of the front counts, so a route that loops past the same spot doesn't hide it.
pub fn greatest_cut_in(poses: [Pose], reach: F64) -> F64 {
  first = poses.first() else return 0.0
  line = [first.last_body().link.axle()] + poses.map(it => it.tractor.link.lead)
  var greatest = 0.0
  for i, pose in poses {
    greatest = max(greatest, distance_to_tail(pose.last_body().link.axle(), line[..i + 2], reach))
  }

  greatest
}

fn distance_to_tail(place: Point, line: [Point], reach: F64) -> F64 {
  var least = F64.infinity(), behind = 0.0
  for i in reverse 1..line.size {
    least = min(least, distance_to_segment(place, line[i - 1], line[i]))
    behind += distance(line[i - 1], line[i])
    if behind > reach { break }
  }

  least
}
