// The curbs and booths that a planner marks, and the outlines that vehicles have to clear.
import ./geometry {
  Bearing, Bounds, Direction, Place, Point, are_near_site, degrees_between, distance, point,
}

pub type Side = F64 where 0.2 <= it <= 100.0, "must be from 0.2 to 100 m"
pub type CornerRadius = F64 where 0.0 <= it <= 50.0, "must be from 0 to 50 m"

// Its length runs along its bearing.
pub data Booth { center: Place, length: Side, width: Side, bearing: Bearing = 90.0 }

// The line of a curb's face. An island's goes back to its start, and all that's inside is solid.
pub data Curb { corners: List<Place>, radius: CornerRadius = 0.0, is_island: Bool = false }
  where corners.size >= 2

pub type Shape = booth(Booth) | curb(Curb)

// A guide is built to be close, so not all its gaps count (tightest.stet).
pub data Obstacle { name: Text, shape: Shape, is_guide: Bool = false }

// A chain of straight lines. A solid one ends where it begins.
pub data Outline { points: List<Point>, is_solid: Bool, bounds: Bounds, sections: List<Section> }

// A few of an outline's lines, from the point `first` to `last`, to be passed over if they're far.
pub data Section { first: Size, last: Size, bounds: Bounds }

const lines_in_section = 8

// Every line is in a section, and inside the boxes by which it may be passed over.
pub spec fn Outline.is_well_boxed(self) -> Bool {
  opaque
  are_near_site(@points)
    and @bounds.holds(@points)
    and (every section in @sections {
      section.first < section.last < @points.size
        and section.bounds.holds(@points[section.first..section.last + 1])
    })
    and every i in 1..@points.size {
      any section in @sections { section.first < i <= section.last }
    }
}

pub fn Obstacle.outline(self) -> Outline {
  // That the points are near the site is only tested, since a rounded corner's come from sines.
  claim if are_near_site(result.points) { result.is_well_boxed() }

  match @shape {
    :booth(booth) => Outline(booth.corners(), true)
    :curb(curb) => Outline(curb.face(), curb.is_island)
  }
}

pub fn Outline.new(take points: List<Point>, is_solid: Bool) -> Outline {
  claim if are_near_site(result.points) { result.is_well_boxed() }
  claim result.is_solid == is_solid
  claim if is_solid and points.size > 0 {
    identical(result.points, points + [points[0]])
  } else {
    identical(result.points, points)
  }

  if is_solid and points.first() is some(first) { points.push(first) }
  var sections = List<Section>()
  for first in 0..points.size - 1 by lines_in_section {
    last = min(first + lines_in_section, points.size - 1)
    sections.push(Section { first, last, bounds: Bounds.around(points[first..last + 1]) })
  }

  Outline { bounds: Bounds.around(points), points, is_solid, sections }
}

// A place is inside if the outline goes round it, even twice. That's the ground that the map fills.
pub fn Outline.encloses(self, place: Point) -> Bool {
  if not @is_solid or not @bounds.has(place) { return false }
  var windings = 0
  for i in 1..@points.size {
    (a, b) = (@points[i - 1], @points[i])
    if (a.y > place.y) == (b.y > place.y) { continue }
    if place.x < a.x + (b.x - a.x) * (place.y - a.y) / (b.y - a.y) {
      windings += if b.y > a.y { 1 } else { -1 }
    }
  }

  windings != 0
}

pub fn Outline.is_near(self, place: Point, reach: F64) -> Bool {
  for i in 1..@points.size {
    if geometry.distance_to_segment(place, @points[i - 1], @points[i]) <= reach { return true }
  }

  @encloses(place)
}

pub fn Booth.corners(self) -> List<Point> {
  heading = Direction.from_bearing(@bearing)
  (along, across) = (heading.ahead() * (@length / 2.0), heading.right() * (@width / 2.0))
  [along - across, along + across, across - along, -along - across].map(it => @center + it)
}

fn Curb.face(self) -> List<Point> {
  count = @corners.size
  var face = List<Point>()
  for i, corner in @corners {
    if @is_island or 0 < i < count - 1 {
      (before, after) = (@corners[(i + count - 1) % count], @corners[(i + 1) % count])
      face.append(rounded(before, corner, after, @radius))
    } else {
      face.push(corner)
    }
  }

  face
}

// How far the straight pieces of a rounded corner may stray from its arc. A gap of under half a
// millimeter is a collision, so whatever touches the arc hits them.
const arc_tolerance = 0.0004

// A corner with less than this is left sharp.
const least_radius = 0.004

// An arc takes at most half of each side, so a radius that doesn't fit is made smaller.
fn rounded(before: Point, corner: Point, after: Point, wanted_radius: F64) -> List<Point> {
  arriving = Direction.along(corner - before) else return [corner]
  turn = degrees_between(corner - before, after - corner).to_radians()
  room = min(distance(before, corner), distance(corner, after)) / 2.0
  slope = (turn.abs() / 2.0).tan()
  setback = min(wanted_radius * slope, room)
  if setback < arc_tolerance or setback / slope < least_radius { return [corner] }

  radius = setback / slope
  spoke = arriving.right() * -radius.copysign(turn)
  center = corner - arriving.ahead() * setback - spoke
  pieces = (turn.abs() / (8.0 * arc_tolerance / radius).sqrt()).ceil().to_int_clamped()
  List.filled_by(pieces + 1, i => {
    angle = turn * F64(i) / F64(pieces)
    center + spoke.rotate(point(angle.cos(), angle.sin()))
  })
}
