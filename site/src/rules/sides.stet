// Whether another line passes a trip's guides on the same side as the trip's own.
import ./curve { Curve, Station }
import ./geometry { Point, distance_to_segment, point }
import ./obstacle { Outline }
import ./route { Route }
import ./trip { Trip }

// In meters. What's this near to a line is on it, and on neither side.
const hair = 0.0001

// The route has to have the trip's ends, so that the two lines make a ring. No guide may be in
// that, apart from one that the trip's own line crosses, which has no side.
pub fn keeps_sides(trip: Trip, route: Route) -> Bool {
  guides = trip.obstacles.filter(it => it.is_guide).map(it => it.outline())
  if guides.is_empty() { return true }

  stations = Curve(trip.route).stations
  line = stations.map(it => it.place)
  between = Outline(line + Curve(route).stations.map(it => it.place).reversed(), true)
  guides.all(guide => {
    is_between = guide.points.any(it => between.encloses(it) and not is_on(it, line))
    not is_between or crosses(stations, guide)
  })
}

fn is_on(place: Point, line: [Point]) -> Bool {
  for i in 1..line.size {
    if distance_to_segment(place, line[i - 1], line[i]) <= hair { return true }
  }

  false
}

// A line that only touches a guide would miss it if it were a hair further to one side.
fn crosses(stations: [Station], guide: Outline) -> Bool {
  [-hair, hair].all(aside => {
    meets(stations.map(it => it.place + right_of(it.tangent) * aside), guide)
  })
}

fn right_of(tangent: Point) -> Point { point(-tangent.y, tangent.x).normalize_or_zero() }

fn meets(line: [Point], outline: Outline) -> Bool {
  for i in 1..line.size {
    (from, to) = (line[i - 1], line[i])
    for j in 1..outline.points.size {
      (start, end) = (outline.points[j - 1], outline.points[j])
      if divides(from, to, start, end) and divides(start, end, from, to) { return true }
    }
  }

  false
}

// Whether `a` and `b` are on opposite sides of the endless line through `start` and `end`.
fn divides(start: Point, end: Point, a: Point, b: Point) -> Bool {
  ((end - start).cross(a - start) > 0.0) != ((end - start).cross(b - start) > 0.0)
}
