// Turns what's been drawn on the map into a route, a curb or a booth.
import ./editing { booth_between }
import ./geometry { Place, Point, distance }
import ./names { unused_name }
import ./obstacle { Curb, Obstacle, Shape }
import ./plan { Plan }
import ./route { Route, Waypoint }

// What a click does to the line that's being drawn. A click on its last point finishes it, so a
// double click does too, and a click on its first point closes it.
pub type Click = extends | finishes | closes

pub fn click_on(line: [Place], place: Point, reach: F64) -> Click {
  if line.last() is some(last) and distance(last, place) <= reach { return :finishes }
  if line.size >= 3 and distance(line[0], place) <= reach { :closes } else { :extends }
}

pub fn route_along(line: [Place]) -> Route { Route(line.map(place => Waypoint { place })) }

pub fn add_curb(edit plan: Plan, corners: [Place], is_island: Bool) {
  require corners.size >= 2

  add(edit plan, if is_island { "Island" } else { "Curb" }, :curb(Curb { corners, is_island }))
}

pub fn add_booth(edit plan: Plan, corner: Point, opposite: Point) {
  add(edit plan, "Booth", :booth(booth_between(corner, opposite, 90.0)))
}

fn add(edit plan: Plan, kind: Str, take shape: Shape) {
  plan.obstacles.push(Obstacle {
    name: unused_name(kind, plan.obstacles.map(it => it.name)),
    shape,
  })
}
