import ./geometry { Direction, point }
import ./route { Route, Waypoint }

pub fn route_through(places: [(F64, F64)]) -> Route {
  Route(places.map(((x, y)) => Waypoint { place: point(x, y) }))
}

// Generated things are put in a small yard, so that they often meet.
pub type Coordinate = Int where -20 <= it <= 20
pub type Degrees = Int where 0 <= it <= 360
pub data Stop { x: Coordinate, y: Coordinate, bearing: Degrees? }

// Builds a route from the first few stops that it accepts. It may loop or double back.
pub fn wild_route(stops: [Stop]) -> Route {
  var route = route_through([(-25.0, 0.0), (-21.0, 0.0)])
  for stop in stops[..min(stops.size, 4)] {
    waypoint = Waypoint {
      place: point(F64(stop.x), F64(stop.y)),
      bearing: if stop.bearing is some(degrees) { F64(degrees) } else { none },
    }

    route.change(points => points.push(waypoint)) catch :crowded { continue }
  }

  route
}

// Goes clockwise round the origin, from the north.
pub fn circle(radius: F64, laps: Int = 1) -> Route {
  Route(List.filled_by(laps * 12 + 1, i => {
    Waypoint { place: Direction.from_bearing(F64(i) * 30.0).ahead() * radius }
  }))
}
