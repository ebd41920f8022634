import ./geometry { point }
import ./route { Route, Waypoint }

pub fn route_through(places: [(F64, F64)]) -> Route {
  Route(places.map(((x, y)) => Waypoint { place: point(x, y) }))
}

// Generated things are put in a small yard, so that they often meet.
pub type Coordinate = Int where -20 <= it <= 20
pub type Degrees = Int where 0 <= it <= 360
pub data Stop { x: Coordinate, y: Coordinate, bearing: Degrees? }

// Builds a route from the first few stops that it accepts. It may loop or double back.
pub fn wild_route(stops: [Stop]) -> Route {
  var route = route_through([(-25.0, 0.0), (-21.0, 0.0)])
  for stop in stops[..min(stops.size, 4)] {
    waypoint = Waypoint {
      place: point(F64(stop.x), F64(stop.y)),
      bearing: if stop.bearing is some(degrees) { F64(degrees) } else { none },
    }

    route.change(points => points.push(waypoint)) catch :crowded { continue }
  }

  route
}
