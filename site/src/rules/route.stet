// The points that a planner pulls the front axle's curve through.
import ./curve { Curve, headings_of }
import ./geometry { Bearing, Place, distance }
import ./refusal { Refusal }

pub const least_spacing = 1.0

// Each vehicle is checked along the whole route at every move of the pointer, so it has a limit.
pub const longest_route = 500.0

// A reversed copy has to be within a centimeter of its original, even as the map rounds them.
const most_drift = 0.008

// Without a bearing, the curve chooses its own heading here.
pub data Waypoint { place: Place, bearing: Bearing? = none }

pub type Route { pub readonly waypoints: List<Waypoint> } where waypoints.size >= 2
  claim every i in 1..@waypoints.size {
    distance(@waypoints[i - 1].place, @waypoints[i].place) >= least_spacing
  }

pub fn Route.new(take waypoints: List<Waypoint>) -> Route {
  if waypoints.size < 2 { fail Refusal.too_few }
  var length = 0.0
  for i in 1..waypoints.size {
    spacing = distance(waypoints[i - 1].place, waypoints[i].place)
    if spacing < least_spacing { fail Refusal.crowded }
    length += spacing
  }

  // Rounding in the sum mustn't refuse a route of just that length, whichever way it runs.
  if length > longest_route + 1e-9 { fail Refusal.too_long }
  Route { waypoints }
}

// A change that's refused leaves the route as it was.
pub fn Route.change(edit self, make_change: fn(edit List<Waypoint>)) {
  var waypoints = copy @waypoints
  make_change(edit waypoints)
  self = Route(waypoints)
}

// The same line, run backward. At a sharp turn, Auto headings can settle in more than one way, so
// any that would settle differently is set.
pub fn Route.reversed(self) -> Route {
  turned = @waypoints.reversed().map(it => Waypoint { ..it, bearing: it.bearing.map(opposite) })
  line = Curve(self)
  var back = Route(turned)
  if Curve(back).retraces(line, most_drift) { return back }

  // Four decimals move the longest leg by under a millimeter.
  bearings = headings_of(self).reversed().map(it => opposite(it.bearing()).round_to(4))
  back.change(points => for i, edit it in points { it.bearing = it.bearing else bearings[i] })

  // One that goes back to Auto may let another do so.
  loop {
    before = copy back
    for i, waypoint in turned {
      if back.waypoints[i] == waypoint { continue }
      var freed = copy back
      freed.change(points => points[i] = waypoint)
      if Curve(freed).retraces(line, most_drift) { back = freed }
    }

    if back == before { return back }
  }
}

// The rounding only takes out the sum's own error, which a field would show.
fn opposite(bearing: Bearing) -> Bearing { (bearing + 180.0).floor_mod(360.0).round_to(10) }

// A route is saved as its waypoints, and has to pass the same checks when it's loaded.
pub Route is StandIn {
  fn stand_in(self) -> List<Waypoint> { @waypoints }

  fn from_stand_in(take waypoints: List<Waypoint>) -> Route? {
    Route(waypoints) catch _ { return none }
  }
}
