// Draws the routes that aren't open, as thin lines with their names on them.
import ../rules/curve { Curve }
import ../rules/geometry { Bounds, Point, point }
import ../state/camera { Frame }
import ../state/work
import ./lettering { centered, size_of }
import ./paths

// A drag can't move these routes, so their saved curves stand even while their results wait.
live others = List.filled_by(work.plan.routes.size, i => i).filter(it => it != work.open_route)

fn curve_of(route: Size) -> Curve { work.saved_checks[route].report.curve }

fn is_failing(route: Size) -> Bool { work.checks[route]?.outcome == :failed }

pub view Lines() {
  for route in @others {
    <Line route={route} is_failing={is_failing(route)} is_waiting={work.checks[route] is none}/>
  }
}

view Line(route: Size, is_failing: Bool, is_waiting: Bool) {
  live path = paths.line(curve_of(route).stations.map(it => it.place))

  <path class="other-route" class.failing={is_failing} class.waiting={is_waiting} d={@path}/>
}

// `taken` is the ground that other words cover.
pub view RouteNames(taken: [Bounds]) {
  for (route, box) in placed_names(taken) key route {
    size = (box.high - box.low) / camera.pixel
    <g
      class="route-name"
      class.failing={is_failing(route)}
      transform={paths.pinned(box.middle(), camera.pixel)}
    >
      <rect x={-size.x / 2.0} y={-size.y / 2.0} width={size.x} height={size.y} rx="4"/>
      <text>{work.plan.routes[route].name}</text>
    </g>
  }
}

// A name goes where it covers the fewest words and points, and then the fewest other lines.
fn placed_names(taken: [Bounds]) -> List<(Size, Bounds)> {
  Frame { visible, pixel } = camera.frame
  lines = List.filled_by(work.plan.routes.size, route => {
    spaced(if route == work.open_route { work.report.curve } else { curve_of(route) }, 12.0 * pixel)
  })

  var covered =
    taken + work.trip.route.waypoints.map(it => centered(it.place, point(16.0, 16.0) * pixel))
  var placed = List<(Size, Bounds)>()
  for route in @others {
    size = size_of(work.plan.routes[route].name, pixel) + point(14.0, 4.0) * pixel
    in_sight = lines[route].filter(it => visible.has(it))
    if in_sight.is_empty() { continue }
    spots = shares.map(share => centered(in_sight[in_sight.size * share / 100], size))
    best = spots.min_by(
      box => (
        not camera.frame.shows(box),
        covered.count(it => it.overlaps(box)),
        lines.count(line => line.any(it => box.has(it))),
      )
    )

    box = best else panic("there are spots")
    covered.push(box)
    placed.push((route, box))
  }

  placed
}

// How far along its line a name may go, in percent. The middle is last, since a gate is often
// there.
const shares = [20, 80, 10, 90, 30, 70, 0, 99, 40, 60, 50]

// Places on a curve, at least this many meters apart.
fn spaced(curve: Curve, meters: F64) -> List<Point> {
  var places = List<Point>(), due = 0.0
  for station in curve.stations {
    if station.traveled < due { continue }
    places.push(station.place)
    due = station.traveled + meters
  }

  places
}
