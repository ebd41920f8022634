// Draws the routes that aren't open, as thin lines with their names and arrows on them.
import ../rules/curve { Curve, Station }
import ../rules/geometry { Bounds, Direction, Point, distance, point }
import ../state/all_routes
import ../state/camera { Frame }
import ../state/open_route
import ../state/work
import ./lettering { beside, centered, size_of }
import ./paths

live others = List.filled_by(work.plan.routes.size, i => i).filter(it => it != open_route.position)

// Each of these has an item for each of the others. A drag doesn't change them.
live routes = @others.map(it => work.plan.routes[it].route)
live curves = @routes.map(it => Curve(it, step: 0.25))
live lines = @curves.map(curve => paths.line(curve.stations.map(it => it.place)))
live dotted = @curves.map(curve => dots_along(curve, camera.pixel))

live waypoint_boxes =
  open_route.trip.route.waypoints.map(it => centered(it.place, point(16.0, 16.0) * camera.pixel))

fn is_failing(route: Size) -> Bool { all_routes.summaries[route]?.outcome == :failed }

pub view Lines() {
  for index, route in @others key route {
    <path
      class="other-route"
      class.failing={is_failing(route)}
      class.waiting={all_routes.summaries[route] is none}
      d={@lines[index]}
    />
  }
}

// `taken` is the ground that other words cover.
pub view RouteNames(taken: [Bounds]) {
  live names = placed_names(taken + @waypoint_boxes)

  for (route, place, heading) in placed_arrows(@names, taken + @waypoint_boxes) key route {
    <path
      class="route-arrow"
      class.failing={is_failing(route)}
      transform="{paths.placed(place, heading.bearing())} scale({camera.pixel})"
      d="M6 0L-5 5L-2.5 0L-5 -5Z"
    />
  }
  for (route, box) in @names key route {
    size = (box.high - box.low) / camera.pixel
    <g
      class="route-name"
      class.failing={is_failing(route)}
      transform={paths.pinned(box.middle(), camera.pixel)}
    >
      <rect x={-size.x / 2.0} y={-size.y / 2.0} width={size.x} height={size.y} rx="4"/>
      <text>{work.plan.routes[route].name}</text>
    </g>
  }
}

// A name goes where it covers the fewest words and points, and then the fewest other lines.
fn placed_names(taken: [Bounds]) -> List<(Size, Bounds)> {
  Frame { visible, pixel } = camera.frame
  all_dots = @dotted + [dots_along(open_route.check.report.curve, pixel)]
  var covered: List<Bounds> = taken
  var placed = List<(Size, Bounds)>()
  for index, route in @others {
    size = size_of(work.plan.routes[route].name, pixel) + point(14.0, 4.0) * pixel
    in_sight = @dotted[index].filter(it => visible.has(it.place))
    if in_sight.is_empty() { continue }
    spots = shares.map(share => centered(in_sight[in_sight.size * share / 100].place, size))
    best = spots.min_by(
      box => (
        not camera.frame.shows(box),
        covered.count(it => it.overlaps(box)),
        all_dots.count(dots => dots.any(it => box.has(it.place))),
      )
    )

    box = best else panic("there are spots")
    covered.push(box)
    placed.push((route, box))
  }

  placed
}

// An arrow goes on the clear part of its line that's nearest to its name. If words cover all of the
// line, it goes just ahead of the name.
fn placed_arrows(names: [(Size, Bounds)], taken: [Bounds]) -> List<(Size, Point, Direction)> {
  size = point(12.0, 12.0) * camera.pixel
  var covered = taken + names.map(it => it.1)
  var placed = List<(Size, Point, Direction)>()
  for (route, name) in names {
    dots = @dotted[@others.find(route) else panic("only the others have names")]
    spots = dots
      .filter_map(it => (it.place, try Direction.along(it.tangent)))
      .sorted_by(it => distance(it.0, name.middle()))
    (_, at_name) = spots.first() else panic("a curve sets off in some direction")
    ahead = beside(name.middle(), at_name.ahead(), 0.0, name.high - name.low + size).middle()
    (place, heading) = spots.first_where(((spot, _)) => {
      box = centered(spot, size)
      camera.frame.shows(box) and not covered.any(it => it.overlaps(box))
    }) else (ahead, at_name)

    covered.push(centered(place, size))
    placed.push((route, place, heading))
  }

  placed
}

// How far along its line a name may go, in percent. The middle is last, since a gate is often
// there.
const shares = [20, 80, 10, 90, 30, 70, 0, 99, 40, 60, 50]

// Places on a curve, which are about as far apart as a name is tall.
fn dots_along(curve: Curve, pixel: F64) -> List<Station> {
  var dots = List<Station>(), due = 0.0
  for station in curve.stations {
    if station.traveled < due { continue }
    dots.push(station)
    due = station.traveled + 12.0 * pixel
  }

  dots
}
