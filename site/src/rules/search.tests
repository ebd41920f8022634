import ./clearance { Gap }
import ./examples { booth, curb, empty_site }
import ./fleet
import ./geometry { degrees_between }
import ./helpers { lane, lane_curbs, route_through, weighbridge }
import ./obstacle { Obstacle }
import ./outcome { Outcome }
import ./plan { Plan }

fn searched(trip: Trip) -> Route? {
  var search = Search(trip)
  while not search.is_done { search.advance() }
  search.proposal()
}

test "a route that fails is mended, with the same ends and the clearance that's wanted" {
  set_time_limit(120s)
  blocked = Trip { ..empty_site.trip(0), obstacles: [booth("Booth", 25.0, 0.0, 4.0, 2.4)] }
  trip = each(examples.tema_gate.trip(0), examples.turnaround.trip(0), blocked)
  route = searched(trip) else panic("no route was found")
  report = Report(Trip { ..trip, route })
  expect report.passes() and (report.tightest()?.gap else 0) >= 300
  expect route.waypoints.first() == trip.route.waypoints.first()
  expect route.waypoints.last() == trip.route.waypoints.last()
}

test "nothing is offered where there's no way through, or nothing to gain" {
  expect searched(Trip {
    ..empty_site.trip(0),
    obstacles: [curb("Wall", [(25.0, -900.0), (25.0, 900.0)])],
  }) is none

  expect searched(examples.chicane.trip(0)) is none
}

// Fails if nothing is offered.
fn outcome_after_search(trip: Trip) -> Outcome {
  Check(Trip { ..trip, route: searched(trip) else panic("no route was found") }).outcome
}

test "a tight lane turns green, whatever its width and wherever its kiosk is" {
  set_time_limit(120s)
  trip = lane(east: each(15.0, 25.0, 33.0, 41.0), width: each(6.0, 7.0, 9.0)).trip(0)
  expect Check(trip).outcome == :tight and outcome_after_search(trip) == :passed
}

test "a route that doesn't stop short is preferred to one that does and has more room" {
  set_time_limit(120s)
  trip = Trip { ..lane(south: 2.0, east: 33.0, width: 9.0).trip(0), margin: 1.0 }
  var roomy = copy trip
  roomy.route.change(points => points.insert(1, Waypoint { place: point(25.0, -2.0) }))
  expect Check(roomy).outcome is :stops_short(_, false)
  expect outcome_after_search(trip) is :tight | :passed
}

test "a route that stops short is turned away from what it would hit, where it can be" {
  set_time_limit(120s)
  var trip = lane().trip(0)
  trip.obstacles.push(booth("Booth", 62.0, 2.0, 2.0, 2.0))
  expect Check(trip).outcome is :stops_short(_, true) and outcome_after_search(trip) == :passed
}

fn guide_gap(trip: Trip) -> Gap {
  report = Report(Trip { ..trip, obstacles: trip.obstacles.filter(it => it.is_guide) })
  report.runs.flat_map(run => run.gaps).filter_map(gaps => gaps.min()).min() else 5000
}

// The curbs leave no way round the rails.
fn fenced(plan: Plan) -> Trip {
  Trip { ..plan.trip(0), obstacles: plan.obstacles + lane_curbs(8.0) }
}

test "a search gives up room at a guide to gain it at the kiosk" {
  set_time_limit(120s)
  trip = fenced(weighbridge(south: 2.52))
  found = Trip { ..trip, route: searched(trip) else panic("no route was found") }
  expect Check(trip).outcome == :tight and Check(found).outcome == :passed
  expect 50 <= guide_gap(found) < 200
}

test "a search leaves alone a route that's only near to guides" {
  expect searched(weighbridge(south: 3.0).trip(0)) is none
}

test "a search moves a route away from a guide that's under 5 cm off, or that it hits" {
  set_time_limit(120s)
  var trip = fenced(weighbridge(north_rail: -1.28))
  expect Check(trip).outcome == :tight and outcome_after_search(trip) == :passed
  trip = fenced(weighbridge(north_rail: -1.2))
  expect Check(trip).outcome == :failed and outcome_after_search(trip) is :tight | :passed
}

test "a search may go round a guide that the line runs through" {
  set_time_limit(120s)
  guide = Obstacle { ..booth("Booth", 25.0, 0.0, 4.0, 2.4), is_guide: true }
  expect outcome_after_search(Trip { ..empty_site.trip(0), obstacles: [guide] }) == :passed
}

type Fifths = Int where 0 <= it <= 5

// A short lane with a kiosk that's on or near the route, and maybe a booth past the route's end,
// or a guide across from the kiosk.
data LaneDraw {
  width: Fifths?,
  kiosk_east: Fifths,
  kiosk_south: Fifths,
  booth_south: Fifths?,
  margin: Fifths,
  has_headings: (Bool, Bool),
  has_trailer: Bool,
  rail_room: Fifths?,
}

fn LaneDraw.trip(self) -> Trip {
  route = Route([
    Waypoint { place: point(0.0, 0.0), bearing: if @has_headings.0 { 90.0 } else { none } },
    Waypoint { place: point(24.0, 0.0), bearing: if @has_headings.1 { 90.0 } else { none } },
  ])

  var obstacles = @width.map(it => lane_curbs(5.0 + F64(it))) else []
  (east, south) = (10.0 + 3.0 * F64(@kiosk_east), 2.4 - 0.1 * F64(@kiosk_south))
  obstacles.push(booth("Kiosk", east, south, 4.0, 2.0))
  if @booth_south is some(it) { obstacles.push(booth("Booth", 32.0, F64(it), 2.0, 2.0)) }
  if @rail_room is some(room) {
    north = -1.25 - 0.04 * F64(room)
    obstacles.push(Obstacle { ..curb("Rail", [(6.0, north), (14.0, north)]), is_guide: true })
  }

  vehicle = if @has_trailer { fleet.twenty_foot } else { fleet.rigid_truck }
  Trip { route, vehicles: [vehicle], obstacles, margin: 0.2 * F64(@margin) }
}

// The verdict's place in the gate's order, as the README gives it, and then the room to spare from
// what isn't a guide.
fn merit_of(trip: Trip) -> (Int, Int) {
  check = Check(trip)
  place = match check.outcome {
    :failed => 0
    :unchecked => 1
    :stops_short(_, _) => 2
    :tight => 3
    :passed => 4
  }

  others = Trip { ..trip, obstacles: trip.obstacles.filter(it => not it.is_guide) }
  (place, Check(others).tightest?.gap else 0)
}

test "what's offered passes, has the same ends, and has a better verdict or else more room" (
  drawn: LaneDraw,
) {
  set_time_limit(120s)
  trip = drawn.trip()
  route = searched(trip) else return
  expect Report(Trip { ..trip, route }).passes()
  (now, was) = (merit_of(Trip { ..trip, route }), merit_of(trip))
  expect now > was
  expect now.0 > was.0 or guide_gap(Trip { ..trip, route }) >= min(guide_gap(trip), 50)
  expect route.waypoints.first() == trip.route.waypoints.first()
  expect route.waypoints.last() == trip.route.waypoints.last()
}

// A rail or a small booth, on either side of a straight route, and near enough to be hit.
data GuideDraw { east: Fifths, room: Fifths, is_north: Bool, is_rail: Bool }

fn GuideDraw.guide(self) -> Obstacle {
  east = 10.0 + F64(@east)
  south = (0.9 + 0.2 * F64(@room)) * (if @is_north { -1.0 } else { 1.0 })
  shape = if @is_rail {
    curb("Rail", [(east, south), (east + 3.0, south)])
  } else {
    booth("Booth", east, south, 0.4, 0.4)
  }

  Obstacle { ..shape, is_guide: true }
}

// How far someone at `place` would turn to watch the front axle go by. Going by on the other side
// changes that by a whole turn.
fn degrees_watched(route: Route, place: Point) -> F64 {
  sights = Curve(route).stations.map(it => it.place - place)
  List.filled_by(sights.size - 1, i => degrees_between(sights[i], sights[i + 1])).sum()
}

test "what's offered goes by each guide on the side that the route did" (
  first: GuideDraw,
  second: GuideDraw?,
  kiosk_south: Fifths,
  margin: Fifths,
) {
  set_time_limit(120s)
  var guides: List<Obstacle> = [first.guide()]
  if second is some(it) { guides.push(it.guide()) }
  trip = Trip {
    route: route_through([(0.0, 0.0), (28.0, 0.0)]),
    vehicles: [fleet.rigid_truck],
    obstacles: guides + [booth("Kiosk", 15.0, 0.5 * F64(kiosk_south), 1.0, 1.0)],
    margin: 0.2 * F64(margin),
  }

  route = searched(trip) else return
  for place in guides.flat_map(it => it.outline().points) {
    expect degrees_watched(route, place).is_near(degrees_watched(trip.route, place), 1.0)
  }
}
