import ./examples { booth, curb }
import ./fleet
import ./helpers { Coordinate, Stop, circle, wild_route }

fn hits(trip: Trip) -> List<Text> {
  report = Report(trip)
  report.collisions.map(
    it => "{report.runs[it.run].vehicle.name}: {trip.obstacles[it.obstacle].name}"
  )
}

test "at Tema, the long trailer clips the booth, and the route passes without it" {
  var trip = examples.tema_gate.trip(0)
  expect hits(trip) == ["40 ft container: Inspection booth"]
  expect not Report(trip).passes()
  _ = trip.vehicles.remove(0)
  expect Report(trip).passes()
  trip.vehicles.clear()
  expect not Report(trip).passes()
}

test "the turnaround fails on its limits alone, and the chicane passes" {
  report = Report(examples.turnaround.trip(0))
  expect report.collisions.is_empty() and not report.passes()
  expect report.excesses.map(it => it.joint) == [:steering, :hitch]
  expect Report(examples.chicane.trip(0)).passes()
}

test "the tightest gap belongs to the widest vehicle" {
  trip = Trip {
    ..examples.empty_site.trip(0),
    vehicles: [fleet.forty_foot, fleet.low_loader],
    obstacles: [curb("Far", [(0.0, 4.0), (50.0, 4.0)]), booth("Near", 30.0, -3.0, 4.0, 2.0)],
  }

  expect Report(trip).tightest() is some(Encounter { run: 1, obstacle: 1, gap: 500, .. })
}

// On a 12 m circle, the outer front wheel reaches 13.12 m, and the corner ahead of it 13.78 m.
test "an overhanging corner hits what the wheels would clear" {
  (reach, is_hit) = each((13.76, true), (13.79, false))
  trip = Trip {
    ..examples.empty_site.trip(0),
    route: circle(12.0),
    vehicles: [fleet.rigid_truck],
    obstacles: [curb("Wall", [(-reach, -1.0), (-reach, 1.0)])],
  }

  expect Report(trip).passes() == not is_hit
}

// This asks about the harm itself, and shares no geometry with the check.
test "no part of a vehicle's edge is ever in a booth before the report says so" (
  stops: List<Stop>,
  east: Coordinate,
  south: Coordinate,
) {
  set_time_limit(120s)
  (x, y) = (F64(east), F64(south))
  trip = Trip {
    ..examples.empty_site.trip(0),
    route: wild_route(stops),
    obstacles: [booth("", x, y, 8.0, 4.0)],
  }

  report = Report(trip)
  poses = report.runs[0].poses
  for body in poses[..(report.collisions.first()?.step else poses.size)].flat_map(
    it => it.bodies()
  ) {
    corners = body.corners()
    for i in 0..32 {
      place = corners[i / 8].mix(corners[(i / 8 + 1) % 4], F64(i % 8) / 8.0)
      expect (place.x - x).abs() > 4.0 or (place.y - y).abs() > 2.0
    }
  }
}

// The nose's tip is 3.35 × (√2 - 1) m from its corner, which is 2.4 mm inside the truck's side.
test "a truck that scrapes an island's rounded nose fails" {
  nose = curb("Nose", [(25.0, -0.14), (45.0, 19.86), (5.0, 19.86)], radius: 3.35, is_island: true)
  expect hits(Trip { ..examples.empty_site.trip(0), obstacles: [nose] })
    == ["40 ft container: Nose"]
}
