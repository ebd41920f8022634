import ./examples { booth, curb }
import ./handles { Grip, handles_of }

const yard = Plan {
  ..examples.empty_site,
  obstacles: [booth("Booth", 10.0, 10.0, 4.0, 2.0), curb("Curb", [(0.0, -5.0), (20.0, -5.0)])],
}

fn dragged(grip: Grip, east: F64, south: F64) -> Plan {
  var plan = copy yard
  handles = handles_of(yard.trip(0), grip.part(), 0.1)
  drag(
    edit plan,
    0,
    handles.first_where(it => it.grip == grip) else panic("no such handle"),
    point(east, south),
  )
  plan
}

test "a booth is moved, turned, and resized about its opposite corner" {
  expect dragged(:obstacle(0), 1.0, 2.0).obstacles[0] == booth("Booth", 11.0, 12.0, 4.0, 2.0)
  expect dragged(:corner(0, 1), 2.0, 1.0).obstacles[0] == booth("Booth", 11.0, 10.5, 6.0, 3.0)
  expect dragged(:turn(0), -4.3, 5.0).obstacles[0].shape is :booth(it) and it.bearing == 180.0
  expect dragged(:corner(0, 1), -4.0, 0.0) fails Refusal.bad_size
  expect dragged(:obstacle(0), 991.0, 0.0) fails Refusal.off_site
}

test "a curb gains and loses corners, and goes with its last two" {
  var plan = dragged(:side(1, 0), 0.0, -2.0)
  nudge(edit plan, 0, :obstacle(1, 1), point(0.1, 0.0))
  expect plan.obstacles[1] == curb("Curb", [(0.0, -5.0), (10.1, -7.0), (20.0, -5.0)])
  remove(edit plan, 0, :obstacle(1, 1))
  expect plan == yard
  remove(edit plan, 0, :obstacle(1, 1))
  expect plan.obstacles.map(it => it.name) == ["Booth"]
}

test "pulling a waypoint's arrow sets its heading" {
  expect dragged(:heading(1), -4.6, 3.0).trip(0).route.waypoints[1].bearing == 180.0
}
