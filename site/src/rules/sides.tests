import ./examples { booth, curb }
import ./helpers { plan_with, route_through }
import ./obstacle { Obstacle }

// From Empty site's start to its end, by way of a point that's `south` of its middle.
fn bowed(south: F64) -> Route { route_through([(0.0, 0.0), (25.0, south), (50.0, 0.0)]) }

// Whether a line that's straight to begin with may bow to the north of a guide, and to the south.
fn ways_round(guide: Obstacle) -> (Bool, Bool) {
  trip = plan_with(obstacles: [Obstacle { ..guide, is_guide: true }]).trip(0)
  (keeps_sides(trip, bowed(-10.0)), keeps_sides(trip, bowed(10.0)))
}

test "a line has to stay on its side of a rail, a post or a booth, however near that is" {
  south = each(0.001, 0.03, 4.0)
  expect ways_round(curb("Rail", [(20.0, south), (30.0, south)])) == (true, false)
  expect ways_round(curb("Post", [(25.0, -south), (25.0, -south)])) == (false, true)
  expect ways_round(booth("Booth", 25.0, south + 1.0, 4.0, 2.0)) == (true, false)
}

test "a guide that the line only touches still has a side" {
  expect ways_round(booth("Booth", 25.0, 1.0, 4.0, 2.0)) == (true, false)
  expect ways_round(booth("Booth", 25.0, -1.0, 4.0, 2.0)) == (false, true)
  expect ways_round(curb("Spur", [(25.0, 0.0), (25.0, -3.0)])) == (false, true)
}

test "a guide has no side if the line crosses it, even at a corner, or runs along it" {
  guide = each(
    booth("Booth", 25.0, 0.9, 4.0, 2.0),
    curb("Bar", [(25.0, -1.0), (25.0, 3.0)]),
    curb("Bar", [(25.0, -1.0), (25.0, 0.0), (25.0, 3.0)]),
    curb("Rail", [(20.0, 0.0), (30.0, 0.0)]),
  )

  expect ways_round(guide) == (true, true)
}

test "nor has one that it crosses and crosses back, though both its ends are on one side" {
  rail = Obstacle { ..curb("Rail", [(10.0, -2.0), (40.0, -2.0)]), is_guide: true }
  expect keeps_sides(plan_with(route: bowed(-2.1), obstacles: [rail]).trip(0), bowed(-10.0))
  expect not keeps_sides(plan_with(route: bowed(-1.9), obstacles: [rail]).trip(0), bowed(-10.0))
}

test "a guide that's past an end, or beyond both lines, isn't between them" {
  expect ways_round(curb("Bar", [(55.0, 0.0), (60.0, 0.0)])) == (true, true)
  expect ways_round(curb("Rail", [(-90.0, 20.0), (90.0, 20.0)])) == (true, true)
}

test "only guides count, and crossing one doesn't let the line off another" {
  (bar, rail) = (curb("Bar", [(25.0, -1.0), (25.0, 1.0)]), curb("Rail", [(20.0, 2.0), (30.0, 2.0)]))
  is_guide = each(false, true)
  obstacles = [Obstacle { ..bar, is_guide: true }, Obstacle { ..rail, is_guide }]
  expect keeps_sides(plan_with(obstacles: obstacles).trip(0), bowed(10.0)) == not is_guide
}
