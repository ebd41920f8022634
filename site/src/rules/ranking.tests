import ./check { Check }
import ./helpers { route_through, weighbridge }
import ./trip { Trip }

test "more room at the kiosk isn't better if it comes under 5 cm from a guide" {
  trip = weighbridge(south: 2.3).trip(0)
  (north, is_preferred) = each((0.15, true), (0.16, false))
  moved = Trip { ..trip, route: route_through([(0.0, -north), (50.0, -north)]) }
  expect is_better(Summary(Check(moved)), Summary(Check(trip))) == is_preferred
}
