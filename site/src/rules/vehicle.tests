import ./drive { standing }
import ./geometry { Bounds, east, point }
import ./helpers { TrailerDraw, UnitDraw, VehicleDraw }

test "generated vehicles reach both ends of every range that the form allows" {
  (end, outward) = each((0, -1e-9), (10, 1e-9))
  size = UnitDraw { wheelbase: end, front: end, rear: end, width: end }
  towed = TrailerDraw { size, hitch_offset: end, hitch_limit: end }
  drawn = VehicleDraw { size, steering_limit: end, trailer: towed }.vehicle()
  trailer = drawn.trailer else panic("it was given a trailer")

  expect Wheelbase.of(drawn.tractor.wheelbase + outward) is none
  expect Overhang.of(drawn.tractor.front_overhang + outward) is none
  expect Overhang.of(drawn.tractor.rear_overhang + outward) is none
  expect Width.of(drawn.tractor.width + outward) is none
  expect SteeringLimit.of(drawn.steering_limit + outward) is none
  expect HitchOffset.of(trailer.hitch_offset + outward) is none
  expect HitchLimit.of(trailer.hitch_limit + outward) is none
}

test "any vehicle's length is from its frontmost corner to its rearmost" (draw: VehicleDraw) {
  bodies = standing(draw.vehicle(), point(0.0, 0.0), east).bodies()
  Bounds { low, high } = Bounds.around(bodies.flat_map(it => it.corners()))
  expect draw.vehicle().length().is_near(high.x - low.x, 1e-9)
}
