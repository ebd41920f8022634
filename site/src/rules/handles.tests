import ./examples
import ./geometry { point }

fn grip_at(x: F64, y: F64, selection: Part? = none) -> Grip? {
  handles = handles_of(examples.turnaround.trip(0), selection, 0.1)
  handle_at(examples.turnaround.trip(0), handles, point(x, y), 1.0)?.grip
}

test "the pointer picks a waypoint before the route, and a booth before the island under it" {
  expect grip_at(7.3, 7.5) == :waypoint(1)
  expect grip_at(0.0, 7.9) == :leg(0)
  expect grip_at(-32.0, 0.5) == :obstacle(2)
  expect grip_at(-10.0, 0.5) == :obstacle(1)
  expect grip_at(0.0, 14.5) == :obstacle(0)
  expect grip_at(0.0, 11.0) is none
}

test "only what's selected has corners and a heading to pull" {
  expect grip_at(23.0, 15.0) is none
  expect grip_at(23.0, 15.0, selection: :obstacle(0, none)) == :corner(0, 1)
  expect grip_at(23.0, 0.0, selection: :obstacle(0, none)) == :side(0, 1)
  expect grip_at(-17.4, 7.5, selection: :waypoint(0)) == :heading(0)
}

test "a point is added halfway to the next, or before the last, or round an island's last side" {
  trip = examples.turnaround.trip(0)
  expect handle_beside(trip, :waypoint(0)) == Handle { grip: :leg(0), place: point(-7.0, 7.5) }
  expect handle_beside(trip, :waypoint(4))?.grip == :leg(3)
  expect handle_beside(trip, :obstacle(0, 1))
    == Handle { grip: :side(0, 1), place: point(23.0, 0.0) }
  expect handle_beside(trip, :obstacle(0, 3))?.grip == :side(0, 2)
  expect handle_beside(trip, :obstacle(1, 3))?.grip == :side(1, 3)
  expect handle_beside(trip, :obstacle(2, none)) is none
}
