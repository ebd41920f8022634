test "the nearest part of a segment may be its middle or an end" {
  (start, end) = (point(0.0, 0.0), point(10.0, 0.0))
  expect distance_to_segment(point(4.0, 2.0), start, end) == 2.0
  expect distance_to_segment(point(13.0, 4.0), start, end) == 5.0
  expect distance_to_segment(point(3.0, 4.0), start, start) == 5.0
}

test "bearings go clockwise from the top of the screen" {
  expect distance(Direction.from_bearing(0.0).ahead(), point(0.0, -1.0)) < 1e-12
  expect east.bearing() == 90.0
  expect Direction.from_bearing(225.0).bearing().is_near(225.0, 1e-9)
  expect degrees_between(east.ahead(), east.right()) == 90.0
}

expect Direction.along(point(0.0, 0.0)) is none
expect Direction.along(point(F64.nan(), 1.0)) is none
