import ./geometry { degrees_between, east, point }

test "on a circle, the axle settles at the radius that Pythagoras gives" {
  var link = Link { lead: point(0.0, -13.0), heading: east, length: 5.0 }
  for step in 1..=2000 {
    link = link.towed_to(Direction.from_bearing(F64(step) * 0.5).ahead() * 13.0)
  }

  expect link.axle().length().is_near(12.0, 1e-6)
}

test "behind a straight pull, the link lines up as a tractrix does" {
  var link = Link { lead: point(0.0, 0.0), heading: Direction.from_bearing(180.0), length: 8.0 }
  for step in 1..=160 {
    traveled = F64(step) / 10.0
    link = link.towed_to(point(traveled, 0.0))
    exact = 2.0 * (-traveled / 8.0).exp().atan().to_degrees()
    expect degrees_between(east.ahead(), link.heading.ahead()).is_near(exact, 0.001)
  }
}
