import ./helpers { route_through, two_lanes }

// What becomes of Out, after these changes to two lanes.
fn fate_after(changes: [(Change, Plan)]) -> Fate {
  var origin = Origin(two_lanes().routes[1]), latest = two_lanes()
  for (change, plan) in changes {
    origin.follow(change, plan)
    latest = plan
  }

  origin.fate_in(latest)
}

test "a route is followed through this tab's edits, and through another's that leave its points" {
  var moved = two_lanes()
  moved.routes[1].route = route_through([(50.0, 9.0), (0.0, 9.0)])
  reordered = Plan { ..moved, routes: moved.routes.reversed() }
  expect fate_after([(:edited, moved), (:from_another_tab, reordered)]) == :kept(0)
  expect fate_after([(:from_another_tab, moved)]) == :replaced
}

test "a load loses the route, however alike the plans are" {
  expect fate_after([(:loaded, two_lanes())]) == :replaced
}

test "a route whose name has left the plan stays lost when that comes back" {
  var renamed = two_lanes()
  renamed.routes[1].name = "Exit"
  change: Change = each(:edited, :loaded, :from_another_tab)
  expect fate_after([(change, renamed)]) == :gone
  expect fate_after([(change, renamed), (:edited, two_lanes())]) == :replaced
}
