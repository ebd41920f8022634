import test_tabs { css, open_tab }
import ./rules/examples { booth }
import ./rules/fleet
import ./rules/helpers { plan_with, route_through }
import ./rules/routes { add_route }
import ./views/steps { drag, gate_of, open_plan, select_entry }

with test_tabs

test "swinging wider through the gate takes the trailer clear of the booth" {
  tab = open_tab("/")
  expect tab.texts(css(".collisions strong")) == ["Inspection booth"]
  drag(tab, (27.5, 7.0), (30.0, 7.5))
  expect tab.is_visible("Route passes") and tab.is_visible("Nothing is hit.")
}

test "the page fits a phone and a tablet" {
  set_time_limit(120s)
  tab = open_tab("/")
  tab.resize(each(390, 800, 1000), 800)
  expect not tab.overflows_horizontally(css("html, .top-bar, .timeline"))
}

test "so do several routes, and a selected obstacle's gaps stay in sight over the tabs" {
  set_time_limit(120s)
  tab = open_plan(examples.three_routes)
  tab.resize(each(390, 1000), 800)
  select_entry(tab, "Gatehouse")
  tab.focus("Results")
  gaps = tab.bounding_box(css(".route-gaps"))
  expect gaps.y + gaps.height <= 800.0
  expect not tab.overflows_horizontally(css("html, .panel, .route-list"))
}

test "a printout has the results, whichever tab was open" {
  tab = open_tab("/")
  tab.click("Site")
  tab.set_printing(true)
  expect tab.is_visible(css(".collisions li")) and not tab.is_visible(css(".tools"))
}

test "clicking and typing at random breaks nothing" {
  set_time_limit(180s)
  open_tab("/").run_random_steps(80)
}

test "nor does it with several routes" {
  set_time_limit(180s)
  tab = open_plan(examples.three_routes)
  tab.click("Routes")
  tab.run_random_steps(80)
}

test "the longest route is checked for four vehicles and fifty booths" {
  set_time_limit(120s)
  route = route_through([(0.0, 0.0), (500.0, 0.0)])
  obstacles = List.filled_by(50, i => booth("Booth {i}", F64(i) * 10.0, 2.4, 4.0, 2.0))
  tab = open_plan(plan_with(route: route, vehicles: fleet.all, obstacles: obstacles))
  expect tab.texts(css(".collisions strong")) == obstacles.map(it => it.name)
}

test "so are eight such routes, each with its own result" {
  set_time_limit(120s)
  obstacles = List.filled_by(50, i => booth("Booth {i}", F64(i) * 10.0, 2.4, 4.0, 2.0))
  routes = List.filled_by(8, i => route_through([(0.0, F64(i) * -0.25), (500.0, F64(i) * -0.25)]))
  var plan = plan_with(route: routes[0], vehicles: fleet.all, obstacles: obstacles)
  for route in routes[1..] { add_route(edit plan, route, 0) }

  // The booths' faces are 1.4 m from the first route, and the low loader reaches 1.5 m.
  expect gate_of(open_plan(plan)) == [
    "1 of 8 routes fails",
    "Route 1 Fails Contact",
    "Route 2 Tight 0.15 m",
    "Route 3 Passes 0.40 m",
    "Route 4 Passes 0.65 m",
    "Route 5 Passes 0.90 m",
    "Route 6 Passes 1.15 m",
    "Route 7 Passes 1.40 m",
    "Route 8 Passes 1.65 m",
  ]
}
