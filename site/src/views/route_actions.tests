import test_tabs { BrowserTab, css, open_tab, role }
import ../rules/examples { booth, empty_site }
import ../rules/geometry { point }
import ../rules/helpers { plan_with, route_through, two_lanes }
import ../rules/plan { Plan }
import ./steps {
  choose_file, choose_route, copy_reversed, enter, gate_of, open_plan, open_route_of, plan_in,
  points_of, save_from_another_tab, select_entry, slider, waypoints_in,
}

with test_tabs

fn open_routes(plan: Plan) -> BrowserTab {
  tab = open_plan(plan)
  tab.press_in("Routes", "enter")
  tab
}

test "Tema's reversed copy opens and passes, though the gate fails" {
  tab = open_tab("/")
  expect gate_of(tab).is_empty()
  copy_reversed(tab)
  points = plan_in(tab).routes[1].route.waypoints
  expect [points[0], points[5]].map(it => (it.place.x, it.place.y, it.bearing))
    == [(60.0, -16.0, 270.0), (-2.0, 21.0, 270.0)]
  expect tab.texts(css(".verdict.good :is(small, h2, p)"))
    == ["Route 2", "Route passes", "40 ft container comes closest, 0.61 m from Inspection booth."]
  expect gate_of(tab) == ["1 of 2 routes fails", "Route 1 Fails Contact", "Route 2 Passes 0.61 m"]
  choose_route(tab, "Route 1")
  expect tab.has_text(css(".verdict"), "41.3 m along")
}

// How far north the open route's line goes.
fn reach_of(tab: BrowserTab) -> F64 { points_of(tab, ".route").map(it => it.y).min() else 0.0 }

test "a loop's reversed copy reaches as far as the loop does, and hits the same booth" {
  route = route_through([(0.0, 0.0), (40.0, 0.0), (0.0, 5.0)])
  tab = open_routes(plan_with(route: route, obstacles: [booth("Kiosk", 20.0, -21.0, 4.0, 2.0)]))
  expect tab.has_text(css(".verdict"), "hits Kiosk, 28.0 m along") and reach_of(tab) == -19.49
  tab.click("Copy reversed")
  expect open_route_of(tab) == "Route 2" and reach_of(tab) == -19.49
  expect gate_of(tab) == ["2 of 2 routes fail", "Route 1 Fails Contact", "Route 2 Fails Contact"]
  expect plan_in(tab).routes[0].route == route
}

test "a loop's reversed copy has headings set at just the points that need them" {
  tab = open_plan(plan_with(route: route_through([(0.0, 0.0), (40.0, 0.0), (0.0, 5.0)])))
  copy_reversed(tab)
  expect waypoints_in(tab, 1) == [(0.0, 5.0, none), (40.0, 0.0, 358.3485), (0.0, 0.0, 181.3113)]
}

test "a route with a spike has a reversed copy with that spike, which fails too" {
  route = route_through([(0.0, 0.0), (30.0, 0.0), (14.0, -62.0), (42.0, -44.0)])
  tab = open_routes(plan_with(route: route))
  expect tab.has_text(css(".verdict"), "goes past its steering limit, 116.4 m along")
  tab.click("Copy reversed")
  expect gate_of(tab)[0] == "2 of 2 routes fail"
  expect tab.has_text(css(".verdict"), "goes past its steering limit")
}

test "Empty site's reversed copy keeps its Auto heading" {
  tab = open_routes(empty_site)
  tab.click("Copy reversed")
  expect plan_in(tab).routes[1].route.waypoints.map(it => (it.place, it.bearing))
    == [(point(50.0, 0.0), none), (point(0.0, 0.0), 270.0)]
}

test "two lanes can be made without a pointer, and a route added and removed" {
  set_time_limit(120s)
  tab = open_routes(Plan { ..empty_site, obstacles: two_lanes().obstacles })
  enter(tab, "Route name", "In")
  expect tab.is_focused("Route name")
  tab.press_in("Copy reversed", "enter")
  enter(tab, "Route name", "Out")
  tab.press_in("Site", "enter")
  for name in ["Point 1", "Point 2"] {
    tab.press_in(css(".entry", showing: name), "enter")
    enter(tab, "South (m)", "7")
  }

  expect plan_in(tab) == two_lanes()

  // The map still shows from the tail of In's truck to its end, and down to the kiosk's far side.
  for control in ["Routes", "Add a straight route"] { tab.press_in(control, "enter") }
  expect open_route_of(tab) == "Route 1"
  expect plan_in(tab).routes[2].route.waypoints.map(it => it.place)
    == [point(-3.1, 2.25), point(36.9, 2.25)]
  tab.press_in("Remove route", "enter")
  expect plan_in(tab) == two_lanes() and open_route_of(tab) == "In"
}

test "refusals say why and change nothing, and a download has all eight routes" {
  set_time_limit(120s)
  tab = open_routes(two_lanes())
  choose_route(tab, "Out")
  for (name, reason) in [
    ("In", "Another route already has that name."),
    ("  ", "A route needs a name."),
  ] {
    enter(tab, "Route name", name)
    expect tab.is_visible(reason) and tab.value("Route name") == "Out" and tab.is_disabled("Undo")
  }

  for _ in 0..3 { tab.click("Copy") }
  for control in ["Vehicles", role(:checkbox, "40 ft container"), "Routes"] { tab.click(control) }
  for _ in 0..3 { tab.click("Copy") }
  eight = plan_in(tab)
  expect eight.routes.map(it => it.name).join(",")
    == "In,Out,Route 1,Route 2,Route 3,Route 4,Route 5,Route 6"
  expect eight.routes.map(it => it.ticks[0]) == [true, true, true, true, false, false, false, false]
  tab.click(each("Copy", "Copy reversed", "Add a straight route"))
  expect tab.is_visible("A plan can have up to 8 routes.") and plan_in(tab) == eight

  tab.click("Download")
  for browser in [tab, open_tab("/", browser: "other")] {
    choose_file(browser, tab.downloads()[0].text())
    expect plan_in(browser) == eight and open_route_of(browser) == "In"
  }
}

test "the only route can't be removed" {
  tab = open_routes(empty_site)
  tab.click("Remove route")
  expect tab.is_visible("A plan needs a route, so its only one can't be removed.")
  expect tab.is_disabled("Undo")
}

// What's selected, and the Traveled reading.
fn selection_and_distance(tab: BrowserTab) -> List<Text> {
  tab.texts(css(".inspector strong")) + [tab.texts(css(".readings dd"))[0]]
}

test "a rename keeps the selected point and the truck's place, and opening a route doesn't" {
  set_time_limit(120s)
  tab = open_plan(two_lanes())
  select_entry(tab, "Point 2")
  tab.type(slider, "10")
  tab.click("Routes")
  enter(tab, "Route name", "Entry")
  expect open_route_of(tab) == "Entry"
    and selection_and_distance(tab) == ["Route point 2", "10.0 m"]
  choose_route(tab, "Out")
  expect selection_and_distance(tab) == ["21.6 m"]

  // An obstacle belongs to every route.
  select_entry(tab, "Kiosk")
  choose_route(tab, "Entry")
  expect open_route_of(tab) == "Entry" and tab.value("Name") == "Kiosk"
}

test "Undo opens the route whose point was moved" {
  tab = open_plan(two_lanes(south: 2.0))
  choose_route(tab, "Out")
  select_entry(tab, "Point 2")
  enter(tab, "South (m)", "9")
  choose_route(tab, "In")
  tab.click("Undo")
  expect open_route_of(tab) == "Out" and plan_in(tab) == two_lanes(south: 2.0)
}

test "each change is one step, and undoing or redoing one route's opens it if it's there" {
  set_time_limit(180s)
  (controls, undone, redone): (List<Text>, Text, Text) = each(
    (["Copy"], "Route 1", "Route 2"),
    (["Remove route"], "Out", "Route 1"),
    (["Route name"], "Out", "Exit"),
    (["Vehicles", role(:checkbox, "40 ft container")], "Out", "Out"),
    (["Vehicles", "Remove 40 ft container"], "Route 1", "Route 1"),
    (["Site", "Add a booth"], "Route 1", "Route 1"),
  )

  tab = open_routes(two_lanes())
  tab.click("Copy")
  choose_route(tab, "Out")
  before = plan_in(tab)
  for control in controls {
    if control == "Route name" { enter(tab, control, "Exit") } else { tab.click(control) }
  }

  after = plan_in(tab)
  for (button, plan, opened) in [("Undo", before, undone), ("Redo", after, redone)] {
    choose_route(tab, "Route 1")
    tab.click(button)
    expect before != after and plan_in(tab) == plan and open_route_of(tab) == opened
  }
}

test "an entry goes to the route that it was typed for, even if a tap leaves it the focus" {
  set_time_limit(120s)
  tab = open_plan(two_lanes())
  select_entry(tab, "Point 2")
  tab.click("Routes")
  field = each("Route name", "East (m)")
  tab.type(field, "60")
  tab.fire_event(each(css(".row-link", text: "Out"), "Copy"), "click")
  tab.press("enter")
  routes = plan_in(tab).routes
  expect (routes[0].name, routes[0].route.waypoints[1].place.x)
    == if field == "Route name" { ("60", 50.0) } else { ("In", 60.0) }
  expect routes[1] == two_lanes().routes[1] and open_route_of(tab) != routes[0].name
}

test "a name that's being typed stays with its route, whichever one another tab removes" {
  tab = open_routes(two_lanes())
  choose_route(tab, "Out")
  tab.type("Route name", "Exit")
  (left, name) = each((0, "In"), (1, "Exit"))
  save_from_another_tab(tab, Plan { ..two_lanes(), routes: [two_lanes().routes[left]] })
  tab.press("enter")
  expect plan_in(tab).routes.map(it => it.name) == [name]
}
