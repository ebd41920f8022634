import json
import test_tabs { BrowserTab, css, open_tab }
import ../rules/examples { booth, empty_site }
import ../rules/geometry { Bounds, distance, point }
import ../rules/helpers { two_lanes }
import ../rules/plan { Plan }
import ../rules/routes { add_route }
import ./steps {
  choose_file, choose_from_examples, choose_route, click_at, drag, enter, gate_of, open_plan,
  open_route_of, plan_in, points_of, save_from_another_tab, select_entry, start_drag,
}

with test_tabs

fn draw(tool: Str, places: [(F64, F64)]) -> BrowserTab {
  tab = open_plan(empty_site)
  tab.click(tool)
  for (x, y) in places { click_at(tab, x, y) }
  tab
}

test "a booth that's dragged out across the route is hit" {
  tab = draw("Booth", [])
  drag(tab, (24.0, 4.0), (20.0, 1.0))
  booth = Bounds.around(points_of(tab, ".hit .booth"))
  expect distance(booth.low, point(20.0, 1.0)) < 0.1
    and distance(booth.high, point(24.0, 4.0)) < 0.1

  tab.press("b")
  click_at(tab, 30.0, -8.0)
  expect tab.texts(css(".name")) == ["Booth", "Booth 2"]
}

test "a booth with no width isn't added, and the page says why" {
  tab = draw("Booth", [])
  start_drag(tab, (24.0, 4.0), (10.0, 4.0))
  expect tab.is_visible("Each side of a booth has to be from 0.2 to 100 m.")
  tab.pointer_up()
  expect tab.count(css(".obstacle")) == 0 and tab.is_disabled("Undo")
}

test "a curb ends at Finish, at Enter or at a second click, and closes into an island" {
  tab = draw("Curb", [(10.0, 4.0), (30.0, 4.0), (30.0, 9.0)])
  way = each(0..4)
  match way {
    0 => tab.click("Finish")
    1 => tab.press("enter")
    2 => click_at(tab, 30.0, 9.0)
    else => click_at(tab, 10.0, 4.0)
  }

  expect tab.texts(css(".name")) == [if way == 3 { "Island" } else { "Curb" }]
  expect points_of(tab, ".curb").size == if way == 3 { 4 } else { 3 }
}

test "a click on an island's last side selects the island, and no corner past its last" {
  tab = draw("Curb", [(10.0, 4.0), (30.0, 4.0), (30.0, 10.0), (10.0, 4.0)])
  click_at(tab, 20.0, 7.0)
  tab.press("delete")
  expect tab.count(css(".obstacle")) == 0
}

test "a line that's half drawn can lose a point, or be dropped" {
  tab = draw(each("Curb", "Route"), [(10.0, 4.0), (30.0, 4.0)])
  tab.press("backspace")
  tab.press("enter")
  expect tab.count(css(".sketch-point")) == 1 and tab.is_disabled("Finish")
  tab.press("escape")
  expect tab.count(css(".sketch-point, .obstacle")) == 0 and tab.is_disabled("Undo")
}

test "a new route replaces the old one" {
  tab = draw("Route", [(40.0, 10.0), (20.0, 5.0), (0.0, 10.0)])
  tab.click("Finish")
  expect tab.count(css(".waypoint")) == 3
  expect distance(points_of(tab, ".route")[0], point(40.0, 10.0)) < 0.1
}

const corners = [(10.0, 4.0), (30.0, 4.0), (30.0, 9.0)]

test "Undo takes back one point of a half-drawn line, by its button as by its key" {
  tab = draw("Booth", [(30.0, -8.0)])
  tab.click("Curb")
  for (x, y) in corners { click_at(tab, x, y) }
  if each(true, false) { tab.click("Undo") } else { tab.press("ctrl+z") }
  expect tab.count(css(".sketch-point")) == 2 and tab.count(css(".booth")) == 1
}

test "a half-drawn line is finished, and not lost, on turning to something else" {
  set_time_limit(120s)
  tool = each("Curb", "Route")
  tab = draw(tool, corners)
  tab.click("Site")
  tab.click(
    each("Select", "Route", "Curb", "Booth", "Add a booth", css(".entry", showing: "Point 2"))
  )
  expect tab.texts(css("#obstacles .entry", showing: "Curb"))
    == if tool == "Curb" { ["Curb Curb, 3 points"] } else { [] }
  expect tab.count(css("#waypoints .entry")) == if tool == "Curb" { 2 } else { 3 }
}

test "a half-drawn line outlasts any swap of the plan" {
  set_time_limit(120s)
  tab = draw("Booth", [(30.0, -8.0)])
  tab.click("Undo")
  tab.click("Curb")
  for (x, y) in corners { click_at(tab, x, y) }
  match each(0..3) {
    0 => tab.click("Redo")
    1 => save_from_another_tab(tab, examples.chicane)
    else => choose_from_examples(tab, "Security chicane")
  }

  expect tab.count(css(".booth")) > 0 and tab.count(css(".sketch-point")) == 3
}

test "the browser asks before a half-drawn line is left" {
  (tab, is_finished) = (draw("Curb", corners), each(false, true))
  if is_finished { tab.click("Finish") }
  tab.reload()
  expect tab.browser_messages().has("Leave site?") == not is_finished
}

// Begins a route of three points, with Out open.
fn draw_for_out(tab: BrowserTab) {
  choose_route(tab, "Out")
  tab.click("Route")
  for (x, y) in corners { click_at(tab, x, y) }
}

// Each route's name, and how many points it has.
fn routes_in(tab: BrowserTab) -> Text {
  plan_in(tab).routes.map(it => "{it.name}: {it.route.waypoints.size}").join(", ")
}

test "a half-drawn route is finished where it began, on opening, copying or renaming a route" {
  set_time_limit(120s)
  tab = open_plan(two_lanes())
  tab.click("Routes")
  draw_for_out(tab)
  (way, routes, opened) = each(
    (0, "In: 2, Out: 3", "In"),
    (1, "In: 2, Out: 3, Route 1: 3", "Route 1"),
    (2, "In: 2, Exit: 3", "Exit"),
  )

  match way {
    0 => choose_route(tab, "In")
    1 => tab.click("Copy")
    else => enter(tab, "Route name", "Exit")
  }

  expect routes_in(tab) == routes and open_route_of(tab) == opened
  expect tab.count(css(".sketch-point")) == 0
}

test "a half-drawn route doesn't go to a route that Redo opens" {
  tab = open_plan(two_lanes())
  drag(tab, (50.0, 0.0), (45.0, 0.0))
  tab.click("Undo")
  draw_for_out(tab)
  tab.click("Redo")
  expect open_route_of(tab) == "In"
  tab.click("Finish")
  expect routes_in(tab) == "In: 2, Out: 3" and open_route_of(tab) == "Out"
}

test "a half-drawn route is a new one if another tab removes its own" {
  tab = open_plan(two_lanes())
  draw_for_out(tab)
  (left, routes) = each((0, "In: 2, Route 1: 3"), (1, "Out: 3"))
  save_from_another_tab(tab, Plan { ..two_lanes(), routes: [two_lanes().routes[left]] })
  tab.click("Finish")
  expect routes_in(tab) == routes
    and tab.count(css(".toast", showing: "is a new route")) == 1 - left
}

// What another tab does to Out.
type OutChange = turns | renames | unticks

test "the page says why a line is a new route, and says nothing if it isn't one" {
  set_time_limit(120s)
  (change, routes, messages): (OutChange, Text, List<Text>) = each(
    (
      :turns,
      "In: 2, Out: 2, Route 1: 3",
      ["“Out” has been replaced or changed, so your line is a new route."],
    ),
    (
      :renames,
      "In: 2, Exit: 2, Route 1: 3",
      ["“Out” is no longer in the plan, so your line is a new route."],
    ),
    (:unticks, "In: 2, Out: 3", []),
  )

  var theirs = two_lanes()
  match change {
    :turns => theirs.routes[1].route.change(points => points[0].bearing = 260.0)
    :renames => theirs.routes[1].name = "Exit"
    :unticks => {
      theirs.routes[1].ticks = [false]
      theirs.obstacles = [booth("Kiosk", 30.0, 3.5, 4.0, 2.0)]
    }
  }

  tab = open_plan(two_lanes())
  choose_route(tab, "Out")
  tab.click("Route")
  for east in [10.0, 20.0, 30.0] { click_at(tab, east, 9.0) }
  save_from_another_tab(tab, theirs)
  tab.click("Finish")
  expect routes_in(tab) == routes

  // The cross is a message's Dismiss button.
  expect tab.texts(css(".toast")) == messages.map(it => "{it} ×")
  expect plan_in(tab).routes[1].ticks == [change != :unticks]
  expect plan_in(tab).obstacles == theirs.obstacles
}

test "a line that began at Tema is a new route in the chicane, whether that's opened or redone" {
  set_time_limit(120s)
  (tab, is_redone) = (open_tab("/"), each(false, true))
  if is_redone {
    choose_from_examples(tab, "Security chicane")
    for label in ["Undo", "Dismiss"] { tab.click(label) }
  }

  tab.click("Route")
  for east in [0.0, 30.0] { click_at(tab, east, 20.0) }
  if is_redone { tab.click("Redo") } else { choose_from_examples(tab, "Security chicane") }

  tab.click("Select")
  expect routes_in(tab) == "Route 1: 5, Route 2: 2" and open_route_of(tab) == "Route 2"
  expect gate_of(tab)[1] == "Route 1 Passes 1.25 m"
  expect tab.count(css(".toast", showing: "is a new route")) == 1
}

// What can be done in this tab, to the plan's last route or to the whole plan.
type OwnStep = move | rename | remove | duplicate | open_example | open_file

// What can happen under a line, besides Redo.
type Upset = opens_example | opens_file | tab_moves_first | tab_moves_last | tab_replaces_last

// The line begins on the last of these, whose name an example has too, and a new route would take.
fn lanes() -> Plan {
  var plan = two_lanes()
  plan.routes[1].name = "Route 1"
  plan
}

fn take_step(tab: BrowserTab, step: OwnStep) {
  match step {
    :move => {
      select_entry(tab, "Point 2")
      enter(tab, "South (m)", "9")
    }
    :rename => {
      tab.click("Routes")
      enter(tab, "Route name", "Exit")
    }
    :remove => for label in ["Routes", "Remove route"] { tab.click(label) }
    :duplicate => for label in ["Routes", "Copy"] { tab.click(label) }
    :open_example => choose_from_examples(tab, "Empty site")
    :open_file => choose_file(tab, json.encode(lanes()))
  }
}

fn upset(tab: BrowserTab, how: Upset) {
  var plan = plan_in(tab)
  last = plan.routes.size - 1
  match how {
    :opens_example => return take_step(tab, :open_example)
    :opens_file => return take_step(tab, :open_file)
    :tab_moves_first | :tab_moves_last => {
      route = if how == :tab_moves_first { 0 } else { last }
      plan.routes[route].route.change(points => points[0].place = point(-5.0, 1.0))
    }

    // The name leaves the plan, and a route that has it then may be any other.
    :tab_replaces_last => {
      name = replace(edit plan.routes[last].name, "Gone")
      save_from_another_tab(tab, plan)
      plan.routes[last].name = name
    }
  }

  save_from_another_tab(tab, plan)
}

// Any two steps and an upset would do, but each run takes seconds.
test "whatever happens under a line, it replaces the route where it began, or else none" {
  set_time_limit(180s)
  (redone, later): (List<OwnStep>, Upset?) = each(
    ([], :opens_example),
    ([], :opens_file),
    ([], :tab_moves_last),
    ([], :tab_replaces_last),
    ([:open_example], none),
    ([:open_file, :move], none),
    ([:rename, :duplicate], none),
    ([:remove, :duplicate], none),
    ([:duplicate, :remove], none),
    ([:duplicate], :tab_moves_last),
    ([:move], :tab_moves_first),
  )

  tab = open_plan(lanes())
  var is_lost = false
  for step in redone {
    routes = plan_in(tab).routes
    if routes.size > 1 { choose_route(tab, routes[routes.size - 1].name) }
    is_on_last = routes.size == 2
    is_lost =
      is_lost or step is :open_example | :open_file or (is_on_last and step is :rename | :remove)
    take_step(tab, step)
  }

  while tab.is_enabled("Undo") { tab.click("Undo") }
  choose_route(tab, "Route 1")
  tab.click("Route")
  for (x, y) in [(10.0, 4.0), (20.0, 4.0), (30.0, 4.0)] { click_at(tab, x, y) }
  while tab.is_enabled("Redo") { tab.click("Redo") }
  if later is some(how) {
    is_on_last = plan_in(tab).routes.size == 2
    is_lost =
      is_lost or how is :opens_example | :opens_file or (is_on_last and how != :tab_moves_first)
    upset(tab, how)
  }

  before = plan_in(tab).routes
  tab.click("Finish")
  after = plan_in(tab).routes
  drawn = if is_lost { before.size } else { 1 }
  expect after.size == before.size + (if is_lost { 1 } else { 0 })
  expect after[drawn].route.waypoints.size == 3
  for index, route in before { expect index == drawn or after[index] == route }
  expect tab.is_visible(css(".toast", showing: "is a new route")) == is_lost
}

test "a line whose route has been replaced is refused if it would be a ninth" {
  var full = lanes()
  for _ in 0..6 { add_route(edit full, full.routes[0].route, 0) }
  tab = draw("Route", corners)
  choose_file(tab, json.encode(full))
  tab.click("Finish")
  expect tab.is_visible("A plan can have up to 8 routes.") and plan_in(tab) == full
  expect tab.count(css(".sketch-point")) == 3
}

test "a line that begins after a plan is opened replaces that plan's route" {
  tab = draw("Route", [(10.0, 4.0)])
  choose_from_examples(tab, "Security chicane")
  tab.click("Undo")
  for east in [0.0, 10.0, 20.0] { click_at(tab, east, 0.0) }
  tab.click("Finish")
  expect routes_in(tab) == "Route 1: 3" and plan_in(tab).name == "Security chicane"
}

test "a half-drawn curb carries on when another route opens" {
  tab = open_plan(two_lanes())
  tab.click("Curb")
  for (x, y) in corners { click_at(tab, x, y) }
  choose_route(tab, "Out")
  expect tab.count(css(".sketch-point")) == 3 and tab.is_enabled("Finish")
}
