import test_tabs { BrowserTab, becomes_true, css, open_tab, role, wait }
import ../rules/helpers { lane, two_lanes }
import ../rules/plan { NamedRoute, Plan }
import ../rules/routes { add_route }
import ./steps {
  choose_route, copy_reversed, enter, gaps_of, gate_of, map, open_plan, open_route_of, points_of,
  save_from_another_tab, saved_plan, search, select_entry, slider, start_drag, trailer_width,
}

with test_tabs

// The gate's verdict, after the class that colors it.
fn colored_gate_of(tab: BrowserTab) -> Text {
  tone = ["bad", "neutral", "tight", "good"].first_where(it => tab.count(css(".gate.{it}")) == 1)
  "{tone else "none"}: {gate_of(tab)[0]}"
}

fn tick_container(tab: BrowserTab) {
  tab.click("Vehicles")
  tab.click(role(:checkbox, "40 ft container"))
}

test "the gate gives the worst result, as two lanes get worse and worse" {
  set_time_limit(120s)
  tab = open_plan(two_lanes())
  expect colored_gate_of(tab) == "good: Every route passes"
  expect gate_of(tab)[1..] == ["In Passes 1.25 m", "Out Passes 1.25 m"]

  select_entry(tab, "Kiosk")
  expect gaps_of(tab) == ["In 1.25 m", "Out 1.25 m"]
  enter(tab, "South (m)", "4.6")
  expect gaps_of(tab) == ["In 2.35 m", "Out 0.15 m"]
  expect colored_gate_of(tab) == "tight: Every route passes, but 1 is tight"
  expect gate_of(tab)[1..] == ["In Passes 2.35 m", "Out Tight 0.15 m"]

  tab.click("Add a booth")
  for (field, text) in [("Width (m)", "2"), ("East (m)", "69.45"), ("South (m)", "0")] {
    enter(tab, field, text)
  }

  expect colored_gate_of(tab) == "tight: Every route passes, but 1 stops short"
  expect gaps_of(tab) == ["In 5 m or more", "Out 5 m or more"]

  choose_route(tab, "Out")
  tick_container(tab)
  expect colored_gate_of(tab) == "neutral: 1 of 2 routes has no vehicle"
  expect gate_of(tab)[1..] == ["In Stops short 2.35 m", "Out No vehicle –"]

  select_entry(tab, "Kiosk")
  expect gaps_of(tab) == ["In 2.35 m", "Out No vehicle"]
  enter(tab, "South (m)", "2")
  expect colored_gate_of(tab) == "bad: 1 of 2 routes fails"

  tick_container(tab)
  enter(tab, "Width (m)", "10")
  expect colored_gate_of(tab) == "bad: 2 of 2 routes fail"
  expect gate_of(tab)[1..] == ["In Fails Contact", "Out Fails Contact"]
}

test "Tema's booth has to be placed for both ways through the gate" {
  set_time_limit(120s)
  tab = open_tab("/")
  copy_reversed(tab)
  choose_route(tab, "Route 1")
  select_entry(tab, "Inspection booth")
  enter(tab, "East (m)", "31.2")
  expect tab.texts(css(".verdict.good h2")) == ["Route passes"]
  expect colored_gate_of(tab) == "bad: 1 of 2 routes fails"
  expect gaps_of(tab) == ["Route 1 0.53 m", "Route 2 Contact"]
  choose_route(tab, "Route 2")
  expect tab.texts(css(".verdict p"))
    == ["First collision: 40 ft container hits Inspection booth, 47.2 m along."]

  enter(tab, "East (m)", "23.8")
  enter(tab, "South (m)", "-2")
  expect gaps_of(tab) == ["Route 1 0.58 m", "Route 2 1.39 m"]
  expect colored_gate_of(tab) == "good: Every route passes"
}

test "choosing a route opens it, which is no change and doesn't reach another tab" {
  (tab, other) = (open_plan(two_lanes(south: 2.0)), open_tab("/"))
  expect tab.texts(css(".verdict :is(small, h2)")) == ["In", "Route fails"]
  tab.type(slider, "3")
  select_entry(tab, "Point 2")
  tab.press_in(css(".row-link", text: "Out"), "enter")
  expect tab.texts(css(".verdict :is(small, h2)")) == ["Out", "Route passes"]
  expect points_of(tab, ".route").all(it => it.y == 7.0) and tab.count(css(".hit, .inspector")) == 0
  expect tab.texts(css(".readings dd"))[1] == "2.75 m"
  expect tab.is_disabled("Undo") and saved_plan(tab) == two_lanes(south: 2.0)
  expect open_route_of(tab) == "Out" and open_route_of(other) == "In"
}

test "while an obstacle is dragged, the gate and the other routes wait" {
  tab = open_plan(two_lanes())
  start_drag(tab, (25.0, 3.5), (25.0, 6.0))
  expect colored_gate_of(tab) == "neutral: Waiting for the drag to end…"
  expect gate_of(tab)[1].starts_with("In Passes 3.7") and gate_of(tab)[2] == "Out Waiting… –"
  expect gaps_of(tab)[0].starts_with("In 3.7") and gaps_of(tab)[1] == "Out Waiting…"
  is_kept = each(true, false)
  if is_kept { tab.pointer_up() } else { tab.press("escape") }
  expect gate_of(tab)[0] == if is_kept { "1 of 2 routes fails" } else { "Every route passes" }
}

test "while a route is dragged, the gate follows it and the other keeps its result" {
  tab = open_plan(two_lanes())
  start_drag(tab, (25.0, 0.0), (25.0, 3.0))
  expect gate_of(tab) == ["1 of 2 routes fails", "In Fails Contact", "Out Passes 1.25 m"]
  tab.pointer_up()
  expect saved_plan(tab).map(it => it.routes[1]) == two_lanes().routes[1]
}

test "a search mends the open route, and leaves the other as it was" {
  set_time_limit(120s)
  tab = open_plan(two_lanes(south: 5.0))
  choose_route(tab, "Out")
  tab.click("Find a way through")
  expect becomes_true(60s, () => gate_of(tab)[0] == "Every route passes")
  expect saved_plan(tab).map(it => it.routes[0]) == two_lanes().routes[0]
    and open_route_of(tab) == "Out"
}

test "more room for one of two tight routes leaves the gate with one" {
  set_time_limit(120s)
  tab = open_plan(lane())
  for control in ["Routes", "Copy"] { tab.click(control) }
  expect gate_of(tab)[0] == "Every route passes, but 2 are tight"
    and open_route_of(tab) == "Route 2"
  search(tab, "Find more room")
  expect gate_of(tab)[..2] == ["Every route passes, but 1 is tight", "Route 1 Tight 0.15 m"]
  expect saved_plan(tab).map(it => it.routes[0]) == lane().routes[0]
}

test "opening another route stops a search, even if the first is opened again" {
  set_time_limit(120s)
  tab = open_plan(two_lanes(south: 2.0))
  tab.set_frame_rate(1)
  tab.click("Find a way through")
  expect tab.count(css(".trial")) == 1
  for name in ["Out", "In"][..each(1, 2)] { choose_route(tab, name) }
  expect tab.count(css(".trial")) == 0
  wait(200s)
  expect saved_plan(tab) == two_lanes(south: 2.0)
}

test "after another tab's change, the route of that name stays open, or else the first opens" {
  tab = open_plan(two_lanes())
  choose_route(tab, "Out")
  [way_in, way_out] = two_lanes().routes else panic("there are two")
  spare = NamedRoute { ..way_in, name: "Spare" }
  changes: List<(List<NamedRoute>, Text)> = [
    ([spare, way_in, way_out], "Out"),
    ([way_out, way_in], "Out"),
    ([spare, way_in], "Spare"),
    ([way_out, spare], "Spare"),
  ]

  for (routes, opened) in changes {
    save_from_another_tab(tab, Plan { ..two_lanes(south: 2.0), routes })
    expect open_route_of(tab) == opened and colored_gate_of(tab).starts_with("bad")
  }
}

test "the gate follows a closed route through every change to what the routes share" {
  set_time_limit(120s)
  (tab, other) = (open_plan(two_lanes(south: 4.0)), open_tab("/"))
  green: List<Text> = ["Every route passes", "In Passes 1.75 m", "Out Passes 0.75 m"]
  expect gate_of(tab) == green and gate_of(other) == green
  is_vehicle = each(true, false)
  if is_vehicle {
    for control in ["Vehicles", "Edit 40 ft container"] { tab.click(control) }
    enter(tab, trailer_width, "4.2")
  } else {
    tab.click("Site")
    enter(tab, "Wanted clearance (m)", "1")
  }

  changed = if is_vehicle { "1 of 2 routes fails" } else { "Every route passes, but 1 is tight" }
  expect gate_of(tab)[0] == changed and gate_of(other)[0] == changed
  tab.click("Undo")
  expect gate_of(tab) == green and gate_of(other) == green
}

fn eight_lanes() -> Plan {
  var plan = lane()
  for _ in 0..7 { add_route(edit plan, copy plan.routes[0].route, 0) }
  plan
}

// The open route's line is all in the list's box, and isn't under its heading.
fn shows_open_line(tab: BrowserTab) -> Bool {
  line = tab.bounding_box(css(".gate tr:has([aria-current=true])"))
  list = tab.bounding_box(css(".route-list"))
  heading = tab.bounding_box(css(".gate th:first-child"))
  line.y >= heading.y + heading.height - 1.0 and line.y + line.height <= list.y + list.height + 1.0
}

test "the open route's line stays in sight when the list has to scroll" {
  set_time_limit(120s)
  tab = open_plan(eight_lanes())
  tab.resize(1366, 768)
  choose_route(tab, "Route 8")
  select_entry(tab, "Kiosk")
  expect tab.bounding_box(css(".route-list")).height < tab.bounding_box(css(".gate tbody")).height
  expect becomes_true(1s, () => shows_open_line(tab))

  // Another tab moves the open route to the top, and then back.
  for routes in [eight_lanes().routes.reversed(), eight_lanes().routes] {
    tab.resize(1366, 520)
    save_from_another_tab(tab, Plan { ..eight_lanes(), routes })
    expect becomes_true(1s, () => shows_open_line(tab)) and open_route_of(tab) == "Route 8"
  }
}

test "on a phone, opening a route leaves the page where it is" {
  set_time_limit(120s)
  tab = open_plan(eight_lanes())
  tab.resize(390, 500)
  before = tab.bounding_box(map)
  save_from_another_tab(tab, Plan { ..lane(), routes: eight_lanes().routes.reversed() })
  wait(1s)
  expect gate_of(tab)[8].starts_with("Route 1") and open_route_of(tab) == "Route 1"
  expect tab.bounding_box(map) == before
}

test "each least gap is nearer to its own route's name than to the next one's" {
  set_time_limit(120s)
  var plan = eight_lanes()
  plan.routes[0].name = "In"
  plan.routes[2].name = "To the inspection yard and back"
  tab = open_plan(plan)
  select_entry(tab, "Kiosk")
  for width in [1366, 390] {
    tab.resize(width, 768)
    names = tab.bounding_boxes(css(".route-gaps dt"))
    figures = tab.bounding_boxes(css(".route-gaps dd"))
    expect figures.size == 8
    for left in 0..8 by 2 {
      (own, figure, next) = (names[left], figures[left], names[left + 1])
      expect 2.0 * (figure.x - own.x - own.width) < next.x - figure.x - figure.width
    }
  }
}
