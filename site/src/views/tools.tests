import json
import test_tabs { BrowserTab, css }
import ../rules/examples { empty_site }
import ../rules/geometry { Bounds, distance, point }
import ./steps { click_at, drag, open_plan, points_of, start_drag }

with test_tabs

fn draw(tool: Str, places: [(F64, F64)]) -> BrowserTab {
  tab = open_plan(empty_site)
  tab.click(tool)
  for (x, y) in places { click_at(tab, x, y) }
  tab
}

test "a booth that's dragged out across the route is hit" {
  tab = draw("Booth", [])
  drag(tab, (24.0, 4.0), (20.0, 1.0))
  booth = Bounds.around(points_of(tab, ".hit .booth"))
  expect distance(booth.low, point(20.0, 1.0)) < 0.1
    and distance(booth.high, point(24.0, 4.0)) < 0.1

  tab.press("b")
  click_at(tab, 30.0, -8.0)
  expect tab.texts(css(".name")) == ["Booth", "Booth 2"]
}

test "a booth with no width isn't added, and the page says why" {
  tab = draw("Booth", [])
  start_drag(tab, (24.0, 4.0), (10.0, 4.0))
  expect tab.is_visible("Each side of a booth has to be from 0.2 to 100 m.")
  tab.pointer_up()
  expect tab.count(css(".obstacle")) == 0 and tab.is_disabled("Undo")
}

test "a curb ends at Finish, at Enter or at a second click, and closes into an island" {
  tab = draw("Curb", [(10.0, 4.0), (30.0, 4.0), (30.0, 9.0)])
  way = each(0..4)
  match way {
    0 => tab.click("Finish")
    1 => tab.press("enter")
    2 => click_at(tab, 30.0, 9.0)
    else => click_at(tab, 10.0, 4.0)
  }

  expect tab.texts(css(".name")) == [if way == 3 { "Island" } else { "Curb" }]
  expect points_of(tab, ".curb").size == if way == 3 { 4 } else { 3 }
}

test "a click on an island's last side selects the island, and no corner past its last" {
  tab = draw("Curb", [(10.0, 4.0), (30.0, 4.0), (30.0, 10.0), (10.0, 4.0)])
  click_at(tab, 20.0, 7.0)
  tab.press("delete")
  expect tab.count(css(".obstacle")) == 0
}

test "a line that's half drawn can lose a point, or be dropped" {
  tab = draw(each("Curb", "Route"), [(10.0, 4.0), (30.0, 4.0)])
  tab.press("backspace")
  tab.press("enter")
  expect tab.count(css(".sketch-point")) == 1 and tab.is_disabled("Finish")
  tab.press("escape")
  expect tab.count(css(".sketch-point, .obstacle")) == 0 and tab.is_disabled("Undo")
}

test "a new route replaces the old one" {
  tab = draw("Route", [(40.0, 10.0), (20.0, 5.0), (0.0, 10.0)])
  tab.click("Finish")
  expect tab.count(css(".waypoint")) == 3
  expect distance(points_of(tab, ".route")[0], point(40.0, 10.0)) < 0.1
}

const corners = [(10.0, 4.0), (30.0, 4.0), (30.0, 9.0)]

test "Undo takes back one point of a half-drawn line, by its button as by its key" {
  tab = draw("Booth", [(30.0, -8.0)])
  tab.click("Curb")
  for (x, y) in corners { click_at(tab, x, y) }
  if each(true, false) { tab.click("Undo") } else { tab.press("ctrl+z") }
  expect tab.count(css(".sketch-point")) == 2 and tab.count(css(".booth")) == 1
}

test "a half-drawn line is finished, and not lost, on turning to something else" {
  set_time_limit(120s)
  tool = each("Curb", "Route")
  tab = draw(tool, corners)
  tab.click("Site")
  tab.click(
    each("Select", "Route", "Curb", "Booth", "Add a booth", css(".entry", showing: "Point 2"))
  )
  expect tab.texts(css("#obstacles .entry", showing: "Curb"))
    == if tool == "Curb" { ["Curb Curb, 3 points"] } else { [] }
  expect tab.count(css("#waypoints .entry")) == if tool == "Curb" { 2 } else { 3 }
}

test "a half-drawn line outlasts any swap of the plan" {
  set_time_limit(120s)
  tab = draw("Booth", [(30.0, -8.0)])
  tab.click("Undo")
  tab.click("Curb")
  for (x, y) in corners { click_at(tab, x, y) }
  match each(0..3) {
    0 => tab.click("Redo")
    1 => tab.store(:local, "plan", json.encode(examples.chicane))
    else => for label in ["Examples", "Security chicane"] { tab.click(label) }
  }

  expect tab.count(css(".booth")) > 0 and tab.count(css(".sketch-point")) == 3
}

test "the browser asks before a half-drawn line is left" {
  (tab, is_finished) = (draw("Curb", corners), each(false, true))
  if is_finished { tab.click("Finish") }
  tab.reload()
  expect tab.browser_messages().has("Leave site?") == not is_finished
}
