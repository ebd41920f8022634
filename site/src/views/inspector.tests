import test_tabs { BrowserTab, becomes_true, css, wait }
import ../rules/examples { booth, curb, empty_site }
import ../rules/plan { Plan }
import ./steps { click_at, enter, map, open_plan, points_of, select_entry }

with test_tabs

fn open_selecting(name: Str) -> BrowserTab {
  obstacles = [
    booth("Booth", 20.0, 3.0, 4.0, 2.0),
    curb("Wall", [(0.0, -5.0), (30.0, -5.0), (30.0, -12.0)]),
  ]
  tab = open_plan(Plan { ..empty_site, obstacles })
  select_entry(tab, name)
  tab
}

test "a booth's measurements change the clearance" {
  tab = open_selecting("Booth")
  enter(tab, "Name", "Bravo cabin")
  for (field, text, gap) in [
    ("South (m)", "4", "1.75"), ("Width (m)", "3", "1.25"), ("Bearing (°)", "0", "0.75"),
    ("Length (m)", "5", "0.25"),
  ] {
    enter(tab, field, text)
    expect tab.texts(css(".verdict p"))
      == ["40 ft container comes closest, {gap} m from Bravo cabin."]
  }

  expect tab.texts(css("#obstacles .entry")) == ["Bravo cabin 5 × 3 m", "Wall Curb, 3 points"]
  enter(tab, "Wanted clearance (m)", "0.2")
  expect tab.texts(css(".verdict h2")) == ["Route passes"]
}

test "an entry that makes no sense changes nothing" {
  tab = open_selecting("Booth")
  for (field, text) in [
    ("Width (m)", "0"), ("Length (m)", "wide"), ("South (m)", ""), ("Name", " "),
    ("East (m)", "5000"),
  ] {
    enter(tab, field, text)
  }

  expect tab.is_visible(
    "The site ends 1,000 m from its middle. East and South have to be from -1,000 to 1,000 m."
  )
  expect tab.is_disabled("Undo") and tab.value("East (m)") == "20" and tab.value("Width (m)") == "2"
}

test "an entry that's left by a click on the map goes to what it was typed for" {
  tab = open_selecting("Booth")
  tab.type("Name", "Kiosk")
  click_at(tab, 10.0, -5.0)
  expect tab.texts(css(".name")) == ["Kiosk", "Wall"] and tab.value("Name") == "Wall"
}

test "a curb's corner is placed, rounded and removed" {
  tab = open_selecting("Wall")
  click_at(tab, 30.0, -5.0)
  enter(tab, "Corner radius (m)", "2")
  expect points_of(tab, ".curb")[1] == point(28.0, -5.0)
  enter(tab, "South (m)", "3")
  expect tab.count(css(".hit .curb")) == 1
  tab.click("Remove corner")
  expect points_of(tab, ".curb") == [point(0.0, -5.0), point(30.0, -12.0)]
}

test "a route point's heading is set, and freed again" {
  tab = open_selecting("Point 2")
  enter(tab, "Heading (°)", "100")
  expect points_of(tab, ".route").any(it => it.y < -1.0)
  enter(tab, "Heading (°)", "")
  expect points_of(tab, ".route").all(it => it.y == 0.0)
}

test "a width that's left by a tap on the ground counts in the verdict" {
  tab = open_selecting("Booth")
  tab.type("Width (m)", "6")
  tab.finger_down(map, 10.0, 8.0)
  tab.finger_up()
  expect tab.texts(css(".verdict h2")) == ["Route fails"]
}

test "an entry is kept whatever a finger does next on the map, and the finger has its way" {
  set_time_limit(120s)
  tab = open_selecting("Booth")
  tab.type("Width (m)", "6")
  (x, y, dragged, selected) = each(
    (10.0, -5.0, 0.0, "Wall"),
    (10.0, -5.0, 2.0, "Wall"),
    (50.0, 0.0, 0.0, "Route point 2"),
    (35.0, 0.0, 2.0, "Route point 2"),
    (20.0, 3.0, 2.0, "Booth"),
    (10.0, 8.0, 2.0, "Booth"),
  )

  tab.finger_down(map, x, y)
  tab.finger_move(map, x, y + dragged)
  tab.finger_up()
  expect tab.texts(css("#obstacles .entry"))[0] == "Booth 4 × 6 m"
  expect tab.texts(css(".inspector strong")) == [selected]
}

test "an entry is kept if a search ends while it's being typed" {
  set_time_limit(120s)
  tab = open_blocked_route()
  click_at(tab, 25.0, 2.0)
  tab.click("Find a way through")
  tab.type("Name", "Kiosk")
  expect tab.is_visible("Route fails")
  expect becomes_true(200s, () => tab.is_visible("Route passes"))
  tab.press("enter")
  expect tab.texts(css(".name")) == ["Kiosk"]
}

// A frame takes a second, so that a search is slow enough to type in.
fn open_blocked_route() -> BrowserTab {
  tab = open_plan(Plan { ..empty_site, obstacles: [booth("Booth", 25.0, 2.0, 4.0, 2.0)] })
  tab.set_frame_rate(1)
  tab
}

test "typing a route point's East stops a search, and the entry counts" {
  set_time_limit(120s)
  tab = open_blocked_route()
  click_at(tab, 50.0, 0.0)
  tab.click("Find a way through")
  expect tab.is_visible("Stop searching")
  tab.type("East (m)", "60")
  expect not tab.is_visible("Stop searching")
  wait(200s)
  tab.press("enter")
  expect tab.count(css(".waypoint")) == 2 and points_of(tab, ".route").last() == point(60.0, 0.0)
}

test "every field keeps what's being typed, however long a search goes on" {
  set_time_limit(120s)
  (selected, field, text) = each(
    ("Point 2", "East (m)", "-"),
    ("Point 2", "South (m)", "0.5"),
    ("Point 1", "Heading (°)", "91"),
    ("Point 2", "Plan name", "Gate"),
    ("Point 2", "Wanted clearance (m)", "0."),
    ("Booth", "South (m)", "-"),
  )

  tab = open_blocked_route()
  select_entry(tab, selected)
  tab.click("Find a way through")
  tab.type(field, text)
  expect becomes_true(200s, () => not tab.is_visible("Stop searching"))
  expect tab.value(field) == text and tab.is_focused(field)
}

// On some touch screens, a button that's tapped leaves the focus where it was.
test "an entry that was typed before a search began counts in it" {
  set_time_limit(120s)
  tab = open_blocked_route()
  click_at(tab, 50.0, 0.0)
  tab.type("East (m)", "60")
  tab.fire_event("Find a way through", "click")
  expect becomes_true(200s, () => tab.is_visible("Route passes"))
  expect points_of(tab, ".route").last() == point(60.0, 0.0)
}

test "a booth's width or bearing that's out of range is told its range" {
  (field, text, range) =
    each(("Width (m)", "-1", "0.2 to 100 m"), ("Bearing (°)", "400", "0° to 360°"))
  tab = open_selecting("Booth")
  enter(tab, field, text)
  expect tab.has_text(css("body"), range) and tab.is_disabled("Undo")
}
