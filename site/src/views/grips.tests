import test_tabs { BrowserTab, css, open_tab }
import ../rules/examples
import ../rules/geometry { distance, point }
import ./steps { click_at, drag, map, open_plan, points_of, start_drag }

with test_tabs

fn passes_through(tab: BrowserTab, x: F64, y: F64) -> Bool {
  points_of(tab, ".route").any(it => distance(it, point(x, y)) < 0.15)
}

test "pulling the line adds a point, as one step that's saved and can be undone" {
  tab = open_plan(examples.empty_site)
  start_drag(tab, (25.0, 0.0), (25.0, 3.0))
  tab.point_at(map, 25.0, 6.0)
  tab.pointer_up()
  expect tab.count(css(".waypoint")) == 3 and passes_through(tab, 25.0, 6.0)
  tab.click("Undo")
  expect passes_through(tab, 25.0, 0.0) and tab.is_disabled("Undo")
  tab.press("ctrl+shift+z")
  tab.reload()
  expect passes_through(tab, 25.0, 6.0)
}

test "Escape or Undo in the middle of a drag takes back just that drag" {
  tab = open_plan(examples.empty_site)
  drag(tab, (50.0, 0.0), (40.0, 0.0))
  start_drag(tab, (25.0, 0.0), (25.0, 6.0))
  tab.press("delete")
  tab.press(each("escape", "ctrl+z"))
  tab.point_at(map, 25.0, 8.0)
  tab.pointer_up()
  expect tab.count(css(".waypoint")) == 2 and tab.count(css(".grip.chosen")) == 0
  expect passes_through(tab, 25.0, 0.0) and not passes_through(tab, 45.0, 0.0)
}

test "a drag is dropped if the touch is interrupted, or a second finger lands" {
  tab = open_plan(examples.empty_site)
  tab.finger_down(map, 50.0, 0.0)
  tab.finger_move(map, 45.0, 8.0)
  expect passes_through(tab, 45.0, 8.0)
  if each(true, false) {
    tab.cancel_touch()
  } else {
    tab.finger_down(map, 20.0, 10.0, finger: 2)
    tab.finger_up()
    tab.finger_up(finger: 2)
  }

  expect passes_through(tab, 50.0, 0.0) and tab.is_disabled("Undo")
}

test "the arrows move the selected point, and a route can't lose its end" {
  tab = open_plan(examples.empty_site)
  click_at(tab, 50.0, 0.0)
  expect tab.is_disabled("Undo")
  tab.press("down")
  tab.press("shift+left")
  expect points_of(tab, ".route").last() == point(49.0, 0.1)
  tab.press("delete")
  expect tab.is_visible("A route needs a start and an end.")
}

test "another tab's change ends a drag, and can't be undone from here" {
  (tab, other) = (open_tab("/"), open_tab("/"))
  drag(tab, (60.0, -16.0), (55.0, -16.0))
  start_drag(tab, (8.0, -19.0), (2.0, -19.0))
  click_at(other, 8.0, -19.0)
  other.press("delete")
  tab.point_at(map, 0.0, -19.0)
  tab.pointer_up()
  expect tab.count(css(".obstacle")) == 5 and tab.is_disabled("Undo")
  expect other.count(css(".obstacle")) == 5 and not passes_through(other, 58.0, -16.0)
}

test "the plan can still be changed when the browser can't save it" {
  tab = open_plan(examples.empty_site)
  tab.set_storage_full(true)
  drag(tab, (25.0, 0.0), (25.0, 6.0))
  expect passes_through(tab, 25.0, 6.0)
}
