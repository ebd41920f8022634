// These use the keyboard alone.
import test_tabs { BrowserTab, css }
import ../rules/examples { empty_site }
import ./steps { open_plan }

with test_tabs

fn enter(tab: BrowserTab, field: Str, number: F64) {
  tab.type(field, "{number}")
  tab.press("enter")
}

test "a booth can be marked without a pointer" {
  tab = open_plan(empty_site)
  for control in ["Site", "Add a booth"] { tab.press_in(control, "enter") }
  enter(tab, "South (m)", 3.0)
  expect tab.texts(css(".verdict p")) == ["40 ft container comes closest, 0.55 m from Booth."]
}
