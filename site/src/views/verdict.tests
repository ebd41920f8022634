import test_tabs { BrowserTab, becomes_true, css, open_tab, wait }
import ../rules/examples { booth, empty_site }
import ../rules/plan { Plan }
import ./steps { click_at, open_plan, points_of }

with test_tabs

test "the page finds a way past the booth at Tema, as one step" {
  set_time_limit(120s)
  tab = open_tab("/")
  tab.click("Find a way through")
  expect becomes_true(20s, () => tab.texts(css(".verdict h2")) == ["Route passes"])
  tab.click("Undo")
  expect tab.is_visible("Route fails") and tab.is_disabled("Undo")
}

test "a search ends when it's stopped, or when the plan changes" {
  // Tema is mended too quickly to interrupt.
  tab = open_plan(Plan { ..empty_site, obstacles: [booth("Booth", 25.0, 1.0, 4.0, 2.4)] })
  tab.set_frame_rate(1)
  click_at(tab, 25.0, 2.0)
  tab.click("Find a way through")
  expect tab.count(css(".trial")) == 1
  if each(true, false) { tab.click("Stop searching") } else { tab.click("Remove") }
  wait(60s)
  expect tab.count(css(".trial")) == 0
  expect points_of(tab, ".route").all(it => it.y == 0.0)
}

test "a search that finds nothing says so, and changes nothing" {
  set_time_limit(120s)
  tab = open_plan(Plan { ..empty_site, obstacles: [booth("Shed", 20.0, 0.0, 100.0, 100.0)] })
  tab.click("Find a way through")
  expect becomes_true(60s, () => tab.has_text(css(".toast"), "No better route was found"))
  expect tab.is_disabled("Undo")
}

fn verdict_of(tab: BrowserTab) -> List<Text> { tab.texts(css(".verdict h2, .verdict p")) }

// Empty site, with a booth of 4 by 2 m at each of these places.
fn with_booths(places: [(F64, F64)]) -> Plan {
  Plan { ..empty_site, obstacles: places.map(((x, y)) => booth("Booth", x, y, 4.0, 2.0)) }
}

test "a pass with under 5 cm is tight, even if no clearance is wanted" {
  (south, title, gap) =
    each((2.29, "Route passes, but it's tight", "0.04"), (2.3, "Route passes", "0.05"))
  tab = open_plan(Plan { ..with_booths([(25.0, south)]), margin: 0.0 })
  expect verdict_of(tab) == [title, "40 ft container comes closest, {gap} m from Booth."]
}
