import test_tabs { BrowserTab, css, open_tab }
import ../rules/helpers { weighbridge }
import ./steps { choose_file, drag, enter, gaps_of, open_plan, saved_plan, select_entry }

with test_tabs

fn toggle_guide(tab: BrowserTab, name: Str) {
  select_entry(tab, name)
  tab.click("Guide")
}

fn saved_guides(tab: BrowserTab) -> List<Text> {
  plan = saved_plan(tab) else panic("no plan has been saved")
  plan.obstacles.filter(it => it.is_guide).map(it => it.name)
}

test "ticking Guide changes nothing else in the plan, and is one step for Undo" {
  tab = open_plan(weighbridge(are_guides: false))
  for name in ["North rail", "South rail"] { toggle_guide(tab, name) }
  expect saved_plan(tab) == weighbridge()
  tab.press("control+z")
  expect saved_guides(tab) == ["North rail"]
  tab.click("Redo")
  expect saved_plan(tab) == weighbridge()
}

test "a selected guide still shows its least gap" {
  tab = open_plan(weighbridge(are_guides: each(true, false)))
  for (name, gap) in [("North rail", "0.20"), ("South rail", "0.25"), ("Kiosk", "0.35")] {
    select_entry(tab, name)
    expect gaps_of(tab) == ["Route 1 {gap} m"]
  }
}

test "guides are kept by a reload and by a download, and reach another tab" {
  set_time_limit(120s)
  (first, second) = (open_plan(weighbridge(are_guides: false)), open_tab("/"))
  for name in ["North rail", "South rail"] { toggle_guide(first, name) }
  first.click("Download")
  elsewhere = open_tab("/", browser: "other")
  choose_file(elsewhere, first.downloads()[0].text())
  first.reload()
  for tab in [first, second, elsewhere] {
    for (name, is_guide) in [("North rail", true), ("South rail", true), ("Kiosk", false)] {
      select_entry(tab, name)
      expect tab.is_checked("Guide") == is_guide
    }
  }
}

test "a guide stays one when it's moved, reshaped or renamed, and a new obstacle isn't one" {
  set_time_limit(120s)
  tab = open_plan(weighbridge())
  toggle_guide(tab, "Kiosk")
  drag(tab, (45.0, 2.6), (45.0, 6.0))
  drag(tab, (47.0, 7.0), (48.0, 8.0))
  expect (tab.value("South (m)"), tab.value("Length (m)")) == ("6.5", "5")
  enter(tab, "Name", "Cabin")
  select_entry(tab, "North rail")
  tab.click("Add a corner")
  enter(tab, "South (m)", "-4")
  tab.click("Solid island")
  for button in ["Add a curb", "Add a booth"] {
    tab.click(button)
    expect not tab.is_checked("Guide")
  }

  expect saved_guides(tab) == ["North rail", "South rail", "Cabin"]
}
