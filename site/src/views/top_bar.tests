import json
import test_tabs { BrowserTab, css, open_blank_tab, open_tab, role }
import ../rules/older { older_tema }
import ../rules/plan
import ./steps {
  choose_file, choose_from_examples, gate_of, open_plan, points_of, saved_plan, tight, verdict_of,
}

with test_tabs

test "an example opens as a step that can be undone" {
  tab = open_tab("/")
  choose_from_examples(tab, "Security chicane")
  expect tab.texts(css(".plan-name, .verdict h2")) == ["Security chicane", "Route passes"]
  tab.click("Undo")
  expect tab.texts(css(".plan-name, .verdict h2")) == ["Tema port gate", "Route fails"]
  expect tab.stored(:local, "shelf") is none
}

test "a plan that's downloaded opens in another browser" {
  tab = open_plan(examples.turnaround)
  tab.click("Download")
  other = open_tab("/", browser: "other")
  choose_file(other, tab.downloads()[0].text())
  expect saved_plan(other) == examples.turnaround
  expect points_of(other, ".route") == points_of(tab, ".route")
}

test "a file that's damaged, or out of range, changes nothing" {
  tab = open_plan(examples.empty_site)
  good = json.encode(examples.empty_site)
  for text in [
    "", good.replace("3.8", "0"), good.replace(":50", ":0"), good.replace(":50", ":1e300"),
  ] {
    choose_file(tab, text)
    expect tab.is_disabled("Undo")
  }

  expect tab.is_visible("That file isn't a plan that this page can read.")
}

test "a saved plan that can't be read is reported" {
  tab = open_blank_tab()
  tab.store(:local, "plan", "nonsense")
  tab.visit("/")
  expect tab.has_text(css(".toast"), "couldn't be read")
}

test "the help opens and closes" {
  tab = open_tab("/")
  tab.click("Help")
  expect tab.has_text(role(:dialog), "Mark a booth")
  tab.press("escape")
  expect not tab.is_visible(role(:dialog))
}

test "a plan that an example has replaced can be brought back after a reload" {
  tab = open_plan(plan.Plan { ..examples.turnaround, name: "My survey" })
  choose_from_examples(tab, "Security chicane")
  tab.reload()
  choose_from_examples(tab, "Bring back “My survey”")
  expect tab.texts(css(".plan-name")) == ["My survey"] and tab.count(css(".obstacle")) == 3
}

test "a plan can be brought back whole, whatever replaced it and however Undo was lost" {
  set_time_limit(120s)
  mine = plan.Plan { ..examples.turnaround, margin: 0.75 }
  (tab, other) = (open_plan(mine), open_tab("/"))
  for is_file in each([true, false], [false, true]) {
    if is_file {
      choose_file(tab, json.encode(plan.Plan { ..examples.chicane, name: "Theirs" }))
    } else {
      choose_from_examples(tab, "Empty site")
    }
  }

  match each(0..3) {
    0 => tab.reload()
    1 => tab.close()
    else => choose_from_examples(other, "Tema port gate")
  }

  choose_from_examples(other, "Bring back “{mine.name}”")
  expect saved_plan(other) == mine
}

test "an older plan opens as Route 1, with its ticks, from a file, the browser or Examples" {
  set_time_limit(120s)
  (tab, source) = (open_blank_tab(), each("file", "browser", "shelf"))
  if source == "browser" { tab.store(:local, "plan", older_tema) }
  if source == "shelf" { tab.store(:local, "shelf", "\{\"plans\":[{older_tema}]}") }
  tab.visit("/")
  if source == "file" { choose_file(tab, older_tema) }
  if source == "shelf" { choose_from_examples(tab, "Bring back “Tema port gate”") }
  expect verdict_of(tab) == [tight, "20 ft container comes closest, 0.03 m from Inspection booth."]

  tab.click("Download")
  downloaded = json.try_decode<plan.Plan>(tab.downloads()[0].text()) else panic("it can't be read")
  expect downloaded.routes.map(it => (it.name, it.ticks))
    == [("Route 1", [false, true, false, false])]
}

// The lanes' middles are 2.2 m from the booth. Only In has the low loader, which is 3 m wide.
test "an example has three routes" {
  tab = open_tab("/")
  choose_from_examples(tab, "Gate with three routes")
  expect gate_of(tab) == [
    "Every route passes",
    "In Passes 0.70 m",
    "Out Passes 0.95 m",
    "To inspection Passes 0.31 m",
  ]
}
