import test_tabs { BrowserTab, css }
import ../rules/examples { booth, curb, empty_site }
import ../rules/plan { Plan }
import ./steps { enter, open_plan, saved_plan, select_entry }

with test_tabs

const yard = Plan {
  ..empty_site,
  obstacles: [booth("Kiosk", 20.0, 5.0, 4.0, 2.0), curb("Wall", [(0.0, -5.0), (30.0, -5.0)])],
}

// A new field for a number fails these tests until it has a row here.
table range_of(label: Str, place: Str) -> Str? {
  "East (m)" or "South (m)"              | _       => "from -1,000 to 1,000 m"
  "Heading (°)" or "Bearing (°)"         | _       => "from 0° to 360°"
  "Length (m)" or "Width (m)"            | "Kiosk" => "from 0.2 to 100 m"
  "Corner radius (m)"                    | _       => "from 0 to 50 m"
  "Wanted clearance (m)"                 | _       => "from 0 to 3 m"
  "Wheelbase (m)" or "Hitch to axle (m)" | _       => "from 1 to 20 m"
  "Front overhang (m)" or "Rear overhang (m)" | _  => "from 0 to 8 m"
  "Ahead of hitch (m)"                   | _       => "from 0 to 8 m"
  "Width (m)"                            | _       => "from 1 to 8 m"
  "Steering limit (°)"                   | _       => "from 5° to 80°"
  "Hitch limit (°)"                      | _       => "from 5° to 120°"
  "Hitch ahead of rear axle (m)"         | _       => "from -5 to 2 m"
  _                                      | _       => none
}

// Every field in a part of the page whose label has a unit, with that label.
fn number_fields(tab: BrowserTab, within: Str) -> List<(Text, Text)> {
  var found = List<(Text, Text)>()
  for i in 1..=tab.count(css("{within} > *")) {
    field = css("{within} > :nth-child({i}) input")
    if tab.count(field) == 1 and tab.name_of(field).ends_with(")") {
      found.push((field, tab.name_of(field)))
    }
  }

  expect not found.is_empty()
  found
}

test "every number on the site that's refused is told its range, and changes nothing" {
  set_time_limit(120s)
  place = each("Kiosk", "Wall", "Point 2")
  tab = open_plan(yard)
  select_entry(tab, place)
  if place == "Wall" { tab.type("Corner", "Corner 1") }
  fields = number_fields(tab, ".fields.pair") + number_fields(tab, ".inspector .fields")
  for (field, label) in fields {
    for text in ["-2000", "2000"] {
      enter(tab, field, text)
      expect tab.has_text(css("body"), range_of(label, place) else panic("{label} has no range"))
      tab.click("Dismiss")
    }
  }

  expect tab.is_disabled("Undo")
}

test "so is every number in the vehicle form" {
  set_time_limit(120s)
  tab = open_plan(yard)
  tab.click("Vehicles")
  tab.click("Edit 40 ft container")
  for (field, label) in number_fields(tab, each("#tractor", "#trailer")) {
    before = tab.value(field)
    for text in ["-2000", "2000"] {
      tab.type(field, text)
      tab.click("Save")
      range = range_of(label, "form") else panic("{label} has no range")
      expect tab.texts(css(".field-error")) == ["must be {range}"]
    }

    tab.type(field, before)
  }

  tab.click("Save")
  expect tab.count(css(".vehicle-form")) == 0 and tab.is_disabled("Undo")
}

// Types in each field of one part of the page, and gives the plan that's saved after each. It finds
// the fields for itself, so it covers one that's added later.
fn plans_after_entries(place: Str, within: Str, finish: fn(BrowserTab)) -> List<Plan?> {
  tab = open_plan(yard)
  if place is "Site" | "Routes" { tab.click(place) } else { select_entry(tab, place) }
  if place == "Wall" { tab.type("Corner", "Corner 1") }
  var plans: List<Plan?> = [yard]
  for i in 1..=tab.count(css("{within} > *")) {
    field = css("{within} > :nth-child({i}) input:not([type=checkbox])")
    if tab.count(field) == 0 { continue }
    tab.type(field, "2.5")
    finish(tab)
    expect not plans.has(saved_plan(tab))
    plans.push(saved_plan(tab))
    tab.click(if place == "Routes" { "Routes" } else { "Site" })
  }

  tab.close()
  plans
}

test "printing takes an entry in any of the plan's fields, just as Enter does" {
  set_time_limit(180s)
  (place, within) = each(
    ("Site", ".fields.pair"),
    ("Routes", ".panel-body"),
    ("Kiosk", ".inspector .fields"),
    ("Wall", ".inspector .fields"),
    ("Point 2", ".inspector .fields"),
  )

  entered = plans_after_entries(place, within, tab => tab.press("enter"))
  printed = plans_after_entries(
    place,
    within,
    tab => for is_on in [true, false] { tab.set_printing(is_on) },
  )
  expect printed == entered and printed.size > 1
}
