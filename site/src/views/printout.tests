import test_tabs { BrowserTab, css, open_tab }
import ../rules/fleet
import ../rules/helpers { plan_with }
import ../rules/vehicle { Trailer, Unit, Vehicle }
import ./steps { open_plan }

with test_tabs

// The length of Tema's 18 m Customs shed, as someone would measure it with the scale bar.
fn shed_by_scale_bar(tab: BrowserTab) -> F64 {
  meters = tab.texts(css(".scale-bar")).join("").strip_suffix(" m")?.to_float()
    else panic("there's no scale bar")

  // The shed is the last booth.
  shed = tab.bounding_boxes(css(".booth")).last() else panic("there's no booth")
  meters * shed.width / tab.bounding_box(css(".scale-bar")).width
}

test "Tema's printout has a scale bar, the wanted clearance and the selected vehicles' figures" {
  tab = open_tab("/")
  expect not tab.is_visible(css(".printout"))
  tab.set_printing(true)
  expect shed_by_scale_bar(tab).is_near(18.0, 0.05)
  expect tab.texts(css(".printout p")) == ["Wanted clearance: 0.3 m"]
  expect tab.texts(css(".printout h4"))
    == ["40 ft container, 16.2 m long", "20 ft container, 11.3 m long"]
  expect tab.texts(css(".printout dl > div", showing: "Hitch to axle"))
    == ["Hitch to axle 8.6 m", "Hitch to axle 5.4 m"]
}

test "the table's headings end where their figures do, on the screen and on paper" {
  tab = open_tab("/")
  tab.set_printing(each(false, true))
  (headings, cells) =
    (tab.bounding_boxes(css("th span")), tab.bounding_boxes(css("td:not(:empty)")))
  for column in 1..4 {
    (heading, cell) = (headings[column], cells[column])

    // A figure is set against its cell's padding, which is 0.4 rem.
    expect (heading.x + heading.width).is_near(cell.x + cell.width - 6.4, 0.5)
  }
}

test "the scale bar is true and on the map, at any zoom and on any paper" {
  set_time_limit(120s)
  tab = open_tab("/")
  tab.click(each("Zoom in", "Zoom out"))
  tab.set_printing(true)
  for width in [500, 1000] {
    tab.resize(width, 800)
    expect shed_by_scale_bar(tab).is_near(18.0, 0.05)
    expect tab.bounding_box(css(".scale-bar")).overlaps(tab.bounding_box(steps.map))
  }
}

// No two of its figures are alike, so none can stand in for another.
const odd_rig = Vehicle {
  name: "Odd rig",
  tractor: Unit { wheelbase: 4.125, front_overhang: 1.2, rear_overhang: 0.7, width: 2.45 },
  steering_limit: 37.5,
  trailer: Trailer {
    unit: Unit { wheelbase: 9.0, front_overhang: 1.1, rear_overhang: 3.3, width: 2.55 },
    hitch_offset: -0.25,
    hitch_limit: 66.0,
  },
}

test "every number in a vehicle's form is printed under the same name" {
  vehicle = each(odd_rig, Vehicle { ..odd_rig, trailer: none })
  tab = open_plan(plan_with(vehicles: [vehicle]))
  tab.click("Vehicles")
  tab.click("Edit Odd rig")
  var entered = List<Text>()
  for group in ["#tractor", "#trailer"] {
    for i in 1..=tab.count(css("{group} input")) {
      field = css("{group} > :nth-child({i}) input")
      label = tab.name_of(field)
      (name, _) = label.cut('(')
      entered.push("{name}{tab.value(field)}{if label.ends_with("(m)") { " m" } else { "°" }}")
    }
  }

  tab.click("Cancel")
  tab.set_printing(true)
  expect entered.size >= 5 and tab.texts(css(".printout dl > div")) == entered
}

test "a long list of vehicles is printed whole" {
  set_time_limit(120s)
  vehicles = List.filled_by(30, i => Vehicle { ..fleet.rigid_truck, name: "Truck {i}" })
  tab = open_plan(plan_with(vehicles: vehicles))
  tab.set_printing(true)
  expect tab.texts(css(".printout h4")).size == 30
  rows = tab.bounding_boxes(css("tbody tr", showing: "m²"))
  expect rows.size == 30 and rows[29].overlaps(tab.bounding_box(css(".comparison")))
}
