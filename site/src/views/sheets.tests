import test_tabs { BrowserTab, css, open_tab, role }
import ../rules/examples
import ../rules/fleet
import ../rules/geometry { point }
import ../rules/helpers { two_lanes, weighbridge }
import ./steps {
  choose_route, copy_reversed, gate_of, open_plan, points_of, saved_plan, select_entry, slider,
  start_drag, verdict_of,
}

with test_tabs

fn open_tema_both_ways() -> BrowserTab {
  tab = open_tab("/")
  copy_reversed(tab)
  tab
}

const sheets = [".sheet:nth-of-type(1)", ".sheet:nth-of-type(2)"]

test "the printout has the gate, then each route's map, verdict and results, then the vehicles" {
  set_time_limit(120s)
  tab = open_tema_both_ways()
  tab.set_printing(true)
  expect gate_of(tab) == ["1 of 2 routes fails", "Route 1 Fails Contact", "Route 2 Passes 0.61 m"]
  expect tab.texts(css("h2, h4, .verdict p, .finding")) == [
    "1 of 2 routes fails",
    "Route 1",
    "Route fails",
    "First collision: 40 ft container hits Inspection booth, 41.3 m along.",
    "1 Inspection booth 40 ft container, 41.3 m along",
    "Route 2",
    "Route passes",
    "40 ft container comes closest, 0.61 m from Inspection booth.",
    "↔ 0.61 m from Inspection booth 40 ft container, 61.7 m along",
    "40 ft container, 16.2 m long",
    "20 ft container, 11.3 m long",
  ]
  expect not tab.is_visible(steps.map) and not tab.is_visible(css(".timeline"))

  // Each sweep begins under its own truck's last axle, 11.9 m behind the route's start.
  for (sheet, track, mark) in [
    (sheets[0], point(-13.9, 19.95), "1"),
    (sheets[1], point(71.9, -14.95), "0.61 m"),
  ] {
    expect points_of(tab, "{sheet} .paint-blue .track.left").first() == track
    expect tab.texts(css("{sheet} :is(.contact, .gap-tag) text")) == [mark]
    expect tab.count(css("{sheet} .sweep")) == 2 and tab.count(css("{sheet} .route")) == 1
  }

  tab.set_printing(false)
  expect tab.is_visible(steps.map) and tab.count(css(".sheet")) == 0
}

test "each map has a true scale bar, on any paper" {
  set_time_limit(120s)
  tab = open_tema_both_ways()
  tab.set_printing(true)
  for width in [500, 1000] {
    tab.resize(width, 800)
    for sheet in sheets {
      // The last booth is the 18 m Customs shed.
      shed = tab.bounding_boxes(css("{sheet} .booth")).last() else panic("there's no booth")
      bar = tab.bounding_box(css("{sheet} .scale-bar"))
      expect tab.texts(css("{sheet} .scale-bar")) == ["5 m"]
      expect (5.0 * shed.width / bar.width).is_near(18.0, 0.05)
      expect bar.overlaps(tab.bounding_box(css("{sheet} .printed-map")))
    }
  }
}

// Its words, and where each map's trucks and names are.
fn printed(tab: BrowserTab) -> (List<Text>, List<test_tabs.BoundingBox>) {
  tab.set_printing(true)
  expect tab.count(css(".sheet .selected")) == 0
  frame = tab.bounding_box(css(".sheets"))
  boxes = tab.bounding_boxes(css(".sheet :is(.truck, text)"))
  found =
    (tab.texts(css(".sheets")), boxes.map(it => test_tabs.BoundingBox { ..it, y: it.y - frame.y }))
  tab.set_printing(false)
  found
}

test "it's the same whichever route is open, and whatever is in view or being dragged" {
  set_time_limit(120s)
  tab = open_tema_both_ways()
  before = printed(tab)
  choose_route(tab, "Route 1")
  select_entry(tab, "Inspection booth")
  tab.type(slider, "3")
  tab.click("Zoom in")
  expect printed(tab) == before
  start_drag(tab, (23.8, 4.0), (31.0, 4.0))
  expect printed(tab) == before
}

test "a vehicle is printed once if any route has it, and a route may have none" {
  var plan = two_lanes()
  plan.add_vehicle(fleet.low_loader, 1)
  plan.add_vehicle(fleet.rigid_truck, 0)
  plan.routes[0].ticks = [false, false, false]
  tab = open_plan(plan)
  tab.set_printing(true)
  expect tab.texts(css("h4")) == ["40 ft container, 16.2 m long", "Low loader, 18.8 m long"]
  expect tab.texts(css(".verdict h2")) == ["Nothing to check", "Route passes"]
}

test "the browser's print takes a wanted clearance that's being typed, as one step for Undo" {
  set_time_limit(120s)
  tab = open_plan(examples.three_routes)
  tab.click("Site")
  tab.type("Wanted clearance (m)", "1")
  tab.set_printing(true)
  expect gate_of(tab)[0] == "Every route passes, but 3 are tight"
  expect tab.texts(css(".printout p")) == ["Wanted clearance: 1 m"]
  tab.set_printing(false)
  tab.click("Site")
  expect tab.value("Wanted clearance (m)") == "1"
  tab.click("Undo")
  expect tab.value("Wanted clearance (m)") == "0.3" and tab.is_disabled("Undo")
}

test "the browser's print takes a booth's place that's being typed" {
  tab = open_plan(weighbridge())
  select_entry(tab, "Kiosk")
  tab.type("South (m)", "2")
  tab.set_printing(true)
  expect verdict_of(tab)
    == ["Route fails", "First collision: 40 ft container hits Kiosk, 41.6 m along."]
}

test "printing doesn't drop what's in the vehicle form" {
  tab = open_plan(two_lanes())
  for control in ["Vehicles", "Edit 40 ft container"] { tab.click(control) }
  tab.type("Hitch to axle (m)", "9.6")
  tab.set_printing(true)
  expect tab.texts(css(".sheet .heading > h2")) == ["In", "Out"]
    and not tab.is_visible(role(:dialog))
  tab.set_printing(false)
  expect saved_plan(tab) == two_lanes()
  for control in ["Save", "Vehicles"] { tab.click(control) }
  expect tab.texts(css(".vehicle small")) == ["17.2 m long, with a trailer"]
}

test "the Print button draws the routes' sheets without waiting for the browser to ask" {
  tab = open_plan(two_lanes())
  expect tab.count(css(".sheet")) == 0
  tab.click("Print")
  expect tab.count(css(".sheet")) == 2
}
