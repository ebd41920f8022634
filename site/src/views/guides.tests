import test_tabs { BrowserTab, css, open_tab, role }
import ../rules/examples { booth }
import ../rules/fleet
import ../rules/geometry { point }
import ../rules/helpers { lane_curbs, weighbridge }
import ../rules/older { older_weighbridge }
import ../rules/plan { NamedRoute, Plan }
import ../rules/route { Route, Waypoint }
import ./steps {
  choose_file, choose_route, copy_reversed, drag, enter, gaps_of, gate_of, nothing_found, open_plan,
  plan_in, points_of, saved_plan, search, select_entry, slider, stops_short, tight, verdict_of,
}

with test_tabs

fn toggle_guide(tab: BrowserTab, name: Str) {
  select_entry(tab, name)
  tab.click("Guide")
}

fn saved_guides(tab: BrowserTab) -> List<Text> {
  plan_in(tab).obstacles.filter(it => it.is_guide).map(it => it.name)
}

test "ticking Guide changes nothing else in the plan, and is one step for Undo" {
  tab = open_plan(weighbridge(are_guides: false))
  for name in ["North rail", "South rail"] { toggle_guide(tab, name) }
  expect saved_plan(tab) == weighbridge()
  tab.press("control+z")
  expect saved_guides(tab) == ["North rail"]
  tab.click("Redo")
  expect saved_plan(tab) == weighbridge()
}

test "a selected guide still shows its least gap" {
  tab = open_plan(weighbridge(are_guides: each(true, false)))
  for (name, gap) in [("North rail", "0.20"), ("South rail", "0.25"), ("Kiosk", "0.35")] {
    select_entry(tab, name)
    expect gaps_of(tab) == ["Route 1 {gap} m"]
  }
}

test "guides are kept by a reload and by a download, and reach another tab" {
  set_time_limit(120s)
  (first, second) = (open_plan(weighbridge(are_guides: false)), open_tab("/"))
  for name in ["North rail", "South rail"] { toggle_guide(first, name) }
  first.click("Download")
  elsewhere = open_tab("/", browser: "other")
  choose_file(elsewhere, first.downloads()[0].text())
  first.reload()
  for tab in [first, second, elsewhere] {
    for (name, is_guide) in [("North rail", true), ("South rail", true), ("Kiosk", false)] {
      select_entry(tab, name)
      expect tab.is_checked("Guide") == is_guide
    }
  }
}

test "a guide stays one when it's moved, reshaped or renamed, and a new obstacle isn't one" {
  set_time_limit(120s)
  tab = open_plan(weighbridge())
  toggle_guide(tab, "Kiosk")
  drag(tab, (45.0, 2.6), (45.0, 6.0))
  drag(tab, (47.0, 7.0), (48.0, 8.0))
  expect (tab.value("South (m)"), tab.value("Length (m)")) == ("6.5", "5")
  enter(tab, "Name", "Cabin")
  select_entry(tab, "North rail")
  tab.click("Add a corner")
  enter(tab, "South (m)", "-4")
  tab.click("Solid island")
  for button in ["Add a curb", "Add a booth"] {
    tab.click(button)
    expect not tab.is_checked("Guide")
  }

  expect saved_guides(tab) == ["North rail", "South rail", "Cabin"]
}

fn closest(gap: Str, name: Str) -> Text { "40 ft container comes closest, {gap} m from {name}." }

// What's under Tightest clearance, and each vehicle's under By vehicle.
fn tightest_of(tab: BrowserTab) -> List<Text> {
  tab.click("Results")
  tab.texts(css(".tightest :is(li, p), .comparison td:nth-child(2)"))
}

test "as each rail is ticked, the verdict and the figures go on to the next nearest obstacle" {
  tab = open_plan(weighbridge(are_guides: false))
  expect verdict_of(tab) == [tight, closest("0.20", "North rail")]
  toggle_guide(tab, "North rail")
  expect verdict_of(tab) == [tight, closest("0.25", "South rail")]
  toggle_guide(tab, "South rail")
  expect verdict_of(tab) == ["Route passes", closest("0.35", "Kiosk")]
  expect tab.is_visible(css(".verdict.good")) and tab.texts(css(".gap-tag")) == ["0.35 m"]
  expect tightest_of(tab) == ["↔ 0.35 m from Kiosk 40 ft container, 41.6 m along", "0.35 m"]
  tab.click("Undo")
  expect verdict_of(tab) == [tight, closest("0.25", "South rail")]
}

// The chart's scale is of square roots, so 0.20 m is a fifth of the way up to 5 m.
test "the Clearance reading and the chart leave guides out" {
  (are_guides, reading, height) = each((true, "5 m or more", 0.0), (false, "0.20 m", 80.0))
  tab = open_plan(weighbridge(are_guides: are_guides))
  tab.type(slider, "30")
  expect tab.texts(css(".readings dd"))[1] == reading
  expect points_of(tab, ".gaps").min_by(it => (it.x - 60.0).abs())?.y == height
}

test "between guides, the kiosk still makes the route tight, or fail" {
  tab = open_plan(weighbridge())
  select_entry(tab, "Kiosk")
  enter(tab, "South (m)", "2.52")
  expect verdict_of(tab) == [tight, closest("0.27", "Kiosk")]
  enter(tab, "South (m)", "2")
  expect verdict_of(tab)
    == ["Route fails", "First collision: 40 ft container hits Kiosk, 41.6 m along."]
}

const apart = "Apart from guides, nothing comes within 5 m."

test "with the kiosk removed or far off, the page says that only guides come near" {
  tab = open_plan(weighbridge())
  select_entry(tab, "Kiosk")
  if each(true, false) { tab.click("Remove") } else { enter(tab, "South (m)", "20") }
  expect verdict_of(tab) == ["Route passes", apart] and tab.is_visible(css(".verdict.good"))
  expect tightest_of(tab) == [apart, "5 m or more"] and tab.count(css(".gap-tag")) == 0
}

test "a guide is one for every route in the gate's list" {
  tab = open_plan(weighbridge())
  copy_reversed(tab)
  expect gate_of(tab) == ["Every route passes", "Route 1 Passes 0.35 m", "Route 2 Passes 0.35 m"]
  toggle_guide(tab, "South rail")
  expect gate_of(tab)
    == ["Every route passes, but 2 are tight", "Route 1 Tight 0.25 m", "Route 2 Tight 0.25 m"]
  for name in ["South rail", "Kiosk"] { toggle_guide(tab, name) }
  expect gate_of(tab)[1..] == ["Route 1 Passes 5 m or more", "Route 2 Passes 5 m or more"]
  expect gaps_of(tab) == ["Route 1 0.35 m", "Route 2 0.35 m"]
}

test "a file from before there were guides opens with none" {
  tab = open_plan(weighbridge())
  choose_file(tab, older_weighbridge)
  expect verdict_of(tab) == [tight, closest("0.20", "North rail")] and saved_guides(tab).is_empty()
}

test "Tema's booth can be made a guide by the keyboard alone" {
  tab = open_tab("/")
  tab.press_in("Site", "enter")
  tab.press_in(css(".entry", showing: "Inspection booth"), "enter")
  enter(tab, "Wanted clearance (m)", "0.6")
  enter(tab, "East (m)", "31.2")
  expect verdict_of(tab) == [tight, closest("0.53", "Inspection booth")]
  for _ in 0..5 { tab.press("tab") }
  tab.press("space")
  expect verdict_of(tab) == ["Route passes", closest("1.67", "West island")]
  expect tab.is_focused("Guide") and tab.is_checked("Guide")
}

test "hitting a guide fails the route, and the truck is shown there" {
  tab = open_plan(weighbridge(north_rail: -1.2))
  expect verdict_of(tab)
    == ["Route fails", "First collision: 40 ft container hits North rail, 18.6 m along."]
  expect tab.texts(css(".collisions strong")) == ["North rail"]
  expect tab.texts(css(".readings dd"))[0] == "18.6 m" and tab.count(css(".hit")) == 1
}

const at_a_guide = "That's 18.6 m along. Under 5 cm is tight even at a guide."

test "under 5 cm from a guide is tight, and the verdict says why" {
  tab = open_plan(weighbridge(north_rail: -1.3))
  expect verdict_of(tab) == ["Route passes", closest("0.35", "Kiosk")]
  select_entry(tab, "North rail")
  tab.type("Corner", "Corner 1")
  enter(tab, "South (m)", "-1.29")
  why = "{closest("0.04", "North rail")} {at_a_guide}"
  expect verdict_of(tab) == [tight, why]
  toggle_guide(tab, "Kiosk")
  expect verdict_of(tab) == [tight, why]
}

test "an obstacle that's nearer still leads the verdict, which goes on to name the guide" {
  tab = open_plan(weighbridge(south: 2.27, north_rail: -1.28))
  why = "Under 5 cm is tight even at a guide, and 40 ft container is 0.03 m from North rail, 18.6 m along."
  expect verdict_of(tab) == [tight, "{closest("0.02", "Kiosk")} {why}"]
}

// The Clearance reading this far along, and how far down its chart the line is there.
fn clearance_at(tab: BrowserTab, meters: F64) -> (Text, F64?) {
  tab.type(slider, "{meters}")
  chart = points_of(tab, ".gaps").min_by(it => (it.x - 2.0 * meters).abs())
  (tab.texts(css(".readings dd"))[1], chart.map(it => it.y.round_to(1)))
}

test "a guide that's hit reads Contact in every figure" {
  set_time_limit(120s)
  tab = open_plan(weighbridge(north_rail: -1.2))
  expect tab.texts(css(".readings dd"))[..2] == ["18.6 m", "Contact"]
  expect tightest_of(tab) == ["None, since there's a collision.", "Contact"]
  expect clearance_at(tab, 30.0) == ("Contact", 100.0) and tab.count(css(".gap-tag")) == 0
  copy_reversed(tab)
  expect gate_of(tab) == ["2 of 2 routes fail", "Route 1 Fails Contact", "Route 2 Fails Contact"]
}

test "a guide that's 3 cm off leads the verdict, and is in every figure, on paper too" {
  set_time_limit(120s)
  tab = open_plan(weighbridge(north_rail: -1.28))
  expect verdict_of(tab) == [tight, "{closest("0.03", "North rail")} {at_a_guide}"]
  expect tightest_of(tab) == ["↔ 0.03 m from North rail 40 ft container, 18.6 m along", "0.03 m"]
  expect tab.texts(css(".gap-tag")) == ["0.03 m"]
  expect points_of(tab, ".gap-line").last() == point(20.0, -1.28)
  expect clearance_at(tab, 30.0) == ("0.03 m", 92.3)

  // The truck's nose is still a meter short of the rail.
  expect clearance_at(tab, 17.6) == ("5 m or more", 0.0)

  copy_reversed(tab)
  tab.set_printing(true)
  expect gate_of(tab)[1..] == ["Route 1 Tight 0.03 m", "Route 2 Tight 0.03 m"]
  expect tab.texts(css(".gap-tag, .comparison td:nth-child(2)")) == List.filled(4, "0.03 m")
  expect tab.texts(css(".printout p")).last() == "A gap of under 5 cm counts, even at a guide."
}

test "a guide counts for just the vehicle that comes under 5 cm from it" {
  set_time_limit(120s)
  var plan = weighbridge(north_rail: -1.53, south_rail: 1.6)
  plan.add_vehicle(fleet.low_loader, 0)
  tab = open_plan(plan)
  expect verdict_of(tab) == [
    tight,
    "Low loader comes closest, 0.03 m from North rail. "
      + "That's 22.9 m along. Under 5 cm is tight even at a guide.",
  ]
  expect tightest_of(tab)
    == ["↔ 0.03 m from North rail Low loader, 22.9 m along", "0.35 m", "0.03 m"]
  tab.type(slider, "30")
  for (vehicle, reading) in [("40 ft container", "5 m or more"), ("Low loader", "0.03 m")] {
    tab.type("Vehicle shown", vehicle)
    expect tab.texts(css(".readings dd"))[..2] == ["30.0 m", reading]
  }
}

// Whether the printout has its line about a guide's gap.
fn prints_that_guides_count(tab: BrowserTab) -> Bool {
  tab.set_printing(true)
  lines = tab.texts(css(".sheets .printout p"))
  tab.set_printing(false)
  lines.has("A gap of under 5 cm counts, even at a guide.")
}

test "a guide counts for a route that isn't open, so long as that has a vehicle" {
  set_time_limit(120s)
  var plan = weighbridge()
  plan.routes[0].name = "In"
  route = Route([50.0, 0.0].map(east => Waypoint { place: point(east, -0.17), bearing: 270.0 }))
  plan.routes.push(NamedRoute { name: "Out", route, ticks: [true] })
  tab = open_plan(plan)
  expect tab.texts(css(".verdict.good :is(small, h2)")) == ["In", "Route passes"]
  expect gate_of(tab)[1..] == ["In Passes 0.35 m", "Out Tight 0.03 m"]
  expect prints_that_guides_count(tab)
  choose_route(tab, "Out")
  for control in ["Vehicles", role(:checkbox, "40 ft container")] { tab.click(control) }
  expect not prints_that_guides_count(tab)
}

test "a guide that's just 5 cm off is still left out" {
  tab = open_plan(weighbridge(north_rail: -1.3))
  expect verdict_of(tab) == ["Route passes", closest("0.35", "Kiosk")]
  expect clearance_at(tab, 30.0) == ("5 m or more", 0.0)
}

test "a guide that's ahead makes the route stop short" {
  tab = open_plan(Plan { ..weighbridge(), obstacles: [booth("Post", 62.0, 0.0, 2.0, 2.0)] })
  toggle_guide(tab, "Post")
  expect verdict_of(tab) == [
    stops_short,
    "{apart} Driving straight on, 40 ft container would hit Post, 9.6 m past the end.",
  ]
}

test "a route that's 3 cm from a guide and stops short is told both" {
  var plan = weighbridge(north_rail: -1.28)
  plan.obstacles.push(booth("Post", 62.0, 0.0, 2.0, 2.0))
  tab = open_plan(plan)
  expect verdict_of(tab) == [
    stops_short,
    "{closest("0.03", "North rail")} {at_a_guide} "
      + "Driving straight on, 40 ft container would hit Post, 9.6 m past the end.",
  ]
  expect tab.texts(css(".verdict button")) == ["Find more room"]
}

test "Find more room turns the weighbridge green, with its rails as close as they are" {
  set_time_limit(120s)
  var plan = weighbridge(south: 2.52)
  plan.obstacles.append(lane_curbs(8.0))
  tab = open_plan(plan)
  search(tab, "Find more room")
  expect verdict_of(tab) == ["Route passes", closest("0.30", "Kiosk")]
}

test "Find more room keeps the line between the rails, though nothing else hems it in" {
  set_time_limit(120s)
  tab = open_plan(weighbridge(south: 2.52))
  expect verdict_of(tab) == [tight, closest("0.27", "Kiosk")]
  search(tab, "Find more room")
  expect tab.is_visible(css(".verdict.good"))
  weighed = points_of(tab, ".route").filter(it => 20.0 <= it.x <= 38.0)
  expect weighed.size >= 180 and weighed.all(it => -1.45 < it.y < 1.5)
}

test "Find a way through doesn't go round a weighbridge that's barred" {
  set_time_limit(120s)
  var plan = weighbridge()
  plan.obstacles.push(booth("Barrier", 30.0, 0.0, 1.0, 2.0))
  tab = open_plan(plan)
  expect verdict_of(tab)
    == ["Route fails", "First collision: 40 ft container hits Barrier, 28.1 m along."]
  search(tab, "Find a way through")
  expect saved_plan(tab) == plan
  expect tab.count(css(".toast", showing: nothing_found)) == 1
}

test "a guide is marked as one on the map and in the list, whatever its shape" {
  tab = open_plan(weighbridge(are_guides: false))
  expect tab.count(css(".guide-marks")) == 0
  toggle_guide(tab, "North rail")
  expect points_of(tab, ".guide-marks") == [point(20.0, -1.45), point(38.0, -1.45)]
  toggle_guide(tab, "Kiosk")
  expect tab.count(css(".guide-marks")) == 2
  expect tab.texts(css(".name")) == ["North rail (guide)", "South rail", "Kiosk (guide)"]
  expect tab.texts(css("#obstacles .entry"))
    == ["North rail Guide Curb, 2 points", "South rail Curb, 2 points", "Kiosk Guide 4 × 2 m"]
}

test "the printout names the guides and marks them on each map, for one route or two" {
  (tab, routes) = (open_plan(weighbridge()), each(1, 2))
  if routes == 2 { copy_reversed(tab) }

  tab.set_printing(true)
  expect tab.texts(css(".printout p"))
    == ["Wanted clearance: 0.3 m", "Guides, left out of the clearance: North rail, South rail"]
  expect tab.texts(css(".name", showing: "(guide)")).size == 2 * routes
  expect tab.texts(css(".gap-tag, .comparison td:nth-child(2)"))
    == List.filled(2 * routes, "0.35 m")
}
