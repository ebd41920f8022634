import test_tabs { BrowserTab, becomes_true, css, open_tab, role, wait }
import ../rules/examples { booth, empty_site, tema_gate }
import ../rules/fleet
import ../rules/geometry { point }
import ../rules/helpers { lane, lane_curbs, plan_with }
import ../rules/plan { Plan }
import ../rules/route { Waypoint }
import ../rules/vehicle { Vehicle }
import ./steps {
  click_at, nothing_found, open_plan, points_of, saved_plan, search, stops_short, tight, verdict_of,
  waypoints_in,
}

with test_tabs

test "the page finds a way past the booth at Tema, as one step" {
  set_time_limit(120s)
  tab = open_tab("/")
  tab.click("Find a way through")
  expect becomes_true(20s, () => tab.texts(css(".verdict h2")) == ["Route passes"])
  tab.click("Undo")
  expect tab.is_visible("Route fails") and tab.is_disabled("Undo")
}

test "the way through at Tema moves three points, and keeps their headings" {
  set_time_limit(120s)
  tab = open_tab("/")
  expect verdict_of(tab)
    == ["Route fails", "First collision: 40 ft container hits Inspection booth, 41.3 m along."]
  search(tab, "Find a way through")
  expect verdict_of(tab)
    == ["Route passes", "40 ft container comes closest, 0.55 m from Inspection booth."]
  expect waypoints_in(tab, 0) == [
    (-2.0, 21.0, 90.0),
    (14.28, 22.28, 90.0),
    (28.78, 8.28, none),
    (31.28, -9.0, none),
    (44.0, -16.0, 90.0),
    (60.0, -16.0, 90.0),
  ]
}

test "a search ends when it's stopped, or when the plan changes" {
  // Tema is mended too quickly to interrupt.
  tab = open_plan(Plan { ..empty_site, obstacles: [booth("Booth", 25.0, 1.0, 4.0, 2.4)] })
  tab.set_frame_rate(1)
  click_at(tab, 25.0, 2.0)
  tab.click("Find a way through")
  expect tab.count(css(".trial")) == 1
  if each(true, false) { tab.click("Stop searching") } else { tab.click("Remove") }
  wait(60s)
  expect tab.count(css(".trial")) == 0
  expect points_of(tab, ".route").all(it => it.y == 0.0)
}

test "a search that finds nothing says so, and changes nothing" {
  set_time_limit(120s)
  tab = open_plan(Plan { ..empty_site, obstacles: [booth("Shed", 20.0, 0.0, 100.0, 100.0)] })
  tab.click("Find a way through")
  expect becomes_true(60s, () => tab.has_text(css(".toast"), nothing_found))
  expect tab.is_disabled("Undo")
}

// Empty site, with a booth of 4 by 2 m at each of these places.
fn with_booths(places: [(F64, F64)]) -> Plan {
  Plan { ..empty_site, obstacles: places.map(((x, y)) => booth("Booth", x, y, 4.0, 2.0)) }
}

test "a pass with under 5 cm is tight, even if no clearance is wanted" {
  (south, title, gap) = each((2.29, tight, "0.04"), (2.3, "Route passes", "0.05"))
  tab = open_plan(Plan { ..with_booths([(25.0, south)]), margin: 0.0 })
  expect verdict_of(tab) == [title, "40 ft container comes closest, {gap} m from Booth."]
}

test "Tema stops short if it's cut off at its third point, and its figures end there" {
  var plan = copy tema_gate
  plan.routes[0].route.change(points => points.truncate(3))
  tab = open_plan(plan)
  expect verdict_of(tab) == [
    stops_short,
    "40 ft container comes closest, 1.04 m from Inspection booth. "
      + "Driving straight on, 40 ft container would hit Inspection booth, 4.4 m past the end.",
  ]
  expect tab.count(css(".verdict.tight")) == 1 and tab.count(css(".verdict button")) == 0
  expect tab.is_visible("Nothing is hit.") and tab.count(css(".hit, .contact")) == 0
  expect tab.texts(css(".axis span")) == ["Start", "37.3 m"]
  expect tab.texts(css("tbody tr", showing: "40 ft"))[0].ends_with(" 176 m²")

  tab.click("Vehicles")
  tab.click(role(:checkbox, "40 ft container"))
  expect verdict_of(tab)[0] == "Route passes" and tab.count(css(".verdict.good")) == 1
}

test "a route that fails has no word of driving on" {
  expect verdict_of(open_plan(tema_gate))
    == ["Route fails", "First collision: 40 ft container hits Inspection booth, 41.3 m along."]
  expect verdict_of(open_plan(with_booths([(25.0, 0.0), (60.0, 0.0)])))
    == ["Route fails", "First collision: 40 ft container hits Booth, 21.6 m along."]
}

test "each vehicle drives on for its own length, and a tie goes to the one that's listed first" {
  (long, rigid) = (fleet.forty_foot, fleet.rigid_truck)
  (east, vehicles, ticks, warning): (F64, List<Vehicle>, List<Bool>, Text?) = each(
    (69.45, [long], [true], "40 ft container would hit Booth, 16.1 m"),
    (69.7, [long], [true], none),
    (69.45, [long, rigid], [false, true], none),
    (58.45, [rigid, long], [true, true], "Rigid truck would hit Booth, 5.1 m"),
  )

  usual = "Every selected vehicle clears everything by 5 m or more."
  plan =
    plan_with(vehicles: vehicles, ticks: ticks, obstacles: [booth("Booth", east, 0.0, 4.0, 2.0)])
  expect verdict_of(open_plan(plan)) == match warning {
    some(touch) => [stops_short, "{usual} Driving straight on, {touch} past the end."]
    none => ["Route passes", usual]
  }
}

test "stopping short wins over tight, and more room is still offered" {
  tab = open_plan(Plan { ..with_booths([(25.0, 2.29), (69.45, 0.0)]), margin: 0.0 })
  expect verdict_of(tab) == [
    stops_short,
    "40 ft container comes closest, 0.04 m from Booth. "
      + "Driving straight on, 40 ft container would hit Booth, 16.1 m past the end.",
  ]
  expect tab.texts(css(".verdict button")) == ["Find more room"]
}

// The gap that the verdict gives, in meters.
fn closest_of(tab: BrowserTab) -> F64 {
  verdict_of(tab)[1].cut_text("comes closest, ").1?.cut(' ').0.to_float() else panic("it has none")
}

test "more room never makes a tight route stop short" {
  set_time_limit(120s)
  (plan, gap) =
    each((lane(), 0.15), (plan_with(obstacles: [booth("Kiosk", 46.5, 2.45, 4.0, 2.0)]), 0.2))
  tab = open_plan(plan)
  expect verdict_of(tab)[0] == tight and closest_of(tab) == gap
  search(tab, "Find more room")
  expect verdict_of(tab)[0] is "Route passes" | "Route passes, but it's tight"
  is_left = saved_plan(tab) == plan
  expect if is_left { tab.has_text(css(".toast"), nothing_found) } else { closest_of(tab) > gap }
}

test "a lane that's too narrow for more room keeps its route" {
  set_time_limit(120s)
  plan = plan_with(obstacles: lane_curbs(2.9))
  tab = open_plan(plan)
  expect verdict_of(tab)[0] == tight and closest_of(tab) == 0.2
  search(tab, "Find more room")
  expect tab.has_text(css(".toast"), nothing_found)
  expect saved_plan(tab) == plan and tab.is_disabled("Undo")
}

test "both buttons find a green route down the lane, between the same ends, as one step" {
  set_time_limit(120s)
  (plan, before, button) = each(
    (lane(), "40 ft container comes closest, 0.15 m from Kiosk.", "Find more room"),
    (
      lane(south: 2.0),
      "First collision: 40 ft container hits Kiosk, 21.6 m along.",
      "Find a way through",
    ),
  )

  tab = open_plan(plan)
  expect verdict_of(tab)[1] == before
  search(tab, button)
  expect tab.texts(css(".verdict.good h2")) == ["Route passes"]
  waypoints = saved_plan(tab)?.routes[0].route.waypoints else []
  expect waypoints.first() == Waypoint { place: point(0.0, 0.0), bearing: 90.0 }
  expect waypoints.last() == Waypoint { place: point(50.0, 0.0), bearing: none }
  tab.click("Undo")
  expect saved_plan(tab) == plan and tab.is_disabled("Undo")
}

test "more room adds points that take a route past the kiosk, and aim it past a booth" {
  set_time_limit(120s)
  var plan = lane()
  plan.obstacles.push(booth("Booth", 62.0, 2.0, 2.0, 2.0))
  tab = open_plan(plan)
  expect verdict_of(tab)[0] == stops_short
  expect verdict_of(tab)[1].starts_with("40 ft container comes closest, 0.15 m from Kiosk.")
  search(tab, "Find more room")
  expect verdict_of(tab) == ["Route passes", "40 ft container comes closest, 0.76 m from Kiosk."]
  expect tab.is_visible(css(".verdict.good"))
  expect waypoints_in(tab, 0)
    == [(0.0, 0.0, 90.0), (22.44, -1.28, none), (36.29, 0.0, none), (50.0, 0.0, none)]
}

test "a route that ends at a barrier is still given room, or a way through" {
  set_time_limit(120s)
  (south, before, button): (F64, List<Text>, Text) = each(
    (
      2.4,
      [
        stops_short,
        "40 ft container comes closest, 0.15 m from Kiosk. Driving straight on, 40 ft container would hit Barrier, 3.5 m past the end.",
      ],
      "Find more room",
    ),
    (
      2.0,
      ["Route fails", "First collision: 40 ft container hits Kiosk, 21.6 m along."],
      "Find a way through",
    ),
  )

  var plan = lane(south: south)
  plan.obstacles.push(booth("Barrier", 55.0, 0.0, 7.0, 0.2, bearing: 0.0))
  tab = open_plan(plan)
  expect verdict_of(tab) == before
  search(tab, button)
  expect verdict_of(tab)[0] == stops_short and closest_of(tab) >= 0.3
}
