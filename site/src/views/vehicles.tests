import test_tabs { BrowserTab, css, open_tab, role }
import ../rules/examples { booth, empty_site }
import ../rules/fleet
import ../rules/helpers { plan_with, two_lanes }
import ../rules/plan { Plan }
import ../rules/trip { Trip }
import ../rules/vehicle { Vehicle }
import ./steps {
  choose_route, gate_of, open_plan, open_route_of, save_from_another_tab, saved_plan, tight,
  trailer_width, verdict_of,
}

with test_tabs

// The booth's face is 1.4 m from the route.
fn open_vehicles() -> BrowserTab {
  tab = open_plan(Plan { ..empty_site, obstacles: [booth("Booth", 20.0, 2.4, 4.0, 2.0)] })
  tab.click("Vehicles")
  tab
}

test "only the selected vehicles count" {
  tab = open_vehicles()
  tab.click("Add a vehicle")
  tab.click(role(:menuitem, "Low loader"))
  expect verdict_of(tab)[0] == "Route fails"
  tab.click(role(:checkbox, "Low loader"))
  expect verdict_of(tab)[0] == tight
  tab.click("Remove 40 ft container")
  expect verdict_of(tab)[0] == "Nothing to check"
  expect tab.texts(css(".vehicle div")) == ["Low loader 18.8 m long, with a trailer"]
}

test "each dimension goes where its label says" {
  tab = open_vehicles()
  tab.click("Edit 40 ft container")
  for (field, text) in [
    ("Vehicle name", "Wide"),
    ("Wheelbase (m)", "4"),
    ("Front overhang (m)", "1.5"),
    ("Steering limit (°)", "30"),
    ("Hitch to axle (m)", "9"),
    ("Ahead of hitch (m)", "1.1"),
    ("Hitch ahead of rear axle (m)", "-1"),
  ] {
    tab.type(field, text)
  }

  tab.type(trailer_width, "2.7")

  expect tab.texts(css("figure text")) == ["0.9", "4", "1.5", "2.9", "9", "1.1"]
  expect tab.texts(css("figcaption"))
    == ["18.4 m long. At full lock, the middle of the front axle turns on a radius of 8.0 m."]
  tab.click("Save")
  expect tab.texts(css(".verdict p")) == ["Wide comes closest, 0.05 m from Booth."]
}

test "the form takes the ends of its ranges, and nothing past them" {
  tab = open_vehicles()
  tab.click("Edit 40 ft container")
  for (field, past, end) in [
    ("Wheelbase (m)", "0.99", "1"),
    ("Front overhang (m)", "-0.01", "0"),
    ("Steering limit (°)", "80.1", "80"),
    ("Hitch to axle (m)", "20.01", "20"),
    ("Ahead of hitch (m)", "8.01", "8"),
    ("Hitch ahead of rear axle (m)", "-5.01", "-5"),
  ] {
    tab.type(field, past)
    tab.click("Save")
    expect tab.is_visible(role(:dialog))
    tab.type(field, end)
  }

  // The hitch is 6 m behind the front axle, so the trailer reaches past both ends of its truck.
  tab.click("Save")
  expect tab.texts(css(".vehicle small")) == ["30.9 m long, with a trailer"]
  expect tab.texts(css(".verdict p")) == ["40 ft container comes closest, 0.15 m from Booth."]
}

test "a form with a bad or missing number isn't saved, and Cancel drops it" {
  tab = open_vehicles()
  tab.click("Edit 40 ft container")
  tab.click("Trailer")
  for text in ["0", "", "long"] {
    tab.type("Wheelbase (m)", text)
    tab.click("Save")
    expect tab.is_visible(role(:dialog))
  }

  tab.click("Cancel")
  expect tab.is_disabled("Undo")
  tab.click("Edit 40 ft container")
  tab.click("Trailer")
  tab.click("Save")
  expect tab.texts(css(".vehicle small")) == ["6.1 m long, rigid"]
}

test "whatever another tab makes of the plan, Save keeps both its vehicles and what was typed" {
  set_time_limit(120s)
  (opened, rigid) = (fleet.forty_foot, fleet.rigid_truck)
  typed = Vehicle { ..opened, name: "Mine" }
  (theirs, saved): (List<Vehicle>, List<Vehicle>) = each(
    ([opened], [typed]),
    ([rigid, opened], [rigid, typed]),
    ([], [typed]),
    ([rigid], [rigid, typed]),
    ([typed], [typed, Vehicle { ..typed, name: "Mine 2", paint: :teal }]),
  )

  // Their ticks are kept, and a vehicle that's added is ticked.
  is_ticked = each(true, false)
  ticks = List.filled_by(saved.size, i => is_ticked or i == theirs.size)
  Trip { route, obstacles, .. } = examples.turnaround.trip(0)
  site = Plan {
    ..plan_with(route: route, vehicles: theirs, ticks: ticks[..theirs.size]),
    obstacles,
  }

  tab = open_vehicles()
  tab.click("Edit 40 ft container")
  tab.type("Vehicle name", "Mine")
  save_from_another_tab(tab, site)
  tab.click("Save")
  expect saved_plan(tab)
    == Plan { ..plan_with(route: route, vehicles: saved, ticks: ticks), obstacles }
  expect tab.count(css(".toast")) == saved.size - theirs.size
}

test "a click beside the form doesn't drop what has been typed" {
  tab = open_vehicles()
  tab.click("Edit 40 ft container")
  tab.type("Hitch to axle (m)", "9.6")
  tab.point_at(css(".vehicle-form"), -20.0, 20.0)
  tab.pointer_down()
  tab.pointer_up()
  tab.click("Save")
  expect tab.texts(css(".vehicle small")) == ["17.2 m long, with a trailer"]
}

test "nor does printing, or another tab's change to the site, and a reload asks first" {
  set_time_limit(120s)
  tab = open_vehicles()
  tab.click("Edit 40 ft container")
  tab.type("Hitch to axle (m)", "9.6")
  match each(0..3) {
    0 => {
      tab.set_printing(true)
      expect tab.is_visible(css(".collisions")) and not tab.is_visible(css(".vehicle-form"))
      tab.set_printing(false)
    }
    1 => save_from_another_tab(tab, empty_site)
    else => {
      tab.reload()
      expect tab.browser_messages() == ["Leave site?"]
      return
    }
  }

  tab.click("Save")
  tab.reload()
  tab.click("Vehicles")
  expect tab.texts(css(".vehicle small")) == ["17.2 m long, with a trailer"]
  expect tab.browser_messages().is_empty()
}

// Makes the 40 ft container a meter longer in one tab, without saving it, and opens another.
fn open_form_and_other_tab() -> (BrowserTab, BrowserTab) {
  (tab, other) = (open_vehicles(), open_tab("/"))
  tab.click("Edit 40 ft container")
  tab.type("Hitch to axle (m)", "9.6")
  other.click("Vehicles")
  (tab, other)
}

test "the form stays if another tab adds a vehicle, and Save replaces the one that was opened" {
  (tab, other) = open_form_and_other_tab()
  other.click("Add a vehicle")
  other.click(role(:menuitem, "Rigid truck"))
  tab.click("Save")
  expect tab.texts(css(".vehicle div"))
    == ["40 ft container 17.2 m long, with a trailer", "Rigid truck 9.8 m long, rigid"]
  expect tab.count(css(".toast")) == 0
}

test "if another tab changes the vehicle that was opened, Save adds a new one and says so" {
  (tab, other) = open_form_and_other_tab()
  other.click("Edit 40 ft container")
  other.type(trailer_width, "2.7")
  other.click("Save")
  tab.click("Save")
  expect tab.has_text(css(".toast"), "added as a new vehicle, “40 ft container 2”.")
  expect other.texts(css(".vehicle div")) == [
    "40 ft container 16.2 m long, with a trailer",
    "40 ft container 2 17.2 m long, with a trailer",
  ]
  other.click("Edit 40 ft container")
  expect other.value(trailer_width) == "2.7"
}

test "a new vehicle is ticked for the open route alone, and removing one affects them all" {
  tab = open_plan(two_lanes(south: 4.6))
  choose_route(tab, "Out")
  for control in ["Vehicles", "Add a vehicle", role(:menuitem, "Low loader")] { tab.click(control) }
  collision: List<Text> = ["First collision: Low loader hits Kiosk, 25.9 m along."]
  expect tab.texts(css(".verdict p")) == collision
  expect gate_of(tab)[1..] == ["In Passes 2.35 m", "Out Fails Contact"]
  before = saved_plan(tab)

  tab.click("Remove 40 ft container")
  expect tab.texts(css(".verdict p")) == collision
  expect gate_of(tab)[1..] == ["In No vehicle –", "Out Fails Contact"]
  tab.click("Undo")
  expect saved_plan(tab) == before and tab.is_checked(role(:checkbox, "40 ft container"))
  choose_route(tab, "In")
  expect tab.is_checked(role(:checkbox, "40 ft container"))
  expect not tab.is_checked(role(:checkbox, "Low loader"))
}

test "Save keeps another tab's untick, and the open route stays when that tab removes another" {
  set_time_limit(120s)
  (tab, other) = (open_plan(two_lanes()), open_tab("/"))
  for each_tab in [tab, other] {
    choose_route(each_tab, "Out")
    each_tab.click("Vehicles")
  }

  tab.click("Edit 40 ft container")
  tab.type(trailer_width, "3")
  other.click(role(:checkbox, "40 ft container"))
  expect open_route_of(tab) == "Out"
  choose_route(other, "In")
  for control in ["Routes", "Remove route"] { other.click(control) }
  tab.click("Save")
  expect tab.count(css(".vehicle")) == 1 and verdict_of(tab)[0] == "Nothing to check"
  tab.click(role(:checkbox, "40 ft container"))
  expect verdict_of(tab) == ["Route passes", "40 ft container comes closest, 1.00 m from Kiosk."]
  tab.click("Routes")
  expect tab.value("Route name") == "Out"
}
