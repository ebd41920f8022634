// These use the keyboard alone.
import test_tabs { BrowserTab, css }
import ../rules/editing
import ../rules/examples { booth, curb, empty_site }
import ../rules/geometry { Point, point }
import ../rules/handles { Grip, Handle, handles_of }
import ../rules/plan { Plan }
import ./steps { enter, open_plan, saved_plan }

with test_tabs

test "a booth can be marked without a pointer" {
  tab = open_plan(empty_site)
  for control in ["Site", "Add a booth"] { tab.press_in(control, "enter") }
  enter(tab, "South (m)", "3")
  expect tab.texts(css(".verdict p")) == ["40 ft container comes closest, 0.55 m from Booth."]
}

fn enter_place(tab: BrowserTab, place: Point) {
  enter(tab, "East (m)", "{place.x}")
  enter(tab, "South (m)", "{place.y}")
}

test "an island can be marked without a pointer" {
  set_time_limit(120s)
  corners = [(10.0, 4.0), (30.0, 4.0), (30.0, 9.0)]
  tab = open_plan(empty_site)
  for control in ["Site", "Add a curb", "Add a corner"] { tab.press_in(control, "enter") }
  for i, (x, y) in corners {
    tab.type("Corner", "Corner {i + 1}")
    enter_place(tab, point(x, y))
  }

  tab.press_in("Solid island", "space")
  expect saved_plan(tab)
    == Plan { ..empty_site, obstacles: [curb("Curb", corners, is_island: true)] }
}

const yard = Plan {
  ..empty_site,
  obstacles: [
    booth("Kiosk", 20.0, 5.0, 4.0, 2.0),
    curb("Verge", [(0.0, -5.0), (30.0, -5.0), (30.0, -12.0)], is_island: true),
  ],
}

// A new kind of handle won't compile until it has a way here.
fn do_by_keys(tab: BrowserTab, grip: Grip, wanted: Plan) {
  match grip {
    :waypoint(i) | :heading(i) | :leg(i) => {
      tab.press_in(css(".entry", showing: "Point {i + 1}"), "enter")
      if grip is :leg(_) { tab.press_in("Add a point", "enter") }
      waypoint = wanted.trip(0).route.waypoints[if grip is :leg(_) { i + 1 } else { i }]
      enter_place(tab, waypoint.place)
      if waypoint.bearing is some(bearing) { enter(tab, "Heading (°)", "{bearing}") }
    }
    :obstacle(i) | :turn(i) | :corner(i, _) | :side(i, _) => {
      tab.press_in(css(".entry", showing: wanted.obstacles[i].name), "enter")
      match wanted.obstacles[i].shape {
        :booth(it) => {
          enter_place(tab, it.center)
          enter(tab, "Length (m)", "{it.length}")
          enter(tab, "Width (m)", "{it.width}")
          enter(tab, "Bearing (°)", "{it.bearing}")
        }
        :curb(it) => if grip is :corner(_, at) | :side(_, at) {
          tab.type("Corner", "Corner {at + 1}")
          if grip is :side(_, _) { tab.press_in("Add a corner", "enter") }
          enter_place(tab, it.corners[if grip is :side(_, _) { at + 1 } else { at }])
        } else {
          for key in ["shift+right", "shift+down"] { tab.press_in(steps.map, key) }
        }
      }
    }
  }
}

test "whatever a drag of a handle does can be done without a pointer" {
  set_time_limit(120s)
  grip: Grip = each(
    :waypoint(1),
    :heading(1),
    :leg(0),
    :obstacle(0),
    :turn(0),
    :corner(0, 1),
    :obstacle(1),
    :corner(1, 1),
    :side(1, 0),
    :side(1, 2),
  )

  handle = handles_of(yard.trip(0), grip.part(), 0.1).first_where(it => it.grip == grip)
    else Handle { grip, place: point(10.0, 0.0) }
  var wanted = copy yard
  editing.drag(edit wanted, 0, handle, point(1.0, 1.0))
  tab = open_plan(yard)
  tab.press_in("Site", "enter")
  do_by_keys(tab, grip, wanted)
  expect wanted != yard and saved_plan(tab) == wanted
}
