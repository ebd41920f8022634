import test_tabs { BrowserTab, css }
import ../rules/geometry { Point, point }
import ../rules/helpers { circle, route_through, two_lanes }
import ../rules/routes { add_route }
import ./steps { choose_route, drag, map, numbers_in, open_plan, points_of, saved_plan, start_drag }
import ../rules/examples

with test_tabs

test "a route that isn't open is a named line, which is red if it fails" {
  tab = open_plan(two_lanes(south: 2.0))
  line = points_of(tab, ".other-route")
  expect line.first() == point(50.0, 7.0) and line.last() == point(0.0, 7.0)
  expect tab.texts(css(".route-name")) == ["Out"] and tab.count(css(".failing")) == 0
  expect numbers_in(tab, ".route-name", "transform")[1] == 7.0
  expect tab.count(css(".sweep")) == 1

  choose_route(tab, "Out")
  expect points_of(tab, ".other-route.failing").last() == point(50.0, 0.0)
  expect tab.texts(css(".route-name.failing")) == ["In"]
}

test "it isn't red while it waits for an obstacle's drag" {
  tab = open_plan(two_lanes(south: 2.0))
  choose_route(tab, "Out")
  start_drag(tab, (25.0, 2.0), (25.0, 3.5))
  expect tab.count(css(".failing")) == 0 and tab.count(css(".other-route.waiting")) == 1
  tab.pointer_up()
  expect tab.count(css(".failing, .waiting")) == 0
}

test "neither its line nor its ends can be dragged" {
  tab = open_plan(two_lanes())
  east = each(10.0, 50.0)
  drag(tab, (east, 7.0), (east, 12.0))
  expect tab.is_disabled("Undo") and saved_plan(tab) == two_lanes()
}

test "Show all takes in a route that's far from the open one" {
  var plan = two_lanes()
  plan.routes[1].route = route_through([(200.0, 90.0), (150.0, 120.0)])
  tab = open_plan(plan)
  for control in ["Zoom in", "Show all"] { tab.click(control) }
  (frame, line) = (tab.bounding_box(map), tab.bounding_box(css(".other-route")))
  expect line.x + line.width < frame.x + frame.width
    and line.y + line.height < frame.y + frame.height
  expect tab.texts(css(".route-name")) == ["Out"]
}

test "seven copies that lie on one line each have a name that can be read" {
  set_time_limit(120s)
  var plan = copy examples.tema_gate
  for _ in 0..7 { add_route(edit plan, copy plan.routes[0].route, 0) }
  tab = open_plan(plan)
  boxes = tab.bounding_boxes(css(".route-name text, .name"))
  expect tab.count(css(".route-name")) == 7
  expect boxes.all(box => boxes.count(it => it.overlaps(box)) == 1)
}

test "on a phone, no word or mark covers a route's name or arrow in the example, whichever is open" {
  set_time_limit(120s)
  tab = open_plan(examples.three_routes)
  tab.resize(390, 800)
  for name in ["In", "Out", "To inspection"] {
    choose_route(tab, name)
    boxes = tab.bounding_boxes(css(".route-name text, .route-arrow, .name, .gap-tag, .grip text"))
    expect tab.count(css(".route-name")) == 2
    expect boxes.all(box => boxes.count(it => it.overlaps(box)) == 1)
  }
}

// Where the nth arrow is, and the bearing that it points on. It's drawn facing east.
fn arrow_of(tab: BrowserTab, nth: Int) -> (Point, F64) {
  [x, y, turn, _] = numbers_in(tab, ".route-arrow:nth-child({nth} of .route-arrow)", "transform")
    else panic("it's placed, turned and scaled")
  (point(x, y), (turn + 90.0).floor_mod(360.0))
}

test "an arrow on each line shows which way it runs" {
  set_time_limit(120s)
  tab = open_plan(examples.three_routes)
  (on_out, westward) = arrow_of(tab, 1)
  expect on_out.y == -4.0 and -34.0 <= on_out.x <= 46.0 and westward == 270.0
  expect tab.count(css(".route-arrow")) == 2

  choose_route(tab, "Out")
  (on_in, eastward) = arrow_of(tab, 1)
  expect on_in.y == 4.0 and -34.0 <= on_in.x <= 46.0 and eastward == 90.0
}

test "an arrow follows a bend, and is red if its route fails" {
  var plan = two_lanes()
  plan.routes[1].route = circle(25.0)
  tab = open_plan(plan)
  (place, bearing) = arrow_of(tab, 1)
  clockwise = place.x.atan2(-place.y).to_degrees() + 90.0
  expect (place.length() - 25.0).abs() < 0.1 and (bearing - clockwise).to_radians().cos() > 0.999
  expect tab.count(css(".route-arrow.failing")) == 1
}

test "a line that's shorter than its name has its arrow just ahead of that" {
  var plan = two_lanes()
  plan.routes[1].route = route_through([(25.0, 21.0), (25.0, 20.0)])
  tab = open_plan(plan)
  (arrow, name) = (tab.bounding_box(css(".route-arrow")), tab.bounding_box(css(".route-name text")))
  expect arrow_of(tab, 1).1 == 0.0 and 0.0 < name.y - arrow.y - arrow.height < 8.0
}
