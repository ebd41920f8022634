import test_tabs { css }
import ../rules/geometry { point }
import ../rules/helpers { route_through, two_lanes }
import ../rules/routes { add_route }
import ./steps { choose_route, drag, map, numbers_in, open_plan, points_of, saved_plan, start_drag }
import ../rules/examples

with test_tabs

test "a route that isn't open is a named line, which is red if it fails" {
  tab = open_plan(two_lanes(south: 2.0))
  line = points_of(tab, ".other-route")
  expect line.first() == point(50.0, 7.0) and line.last() == point(0.0, 7.0)
  expect tab.texts(css(".route-name")) == ["Out"] and tab.count(css(".failing")) == 0
  expect numbers_in(tab, ".route-name", "transform")[1] == 7.0
  expect tab.count(css(".sweep")) == 1

  choose_route(tab, "Out")
  expect points_of(tab, ".other-route.failing").last() == point(50.0, 0.0)
  expect tab.texts(css(".route-name.failing")) == ["In"]
}

test "it isn't red while it waits for an obstacle's drag" {
  tab = open_plan(two_lanes(south: 2.0))
  choose_route(tab, "Out")
  start_drag(tab, (25.0, 2.0), (25.0, 3.5))
  expect tab.count(css(".failing")) == 0 and tab.count(css(".other-route.waiting")) == 1
  tab.pointer_up()
  expect tab.count(css(".failing, .waiting")) == 0
}

test "neither its line nor its ends can be dragged" {
  tab = open_plan(two_lanes())
  east = each(10.0, 50.0)
  drag(tab, (east, 7.0), (east, 12.0))
  expect tab.is_disabled("Undo") and saved_plan(tab) == two_lanes()
}

test "Show all takes in a route that's far from the open one" {
  var plan = two_lanes()
  plan.routes[1].route = route_through([(200.0, 90.0), (150.0, 120.0)])
  tab = open_plan(plan)
  for control in ["Zoom in", "Show all"] { tab.click(control) }
  (frame, line) = (tab.bounding_box(map), tab.bounding_box(css(".other-route")))
  expect line.x + line.width < frame.x + frame.width
    and line.y + line.height < frame.y + frame.height
  expect tab.texts(css(".route-name")) == ["Out"]
}

test "seven copies that lie on one line each have a name that can be read" {
  set_time_limit(120s)
  var plan = copy examples.tema_gate
  for _ in 0..7 { add_route(edit plan, copy plan.routes[0].route, 0) }
  tab = open_plan(plan)
  boxes = tab.bounding_boxes(css(".route-name text, .name"))
  expect tab.count(css(".route-name")) == 7
  expect boxes.all(box => boxes.count(it => it.overlaps(box)) == 1)
}

test "on a phone, no word or mark covers a route's name in the example, whichever is open" {
  set_time_limit(120s)
  tab = open_plan(examples.three_routes)
  tab.resize(390, 800)
  for name in ["In", "Out", "To inspection"] {
    choose_route(tab, name)
    boxes = tab.bounding_boxes(css(".route-name text, .name, .gap-tag, .grip text"))
    expect tab.count(css(".route-name")) == 2
    expect boxes.all(box => boxes.count(it => it.overlaps(box)) == 1)
  }
}
