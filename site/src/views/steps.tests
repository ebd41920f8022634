// Steps and questions that the page tests share. Places on the map are in meters.
import json
import test_tabs { BrowserTab, becomes_true, css, open_blank_tab, role, wait }
import ../rules/geometry { Point, point }
import ../rules/plan { Plan }

pub const map = "Site map"
pub const slider = "Distance along the route"

// In the vehicle form, where the truck's width has the same label.
pub const trailer_width = css("input[name='trailer.unit.width']")

// The two amber verdicts, and what a search says if it has nothing to offer.
pub const tight = "Route passes, but it's tight"
pub const stops_short = "Route passes, but it stops short"
pub const nothing_found = "No better route was found near this one."

pub fn open_plan(plan: Plan) -> BrowserTab {
  tab = open_blank_tab()
  tab.store(:local, "plan", json.encode(plan))
  tab.visit("/")
  tab
}

pub fn saved_plan(tab: BrowserTab) -> Plan? {
  json.try_decode<Plan>(tab.stored(:local, "plan") else "")
}

// For a test that has opened or changed a plan, so that there has to be one.
pub fn plan_in(tab: BrowserTab) -> Plan { saved_plan(tab) else panic("no plan has been saved") }

// The page in `tab` hears of it just as it would if another tab had saved it.
pub fn save_from_another_tab(tab: BrowserTab, plan: Plan) {
  tab.store(:local, "plan", json.encode(plan))
}

// The east, the south and the heading of each of a route's points.
pub fn waypoints_in(tab: BrowserTab, route: Size) -> List<(F64, F64, F64?)> {
  plan_in(tab).routes[route].route.waypoints.map(it => (it.place.x, it.place.y, it.bearing))
}

pub fn choose_from_examples(tab: BrowserTab, label: Str) {
  tab.click("Examples")
  tab.click(role(:menuitem, label))
}

pub fn click_at(tab: BrowserTab, x: F64, y: F64) {
  tab.point_at(map, x, y)
  tab.pointer_down()
  tab.pointer_up()
}

pub fn drag(tab: BrowserTab, from: (F64, F64), to: (F64, F64)) {
  start_drag(tab, from, to)
  tab.pointer_up()
}

pub fn start_drag(tab: BrowserTab, from: (F64, F64), to: (F64, F64)) {
  tab.point_at(map, from.0, from.1)
  tab.pointer_down()
  tab.point_at(map, to.0, to.1)
}

// All the numbers in one of an element's attributes.
pub fn numbers_in(tab: BrowserTab, selector: Str, attribute: Str) -> List<F64> {
  var text = tab.attribute(css(selector), attribute) else ""
  for mark in ["M", "L", "Z", "(", ")"] { text = text.replace(mark, " ") }
  text.split(' ').list().filter_map(word => word.to_float())
}

pub fn points_of(tab: BrowserTab, selector: Str) -> List<Point> {
  numbers = numbers_in(tab, selector, "d")
  List.filled_by(numbers.size / 2, i => point(numbers[2 * i], numbers[2 * i + 1]))
}

pub fn enter(tab: BrowserTab, field: Str, text: Str) {
  tab.type(field, text)
  tab.press("enter")
}

pub fn select_entry(tab: BrowserTab, name: Str) {
  tab.click("Site")
  tab.click(css(".entry", showing: name))
}

pub fn choose_route(tab: BrowserTab, name: Str) { tab.click(css(".row-link", text: name)) }

pub fn copy_reversed(tab: BrowserTab) {
  tab.click("Routes")
  tab.click("Copy reversed")
}

// Presses one of the search's buttons, and waits for the search to end.
pub fn search(tab: BrowserTab, button: Str) {
  tab.click(button)
  expect becomes_true(60s, () => not tab.is_visible("Stop searching"))
}

// The open route's verdict: its heading, and then its reason.
pub fn verdict_of(tab: BrowserTab) -> List<Text> { tab.texts(css(".verdict :is(h2, p)")) }

pub fn open_route_of(tab: BrowserTab) -> Text {
  tab.texts(css(".row-link[aria-current=true]")).join("")
}

// Each route's least gap to the selected obstacle.
pub fn gaps_of(tab: BrowserTab) -> List<Text> { tab.texts(css(".route-gaps dl > div")) }

// The gate's verdict, and then each line of its list.
pub fn gate_of(tab: BrowserTab) -> List<Text> { tab.texts(css(".gate h2, .gate tbody tr")) }

pub fn choose_file(tab: BrowserTab, text: Str) {
  tab.add_file("plan.json", "application/json", text.bytes)
  tab.type(css("input[type=file]"), "plan.json")
  wait(100ms)
}
