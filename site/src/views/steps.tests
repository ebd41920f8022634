// Steps and questions that the page tests share. Places on the map are in meters.
import test_tabs { BrowserTab, css }
import ../rules/geometry { Point, point }

pub const map = "Site map"

pub fn drag(tab: BrowserTab, from: (F64, F64), to: (F64, F64)) {
  start_drag(tab, from, to)
  tab.pointer_up()
}

pub fn start_drag(tab: BrowserTab, from: (F64, F64), to: (F64, F64)) {
  tab.point_at(map, from.0, from.1)
  tab.pointer_down()
  tab.point_at(map, to.0, to.1)
}

// All the numbers in one of an element's attributes.
pub fn numbers_in(tab: BrowserTab, selector: Str, attribute: Str) -> List<F64> {
  var text = tab.attribute(css(selector), attribute) else ""
  for mark in ["M", "L", "Z", "(", ")"] { text = text.replace(mark, " ") }
  text.split(' ').list().filter_map(word => word.to_float())
}

pub fn points_of(tab: BrowserTab, selector: Str) -> List<Point> {
  numbers = numbers_in(tab, selector, "d")
  List.filled_by(numbers.size / 2, i => point(numbers[2 * i], numbers[2 * i + 1]))
}
