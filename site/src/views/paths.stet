// Writes points as SVG's attributes take them.
import ../rules/geometry { Bounds, Point }

// A millimeter is finer than the map can show, and keeps a long path's text short.
fn coordinates(place: Point) -> Text {
  "{(place.x * 1000.0).round() / 1000.0} {(place.y * 1000.0).round() / 1000.0}"
}

pub fn line(points: [Point]) -> Text {
  if points.is_empty() { "" } else { "M" + points.map(it => coordinates(it)).join("L") }
}

pub fn polygon(points: [Point]) -> Text { line(points) + "Z" }

// Places a drawing that's made at the origin, facing east.
pub fn placed(place: Point, bearing: F64) -> Text {
  "translate({coordinates(place)}) rotate({(bearing - 90.0).to_fixed(3)})"
}

// Places a drawing that's made in pixels, so that it keeps its size as the map zooms.
pub fn pinned(place: Point, pixel: F64) -> Text { "translate({coordinates(place)}) scale({pixel})" }

pub fn view_box(bounds: Bounds) -> Text {
  Bounds { low, high } = bounds
  "{low.x} {low.y} {high.x - low.x} {high.y - low.y}"
}
