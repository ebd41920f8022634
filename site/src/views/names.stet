// Writes the obstacles' names on the map.
import ../rules/geometry { Point, distance, point }
import ../rules/obstacle { Outline }
import ../state/camera
import ../state/work
import ./paths

// About how many pixels one letter takes.
const letter = point(6.0, 14.0)

data Label { text: Text, center: Point, size: Point }

pub view Names() {
  for index, label in readable_labels() key index {
    <text class="name" transform={paths.pinned(label.center, camera.pixel)}>{label.text}</text>
  }
}

// A name that would run into an earlier one is left out until the map is zoomed in.
fn readable_labels() -> List<Label> {
  var labels = List<Label>()
  for index, obstacle in work.plan.obstacles {
    label = Label(obstacle.name, work.report.outlines[index], camera.pixel)
    if not labels.any(other => other.overlaps(label)) { labels.push(label) }
  }

  labels
}

// A line's name goes on the side away from the route. Any other goes inside if there's room, or
// else to the left.
fn Label.new(text: Str, outline: Outline, pixel: F64) -> Label {
  size = point(F64(text.char_count()) * letter.x, letter.y) * pixel
  (low, high) = (outline.bounds.low, outline.bounds.high)
  center = if not outline.is_solid {
    middle = outline.points[0].mix(outline.points[1], 0.5)
    middle + point(0.0, if is_north_of_route(middle) { -size.y } else { size.y })
  } else if high.x - low.x > size.x {
    low.mix(high, 0.5)
  } else {
    point(low.x - size.x / 2.0 - 9.0 * pixel, low.mix(high, 0.5).y)
  }

  Label { text, center, size }
}

fn is_north_of_route(place: Point) -> Bool {
  nearest = work.report.curve.stations.min_by(it => distance(it.place, place))
  nearest is some(station) and place.y < station.place.y
}

fn Label.overlaps(self, other: Label) -> Bool {
  apart = (@center - other.center).abs() - (@size + other.size) / 2.0
  apart.x < 0.0 and apart.y < 0.0
}
