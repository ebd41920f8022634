// Writes the obstacles' names on the map.
import ../rules/check { Check }
import ../rules/geometry { Bounds, Direction, Point, distance, east, point }
import ../rules/obstacle { Outline }
import ../rules/report { Report }
import ../state/camera { Frame }
import ./lettering { beside, centered, size_of }
import ./paths

// A name that's outside its obstacle has a `tie`, which is the place there that it points to.
pub data Label { text: Text, box: Bounds, tie: Point? = none }

pub view Names(labels: [Label], pixel: F64) {
  <g class="names">
    for index, label in labels key index {
      <Name label={label} pixel={pixel}/>
    }
  </g>
}

view Name(label: Label, pixel: F64) {
  (box, middle) = (label.box, label.box.middle())

  // The box's width is a guess, so the text is set against the side that a tie leaves from.
  (x, anchor): (F64, Literal) = match label.tie {
    some(tie) if tie.x > box.high.x => (box.high.x - 3.0 * pixel, "end")
    some(tie) if tie.x < box.low.x => (box.low.x + 3.0 * pixel, "start")
    else => (middle.x, "middle")
  }

  <g>
    if label.tie is some(tie) {
      <path class="tie" d={paths.line([tie.max(box.low).min(box.high), tie])}/>
      <circle r="3" transform={paths.pinned(tie, pixel)}/>
    }
    <text class="name" text-anchor={anchor} transform={paths.pinned(point(x, middle.y), pixel)}>
      {label.text}
    </text>
  </g>
}

// A name that would run into an earlier one is left out until the map is zoomed in.
pub fn readable_labels(check: Check, frame: Frame) -> List<Label> {
  var labels = List<Label>()
  for index, obstacle in check.trip.obstacles {
    text = if obstacle.is_guide { "{obstacle.name} (guide)" } else { obstacle.name }
    choices = labels_for(text, check.report.outlines[index], check.report, frame)
    label = choices.first_where(it => not labels.any(other => other.box.overlaps(it.box)))
    labels.push(label else continue)
  }

  labels
}

// A name goes inside if there's room, in the middle or a little above or below it. Otherwise it
// goes to the left, or beside the first side if the middle isn't the obstacle's own.
fn labels_for(text: Str, outline: Outline, report: Report, frame: Frame) -> List<Label> {
  pixel = frame.pixel
  (size, middle, gap) = (size_of(text, pixel), outline.bounds.middle(), 14.0 * pixel)
  rows = [0.0, -1.5, 1.5].map(lines => centered(middle + point(0.0, lines * size.y), size))
  inside = rows.filter(box => is_own_ground(box, outline, report))
  if not inside.is_empty() { return inside.map(box => Label { text, box }) }

  if is_own_ground(Bounds { low: middle, high: middle }, outline, report) {
    half = outline.bounds.high - middle
    boxes = [point(-1.0, 0.0), point(1.0, 0.0), point(0.0, 1.0), point(0.0, -1.0)].map(away => {
      beside(middle + away * away.abs().dot(half), away, gap, size)
    })

    return on_map(boxes, frame).map(box => Label { text, box, tie: middle })
  }

  (start, end) = (outline.points[0], outline.points[1])
  tie = start.mix(end, 0.5)
  across = (Direction.along(end - start) else east).right()
  away = away_from_route(tie, across, report)
  on_map([away, -away].map(it => beside(tie, it, gap, size)), frame)
    .map(box => Label { text, box, tie })
}

// The first box, unless that runs off the map and some of the others don't.
fn on_map(boxes: [Bounds], frame: Frame) -> List<Bounds> {
  whole = boxes.filter(it => frame.shows(it))
  if whole.is_empty() or frame.shows(boxes[0]) { [boxes[0]] } else { whole }
}

// The box lies along the inside of the outline, and on nothing smaller that stands there.
fn is_own_ground(box: Bounds, outline: Outline, report: Report) -> Bool {
  is_inside = [0.0, 0.25, 0.5, 0.75, 1.0].all(share => {
    outline.encloses(point(box.low.mix(box.high, share).x, box.middle().y))
  })

  is_inside and not report.outlines.any(other => {
    other.is_solid and other.bounds.overlaps(box) and span_of(other) < span_of(outline)
  })
}

fn span_of(outline: Outline) -> F64 { distance(outline.bounds.low, outline.bounds.high) }

fn away_from_route(place: Point, across: Point, report: Report) -> Point {
  nearest = report.curve.stations.min_by(it => distance(it.place, place))
  if nearest is some(station) and across.dot(place - station.place) < 0.0 {
    -across
  } else {
    across
  }
}
