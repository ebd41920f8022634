// Marks on the map what the check found.
import ../rules/check { Check }
import ../rules/clearance { Span, gap_between, shortest_span }
import ../rules/geometry { Bounds, Point, point }
import ../rules/run { Encounter }
import ./lettering { centered }
import ./paths
import ./words

pub view Excesses(check: Check) {
  for index, excess in check.report.excesses key index {
    // The angle at a step is that of the move which led there.
    stations =
      check.report.curve.stations[max(excess.stretch.first - 1, 0)..excess.stretch.last + 1]
    <path class="past-limit" d={paths.line(stations.map(it => it.place))}/>
  }
}

pub view Contacts(check: Check, pixel: F64) {
  // The first collision is drawn last, so that it's on top.
  for index, hit in reverse check.report.collisions key index {
    <g class="contact" transform={paths.pinned(span_of(check, hit).on_obstacle, pixel)}>
      <circle class="ring" r="11"/>
      <path d="M0 0L-26 10"/>
      <circle r="3"/>
      <circle cx="-26" cy="10" r="10"/>
      <text x="-26" y="10">"{index + 1}"</text>
    </g>
  }

  if tagged(check) is some(nearest) {
    span = span_of(check, nearest)
    <path class="gap-line" d={paths.line([span.on_body, span.on_obstacle])}/>
    <g class="gap-tag" transform={paths.pinned(tag_place(span, pixel), pixel)}>
      <rect x="-25" y="-10" width="50" height="20" rx="10"/>
      <text>{words.gap(nearest.gap)}</text>
    </g>
  }
}

// The ground under the marks that have words on them.
pub fn covered(check: Check, pixel: F64) -> List<Bounds> {
  var boxes = check.report.collisions.map(hit => {
    centered(span_of(check, hit).on_obstacle + point(-13.0, 5.0) * pixel, point(48.0, 32.0) * pixel)
  })

  if tagged(check) is some(nearest) {
    boxes.push(centered(tag_place(span_of(check, nearest), pixel), point(50.0, 20.0) * pixel))
  }

  boxes
}

fn tagged(check: Check) -> Encounter? {
  if check.nearest() is :gap(nearest) and nearest.gap > 0 { nearest } else { none }
}

fn tag_place(span: Span, pixel: F64) -> Point {
  span.on_body - (span.on_obstacle - span.on_body).normalize_or_zero() * (34.0 * pixel)
}

fn span_of(check: Check, encounter: Encounter) -> Span {
  outline = check.report.outlines[encounter.obstacle]
  pose = check.report.runs[encounter.run].poses[encounter.step]
  shortest_span(pose.bodies().min_by(it => gap_between(it, outline)) else pose.tractor, outline)
}
