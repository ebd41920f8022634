// Why no point of a line is nearer to a footprint than `distance_to` says. This is all in the
// footprint's own coordinates.
//
// From a point that's beside one of the sides, walk along the line the way that gets no further
// off. You come to an end of the line, or draw level with a corner, or get inside, and
// `distance_to` looks at each of those.
part of clearance

spec fn is_footprint_size(half: Point) -> Bool { 0.4 <= half.x <= 20.0 and 0.4 <= half.y <= 20.0 }

spec fn is_line_in_range(start: Point, end: Point) -> Bool {
  is_within(start, 15e3) and is_within(end, 15e3)
}

// These three keep the prover from reading the code where it doesn't need to.
spec fn place_at(start: Point, end: Point, share: F64) -> Point {
  opaque
  start.mix(end, share)
}

spec fn Footprint.line_gap(self, start: Point, end: Point) -> F64 {
  opaque
  @distance_to(start, end)
}

spec fn Footprint.point_gap(self, place: Point) -> F64 {
  opaque
  @distance_to_point(place)
}

// What's true of x is true of y, by way of this.
spec fn flipped(place: Point) -> Point { point(place.y, place.x) }

spec fn is_between(value: F64, a: F64, b: F64) -> Bool {
  min(a, b) - 1e-7 <= value <= max(a, b) + 1e-7
}

// Going along a line from one share of it to another, where x reaches `level`.
spec fn crossing(start: Point, end: Point, from: F64, to: F64, level: F64) -> F64 {
  opaque
  (first, last) = (place_at(start, end, from).x, place_at(start, end, to).x)
  (from + (to - from) * ((level - first) / (last - first)).clamp(0.0, 1.0)).clamp(0.0, 1.0)
}

proof fn crosses(start: Point, end: Point, from: F64, to: F64, level: F64) {
  spec share = crossing(start, end, from, to, level)
  spec first = place_at(start, end, from)
  spec last = place_at(start, end, to)
  spec found = place_at(start, end, share)

  require is_line_in_range(start, end), 0.0 <= from <= 1.0, 0.0 <= to <= 1.0, level.abs() <= 21.0
  require first.x <= level < last.x - 1e-8 or last.x + 1e-8 < level <= first.x

  claim 0.0 <= share <= 1.0 and (found.x - level).abs() <= 1e-7
  claim is_between(found.y, first.y, last.y)

  is_in_range(start, end, from)
  part = ((level - first.x) / (last.x - first.x)).clamp(0.0, 1.0)
  reaches_level(first.x, last.x, level)
  mixes_twice(start, end, from, to, part)
  lands_on_level(first, last, level, part, found)
}

proof fn lands_on_level(first: Point, last: Point, level: F64, part: F64, found: Point) {
  require is_within(first, 16e3), is_within(last, 16e3), is_within(found, 16e3), level.abs() <= 21.0
  require 0.0 <= part <= 1.0, (first.x + (last.x - first.x) * part - level).abs() <= 1e-8
  require is_within(found - first.mix(last, part), 1e-8)
  claim (found.x - level).abs() <= 1e-7 and is_between(found.y, first.y, last.y)

  mix_is_between(first, last, part)
}

proof fn is_in_range(start: Point, end: Point, share: F64) {
  require is_line_in_range(start, end), 0.0 <= share <= 1.0
  claim is_within(place_at(start, end, share), 16e3)
}

proof fn reaches_level(first: F64, last: F64, level: F64) {
  spec part = ((level - first) / (last - first)).clamp(0.0, 1.0)

  require first.abs() <= 16e3, last.abs() <= 16e3, level.abs() <= 21.0
  require first <= level < last - 1e-8 or last + 1e-8 < level <= first

  claim 0.0 <= part <= 1.0 and (first + (last - first) * part - level).abs() <= 1e-8

  if not (first <= level < last - 1e-8) { prove last - first <= -9e-9 }
}

proof fn mixes_twice(start: Point, end: Point, from: F64, to: F64, part: F64) {
  spec share = (from + (to - from) * part).clamp(0.0, 1.0)

  require is_line_in_range(start, end), 0.0 <= from <= 1.0, 0.0 <= to <= 1.0, 0.0 <= part <= 1.0

  claim 0.0 <= share <= 1.0
  claim is_within(
    place_at(start, end, share) - place_at(start, end, from).mix(place_at(start, end, to), part),
    1e-8,
  )

  unclamped = from + (to - from) * part
  prove -1e-14 <= unclamped <= 1.0 + 1e-14
  prove (share - unclamped).abs() <= 2e-14
  prove is_within((end - start) * (share - unclamped), 1e-9)
}

proof fn mix_is_between(a: Point, b: Point, share: F64) {
  require is_within(a, 16e3), is_within(b, 16e3), 0.0 <= share <= 1.0
  claim min(a.x, b.x) - 1e-9 <= a.mix(b, share).x <= max(a.x, b.x) + 1e-9
  claim min(a.y, b.y) - 1e-9 <= a.mix(b, share).y <= max(a.y, b.y) + 1e-9
}

// Going from one share toward another, the last at which x is within `reach` of the middle.
spec fn last_within(start: Point, end: Point, from: F64, to: F64, reach: F64) -> F64 {
  opaque
  last = place_at(start, end, to).x
  if last.abs() <= reach + 2e-8 { return to }
  crossing(start, end, from, to, if last > 0.0 { reach } else { -reach })
}

proof fn stops_within(start: Point, end: Point, from: F64, to: F64, reach: F64) {
  spec share = last_within(start, end, from, to, reach)
  spec found = place_at(start, end, share)

  require is_line_in_range(start, end), 0.0 <= from <= 1.0, 0.0 <= to <= 1.0, 0.3 <= reach <= 21.0
  require place_at(start, end, from).x.abs() <= reach

  claim 0.0 <= share <= 1.0 and found.x.abs() <= reach + 2e-7
  claim identical(share, to) or found.x.abs() >= reach - 2e-7
  claim is_between(found.y, place_at(start, end, from).y, place_at(start, end, to).y)

  is_in_range(start, end, from)
  is_in_range(start, end, to)
  last = place_at(start, end, to).x
  if last.abs() > reach + 2e-8 {
    if last > 0.0 {
      crosses(start, end, from, to, reach)
    } else {
      crosses(start, end, from, to, -reach)
    }
  }
}

// Whether `distance_to` looks at this share of the line, in one way or another.
spec fn is_looked_at(half: Point, start: Point, end: Point, share: F64) -> Bool {
  place = place_at(start, end, share)
  share == 0.0 or share == 1.0 or is_off_a_corner(half, place) or is_well_inside(half, place)
}

spec fn is_off_a_corner(half: Point, place: Point) -> Bool {
  place.x.abs() >= half.x - 5e-6 and place.y.abs() >= half.y - 5e-6
}

spec fn is_well_inside(half: Point, place: Point) -> Bool {
  place.x.abs() <= half.x - 3e-6 and place.y.abs() <= half.y - 3e-6
}

// The walk from a point that's ahead of the footprint or behind it.
spec fn walked(half: Point, start: Point, end: Point, from: F64) -> F64 {
  opaque
  is_ahead = place_at(start, end, from).x > 0.0
  nearer_end = if is_ahead == (start.x <= end.x) { 0.0 } else { 1.0 }
  to = last_within(flipped(start), flipped(end), from, nearer_end, half.y - 4e-6)
  (last, face) = (place_at(start, end, to).x, half.x - 4e-6)
  if is_ahead and last < face - 2e-8 { return crossing(start, end, from, to, face) }
  if not is_ahead and last > 2e-8 - face { return crossing(start, end, from, to, -face) }
  to
}

proof fn walk_gets_no_further(half: Point, start: Point, end: Point, from: F64) {
  spec share = walked(half, start, end, from)
  spec first = place_at(start, end, from)
  spec found = place_at(start, end, share)

  require is_footprint_size(half), is_line_in_range(start, end), 0.0 <= from <= 1.0
  require first.x.abs() > half.x - 3e-6, first.y.abs() < half.y - 5e-6

  claim 0.0 <= share <= 1.0 and is_looked_at(half, start, end, share)
  claim found.x.abs() <= first.x.abs() + 1e-6 and found.y.abs() <= half.y

  is_ahead = first.x > 0.0
  nearer_end = if is_ahead == (start.x <= end.x) { 0.0 } else { 1.0 }
  is_nearer_end(start, end, from, is_ahead)
  flips_with_its_line(start, end, from)
  stops_within(flipped(start), flipped(end), from, nearer_end, half.y - 4e-6)
  to = last_within(flipped(start), flipped(end), from, nearer_end, half.y - 4e-6)
  (last, face) = (place_at(start, end, to).x, half.x - 4e-6)
  is_in_range(start, end, from)
  is_in_range(start, end, to)
  flips_with_its_line(start, end, to)
  prove place_at(start, end, to).y.abs() <= half.y - 3.7e-6
  if is_ahead and last < face - 2e-8 {
    prove identical(share, crossing(start, end, from, to, face))
    gets_inside(half, start, end, from, to, face)
  } else if not is_ahead and last > 2e-8 - face {
    prove identical(share, crossing(start, end, from, to, -face))
    gets_inside(half, start, end, from, to, -face)
  } else {
    prove identical(share, to)
  }
}

proof fn gets_inside(half: Point, start: Point, end: Point, from: F64, to: F64, level: F64) {
  spec share = crossing(start, end, from, to, level)
  spec first = place_at(start, end, from)
  spec last = place_at(start, end, to)

  require is_footprint_size(half),
    is_line_in_range(start, end),
    0.0 <= from <= 1.0,
    0.0 <= to <= 1.0
  require first.x <= level < last.x - 1e-8 or last.x + 1e-8 < level <= first.x
  require level.abs() <= half.x - 3.7e-6,
    first.y.abs() <= half.y - 3.7e-6,
    last.y.abs() <= half.y - 3.7e-6

  claim 0.0 <= share <= 1.0 and is_well_inside(half, place_at(start, end, share))

  crosses(start, end, from, to, level)
  is_in_range(start, end, share)
}

proof fn is_nearer_end(start: Point, end: Point, from: F64, is_ahead: Bool) {
  spec last = place_at(start, end, if is_ahead == (start.x <= end.x) { 0.0 } else { 1.0 }).x

  require is_line_in_range(start, end), 0.0 <= from <= 1.0

  claim if is_ahead {
    last <= place_at(start, end, from).x + 1e-8
  } else {
    last >= place_at(start, end, from).x - 1e-8
  }
}

proof fn inside_is_contact(box: Footprint, start: Point, end: Point, share: F64) {
  require is_footprint_size(box.half), is_line_in_range(start, end), 0.0 <= share <= 1.0
  require is_well_inside(box.half, place_at(start, end, share)), not is_within(end - start, 1e-6)
  claim box.line_gap(start, end) == 0.0

  (span, place) = (end - start, place_at(start, end, share))
  mix_is_between(start, end, share)
  prove box.separation(start, end) <= 0.0
  prove identical(place, start + span * share)
  is_crossed(box.half, start, span, share)
}

proof fn is_crossed(half: Point, start: Point, span: Point, share: F64) {
  require is_footprint_size(half),
    is_within(start, 15e3),
    is_within(span, 31e3),
    not is_within(span, 1e-6)
  require 0.0 <= share <= 1.0, is_well_inside(half, start + span * share)
  claim start.cross(span).abs() <= half.x * span.y.abs() + half.y * span.x.abs()

  crosses_alike(start, span, share)
  crosses_inside(half, start + span * share, span)
  prove span.x.abs() + span.y.abs() >= 9e-7
}

proof fn crosses_alike(start: Point, span: Point, share: F64) {
  spec place = start + span * share

  require is_within(start, 15e3),
    is_within(span, 31e3),
    not is_within(span, 1e-6),
    0.0 <= share <= 1.0,
    is_within(place, 21.0)

  claim (start.cross(span) - place.cross(span)).abs() <= (span.x.abs() + span.y.abs()) * 1e-7

  prove span.x.abs() + span.y.abs() >= 9e-7
  if is_within(span, 20.0) {
    prove is_within(start, 42.0)
  } else {
    prove span.x.abs() + span.y.abs() >= 19.0
  }
}

proof fn crosses_inside(half: Point, place: Point, span: Point) {
  require is_footprint_size(half),
    is_well_inside(half, place),
    is_within(span, 31e3),
    not is_within(span, 1e-6)
  claim place.cross(span).abs() + (span.x.abs() + span.y.abs()) * 2e-6
    <= half.x * span.y.abs() + half.y * span.x.abs()

  prove span.x.abs() + span.y.abs() >= 9e-7
  prove (place.x * span.y).abs() <= (half.x - 2.5e-6) * span.y.abs() + 1e-20
  prove (place.y * span.x).abs() <= (half.y - 2.5e-6) * span.x.abs() + 1e-20
}

// It's 0, or the least of six distances, none of which is a NaN.
proof fn takes_the_least(box: Footprint, start: Point, end: Point, corner: Point) {
  spec meters = box.line_gap(start, end)

  require is_footprint_size(box.half), is_line_in_range(start, end)
  require identical(corner.x, box.half.x) or identical(corner.x, -box.half.x)
  require identical(corner.y, box.half.y) or identical(corner.y, -box.half.y)

  claim 0.0 <= meters <= distance_to_segment(corner, start, end)
  claim meters <= box.point_gap(start) and meters <= box.point_gap(end)

  has_a_distance(box, start)
  has_a_distance(box, end)
  has_a_nearest(box.half, start, end)
  has_a_nearest(-box.half, start, end)
  has_a_nearest(point(box.half.x, -box.half.y), start, end)
  has_a_nearest(point(-box.half.x, box.half.y), start, end)
}

proof fn has_a_distance(box: Footprint, place: Point) {
  require is_footprint_size(box.half), is_within(place, 16e3)
  claim 0.0 <= box.point_gap(place) <= 1e6
}

proof fn has_a_nearest(from: Point, start: Point, end: Point) {
  require is_within(from, 20.0), is_line_in_range(start, end)
  claim 0.0 <= distance_to_segment(from, start, end) <= 1e6
}

// Whether `place` sticks out past each side by no more than `other` does.
spec fn is_no_further(half: Point, place: Point, other: Point) -> Bool {
  place.x.abs() <= max(other.x.abs(), half.x) + 5e-6
    and place.y.abs() <= max(other.y.abs(), half.y) + 5e-6
}

spec fn Footprint.overshoot(self, place: Point) -> Point {
  (place.abs() - @half).max(point(0.0, 0.0))
}

proof fn is_no_further_off(box: Footprint, place: Point, other: Point) {
  require is_footprint_size(box.half), is_within(place, 16e3), is_within(other, 16e3)
  require box.point_gap(other) <= 7.0, is_no_further(box.half, place, other)
  claim 0.0 <= box.point_gap(place) <= box.point_gap(other) + 2e-5

  geometry.bounds_its_parts(box.overshoot(other))
  geometry.is_hardly_longer(box.overshoot(place), box.overshoot(other))
}

spec fn Footprint.corner_by(self, place: Point) -> Point {
  point(
    if place.x > 0.0 { @half.x } else { -@half.x },
    if place.y > 0.0 { @half.y } else { -@half.y },
  )
}

proof fn is_nearest_its_corner(box: Footprint, place: Point) {
  require is_footprint_size(box.half),
    is_within(place, 16e3),
    is_off_a_corner(box.half, place),
    box.point_gap(place) <= 6.5
  claim distance(box.corner_by(place), place) <= 7.0
  claim 0.0 <= distance(box.corner_by(place), place) <= box.point_gap(place) + 2e-5

  geometry.bounds_its_parts(box.overshoot(place))
  geometry.is_hardly_longer(place - box.corner_by(place), box.overshoot(place))
}

proof fn measures_what_it_looks_at(box: Footprint, start: Point, end: Point, share: F64) {
  spec place = place_at(start, end, share)

  require is_footprint_size(box.half), is_line_in_range(start, end), 0.0 <= share <= 1.0
  require is_looked_at(box.half, start, end, share), box.point_gap(place) <= 6.5

  claim 0.0 <= box.line_gap(start, end) <= box.point_gap(place) + 2.3e-4

  is_in_range(start, end, share)
  has_a_distance(box, place)
  takes_the_least(box, start, end, box.corner_by(place))
  if share == 0.0 or is_within(end - start, 1e-6) {
    is_by_an_end(start, end, share)
    is_as_near_as(box, start, place)
  } else if share == 1.0 {
    is_by_an_end(start, end, share)
    is_as_near_as(box, end, place)  // This is the case above, at the other end.
  } else if is_off_a_corner(box.half, place) {
    is_as_near_as_its_corner(box, start, end, share, place)
  } else {
    inside_is_contact(box, start, end, share)
  }
}

proof fn is_as_near_as(box: Footprint, end: Point, place: Point) {
  require is_footprint_size(box.half), is_within(end, 16e3), is_within(place, 16e3)
  require 0.0 <= box.point_gap(place) <= 7.0, is_within(place - end, 2e-6)
  claim box.point_gap(end) <= box.point_gap(place) + 2.3e-4

  is_no_further_off(box, end, place)
  allows_more(box.point_gap(end), 2e-5, box.point_gap(place), 2.3e-4)
}

proof fn is_as_near_as_its_corner(
  box: Footprint,
  start: Point,
  end: Point,
  share: F64,
  place: Point,
) {
  require is_footprint_size(box.half), is_line_in_range(start, end), 0.0 <= share <= 1.0
  require identical(place, place_at(start, end, share)), is_within(place, 16e3)
  require is_off_a_corner(box.half, place), 0.0 <= box.point_gap(place) <= 6.5
  claim distance_to_segment(box.corner_by(place), start, end) <= box.point_gap(place) + 2.3e-4

  is_nearest_its_corner(box, place)
  geometry.no_point_is_nearer(box.corner_by(place), start, end, share)
  allowances_add(
    distance_to_segment(box.corner_by(place), start, end),
    2e-4,
    distance(box.corner_by(place), place),
    2e-5,
    box.point_gap(place),
    2.3e-4,
  )
}

proof fn is_by_an_end(start: Point, end: Point, share: F64) {
  require is_line_in_range(start, end), 0.0 <= share <= 1.0
  claim if share <= 1e-12 or is_within(end - start, 1e-6) {
    is_within(place_at(start, end, share) - start, 2e-6)
  }

  claim if share >= 0.999_999_999_999 { is_within(place_at(start, end, share) - end, 2e-6) }

  if share >= 0.999_999_999_999 { prove is_within((end - start) * (1.0 - share), 1e-7) }
}

proof fn flips_with_its_line(start: Point, end: Point, share: F64) {
  claim identical(
    place_at(flipped(start), flipped(end), share),
    flipped(place_at(start, end, share)),
  )
}

proof fn misses_no_point(box: Footprint, start: Point, end: Point, share: F64) {
  spec place = place_at(start, end, share)

  require is_footprint_size(box.half), is_line_in_range(start, end), 0.0 <= share <= 1.0
  require box.point_gap(place) <= 6.0

  claim box.line_gap(start, end) <= box.point_gap(place) + 2.6e-4

  found = looked_at_instead(box.half, start, end, share)
  finds_one_that_is_looked_at(box.half, start, end, share)
  is_in_range(start, end, share)
  is_in_range(start, end, found)
  has_a_distance(box, place)
  has_a_distance(box, place_at(start, end, found))
  is_no_further_off(box, place_at(start, end, found), place)
  measures_what_it_looks_at(box, start, end, found)
  allowances_add(
    box.line_gap(start, end),
    2.3e-4,
    box.point_gap(place_at(start, end, found)),
    2e-5,
    box.point_gap(place),
    2.6e-4,
  )
}

spec fn looked_at_instead(half: Point, start: Point, end: Point, share: F64) -> F64 {
  opaque
  if is_looked_at(half, start, end, share) { return share }
  if place_at(start, end, share).x.abs() > half.x - 3e-6 { return walked(half, start, end, share) }
  walked(flipped(half), flipped(start), flipped(end), share)
}

proof fn finds_one_that_is_looked_at(half: Point, start: Point, end: Point, share: F64) {
  spec found = looked_at_instead(half, start, end, share)

  require is_footprint_size(half), is_line_in_range(start, end), 0.0 <= share <= 1.0

  claim 0.0 <= found <= 1.0 and is_looked_at(half, start, end, found)
  claim is_no_further(half, place_at(start, end, found), place_at(start, end, share))

  is_in_range(start, end, share)
  if not is_looked_at(half, start, end, share) {
    if place_at(start, end, share).x.abs() > half.x - 3e-6 {
      walk_gets_no_further(half, start, end, share)
    } else {
      flips_with_its_line(start, end, share)
      flips_with_its_line(start, end, found)
      walk_gets_no_further(flipped(half), flipped(start), flipped(end), share)
      prove identical(found, walked(flipped(half), flipped(start), flipped(end), share))
      prove place_at(start, end, found).y.abs() <= place_at(start, end, share).y.abs() + 1e-6
    }
  }
}

proof fn allowances_add(a: F64, first: F64, b: F64, second: F64, c: F64, both: F64) {
  require 0.0 <= b,
    0.0 <= c <= 1e6,
    0.0 <= first <= 1.0,
    0.0 <= second <= 1.0,
    first + second + 1e-8 <= both <= 1.0
  require a <= b + first, b <= c + second
  claim a <= c + both
}

proof fn allows_more(a: F64, less: F64, b: F64, more: F64) {
  require 0.0 <= b <= 1e6, 0.0 <= less <= 1.0, less + 1e-8 <= more <= 1.0, a <= b + less
  claim a <= b + more
}
