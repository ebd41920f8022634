// Why a gap is never made up. Whatever is measured, this finds a point of the line that's that
// near.
part of clearance

spec fn gets_within(box: Footprint, start: Point, end: Point, meters: F64) -> Bool {
  any share: F64 { is_near_at(box, start, end, share, meters) }
}

spec fn is_near_at(box: Footprint, start: Point, end: Point, share: F64, meters: F64) -> Bool {
  opaque
  0.0 <= share <= 1.0 and box.point_gap(place_at(start, end, share)) <= meters + 2e-5
}

proof fn measures_a_real_point(box: Footprint, start: Point, end: Point) {
  spec meters = box.line_gap(start, end)

  require is_footprint_size(box.half), is_line_in_range(start, end), meters <= 5.0

  claim gets_within(box, start, end, meters)

  is_one_of_seven(box, start, end)
  if is_contact(box, start, end) { contact_is_real(box, start, end) }
  ends_are_real(box, start, end)
  corner_is_real(box, start, end, box.half)
  corner_is_real(box, start, end, -box.half)
  corner_is_real(box, start, end, point(box.half.x, -box.half.y))
  corner_is_real(box, start, end, point(-box.half.x, box.half.y))
}

spec fn is_contact(box: Footprint, start: Point, end: Point) -> Bool {
  opaque
  span = end - start
  start.cross(span).abs() <= box.half.x * span.y.abs() + box.half.y * span.x.abs()
    and box.separation(start, end) <= 0.0
}

proof fn is_one_of_seven(box: Footprint, start: Point, end: Point) {
  spec meters = box.line_gap(start, end)

  require is_footprint_size(box.half), is_line_in_range(start, end), meters <= 5.0

  claim (is_contact(box, start, end) and identical(meters, 0.0))
    or identical(meters, box.point_gap(start))
    or identical(meters, box.point_gap(end))
    or identical(meters, distance_to_segment(box.half, start, end))
    or identical(meters, distance_to_segment(-box.half, start, end))
    or identical(meters, distance_to_segment(point(box.half.x, -box.half.y), start, end))
    or identical(meters, distance_to_segment(point(-box.half.x, box.half.y), start, end))
}

proof fn ends_are_real(box: Footprint, start: Point, end: Point) {
  require is_footprint_size(box.half), is_line_in_range(start, end)
  claim if box.point_gap(start) <= 5.0 { is_near_at(box, start, end, 0.0, box.point_gap(start)) }
  claim if box.point_gap(end) <= 5.0 { is_near_at(box, start, end, 1.0, box.point_gap(end)) }

  is_by_an_end(start, end, 1.0)
  is_as_near_as_its_end(box, place_at(start, end, 0.0), start)
  is_as_near_as_its_end(box, place_at(start, end, 1.0), end)
}

proof fn is_as_near_as_its_end(box: Footprint, place: Point, end: Point) {
  require is_footprint_size(box.half),
    is_within(end, 16e3),
    is_within(place, 16e3),
    is_within(place - end, 2e-6)
  claim if box.point_gap(end) <= 5.0 { box.point_gap(place) <= box.point_gap(end) + 2e-5 }

  if box.point_gap(end) <= 5.0 { is_no_further_off(box, place, end) }
}

spec fn nearest_share(from: Point, start: Point, end: Point) -> F64 {
  opaque
  along = end - start
  if along.length_squared() < 1e-18 { return 0.0 }
  ((from - start).dot(along) / along.length_squared()).clamp(0.0, 1.0)
}

proof fn nearest_is_on_its_line(from: Point, start: Point, end: Point) {
  spec share = nearest_share(from, start, end)
  spec found = nearest_on_segment(from, start, end)

  require is_within(from, 20.0), is_line_in_range(start, end)

  claim 0.0 <= share <= 1.0
    and is_within(found, 16e3)
    and is_within(place_at(start, end, share) - found, 1e-7)

  if (end - start).length_squared() < 1e-18 {
    prove identical(share, 0.0) and identical(found, start)
    prove is_within(start.mix(end, 0.0) - start, 1e-7)
  } else {
    prove 0.0 <= share <= 1.0 and identical(found, place_at(start, end, share))
    is_in_range(start, end, share)
  }
}

proof fn corner_is_real(box: Footprint, start: Point, end: Point, corner: Point) {
  spec meters = distance_to_segment(corner, start, end)
  spec share = nearest_share(corner, start, end)

  require is_footprint_size(box.half),
    is_line_in_range(start, end),
    corner.x.abs() <= box.half.x,
    corner.y.abs() <= box.half.y

  claim if meters <= 5.0 { is_near_at(box, start, end, share, meters) }

  nearest_is_on_its_line(corner, start, end)
  if meters <= 5.0 {
    is_no_further_than_a_corner(
      box,
      corner,
      nearest_on_segment(corner, start, end),
      place_at(start, end, share),
    )
  }
}

proof fn is_no_further_than_a_corner(box: Footprint, corner: Point, found: Point, place: Point) {
  require is_footprint_size(box.half), corner.x.abs() <= box.half.x, corner.y.abs() <= box.half.y
  require is_within(found, 16e3),
    is_within(place, 16e3),
    is_within(place - found, 1e-7),
    distance(corner, found) <= 5.0
  claim box.point_gap(place) <= distance(corner, found) + 2e-5

  overshoots_no_more(box, corner, place, found - corner)
}

// Mirroring a line so that it runs toward greater x and y leaves one case in place of four.
spec fn mirrored(place: Point, span: Point) -> Point {
  point(
    if span.x < 0.0 { -place.x } else { place.x },
    if span.y < 0.0 { -place.y } else { place.y },
  )
}

// Where such a line, carried on if need be, crosses the diagonal that runs against it.
spec fn on_diagonal(half: Point, start: Point, span: Point) -> F64 {
  -(start.x * half.y + start.y * half.x) / (half.x * span.y + half.y * span.x)
}

spec fn is_about_inside(half: Point, place: Point) -> Bool {
  place.x.abs() <= half.x + 4e-6 and place.y.abs() <= half.y + 4e-6
}

spec fn straddles(half: Point, start: Point, span: Point) -> Bool {
  start.x <= half.x + 1e-9
    and start.x + span.x >= -half.x - 1e-9
    and start.y <= half.y + 1e-9
    and start.y + span.y >= -half.y - 1e-9
}

proof fn contact_is_real(box: Footprint, start: Point, end: Point) {
  require is_footprint_size(box.half), is_line_in_range(start, end), is_contact(box, start, end)
  claim gets_within(box, start, end, 0.0)

  (from, span) = (mirrored(start, end - start), mirrored(end - start, end - start))
  mirrors_a_contact(box, start, end)
  share = shared_share(box.half, from, span)
  has_a_shared_point(box.half, from, span)
  mirrors_back(box.half, start, end, share)
  is_about_no_gap(box, place_at(start, end, share))
}

spec fn is_rising_contact(half: Point, start: Point, span: Point) -> Bool {
  is_footprint_size(half)
    and is_within(start, 15e3)
    and 0.0 <= span.x <= 31e3
    and 0.0 <= span.y <= 31e3
    and straddles(half, start, span)
    and (is_within(span, 1e-6)
      or start.cross(span).abs() <= (half.x * span.y + half.y * span.x) * (1.0 + 1e-8))
}

proof fn mirrors_a_contact(box: Footprint, start: Point, end: Point) {
  spec span = end - start

  require is_footprint_size(box.half), is_line_in_range(start, end), is_contact(box, start, end)

  claim is_rising_contact(box.half, mirrored(start, span), mirrored(span, span))

  straddles_on_one_axis(box.half.x, start.x, end.x)
  straddles_on_one_axis(box.half.y, start.y, end.y)
  mirrors_a_crossing(box.half, start, span)
}

proof fn straddles_on_one_axis(half: F64, start: F64, end: F64) {
  spec span = end - start

  require 0.4 <= half <= 20.0,
    start.abs() <= 15e3,
    end.abs() <= 15e3,
    max(min(start, end), -max(start, end)) - half <= 0.0

  claim span.abs() <= 31e3 and start.abs() <= span.abs() + 21.0
  claim if span < 0.0 {
    -start <= half + 1e-9 and -start + -span >= -half - 1e-9
  } else {
    start <= half + 1e-9 and start + span >= -half - 1e-9
  }

  if start <= end {
    prove start <= half + 1e-10 and end >= -half - 1e-10
  } else {
    prove end <= half + 1e-10 and start >= -half - 1e-10
  }
}

proof fn mirrors_a_crossing(half: Point, start: Point, span: Point) {
  spec rising = mirrored(span, span)

  require is_footprint_size(half), is_within(start, 15e3), is_within(span, 31e3)
  require start.x.abs() <= span.x.abs() + 21.0, start.y.abs() <= span.y.abs() + 21.0
  require start.cross(span).abs() <= half.x * span.y.abs() + half.y * span.x.abs()

  claim is_within(rising, 1e-6)
      or mirrored(start, span).cross(rising).abs()
        <= (half.x * rising.y + half.y * rising.x) * (1.0 + 1e-8) by {
    cases span.x < 0.0
    cases span.y < 0.0
  }
}

proof fn mirrors_back(half: Point, start: Point, end: Point, share: F64) {
  spec span = end - start

  require is_footprint_size(half), is_line_in_range(start, end), 0.0 <= share <= 1.0
  require is_about_inside(half, mirrored(start, span) + mirrored(span, span) * share)

  claim is_no_further(half, place_at(start, end, share), point(0.0, 0.0))

  prove start.mix(end, share).x.abs() <= half.x + 4.5e-6 by { cases span.x < 0.0 }
  prove start.mix(end, share).y.abs() <= half.y + 4.5e-6 by { cases span.y < 0.0 }
  prove is_no_further(half, start.mix(end, share), point(0.0, 0.0))
}

proof fn is_about_no_gap(box: Footprint, place: Point) {
  require is_footprint_size(box.half), is_no_further(box.half, place, point(0.0, 0.0))
  claim box.point_gap(place) <= 0.0 + 2e-5

  prove is_within(place, 21.0)
  prove is_within(box.overshoot(place), 6e-6)
  prove box.overshoot(place).length() <= 1e-5
}

spec fn shared_share(half: Point, start: Point, span: Point) -> F64 {
  opaque
  if is_within(span, 1e-6) { 0.0 } else { on_diagonal(half, start, span).clamp(0.0, 1.0) }
}

proof fn has_a_shared_point(half: Point, start: Point, span: Point) {
  spec share = shared_share(half, start, span)

  require is_rising_contact(half, start, span)

  claim 0.0 <= share <= 1.0 and is_about_inside(half, start + span * share)

  if not is_within(span, 1e-6) {
    far = on_diagonal(half, start, span)
    diagonal_is_inside(half, start, span)
    stays_inside_when_clamped(half.x, start.x, span.x, far)
    stays_inside_when_clamped(half.y, start.y, span.y, far)
  }
}

proof fn diagonal_is_inside(half: Point, start: Point, span: Point) {
  spec far = on_diagonal(half, start, span)

  require is_rising_contact(half, start, span), not is_within(span, 1e-6)

  claim far.abs() <= 1e13
  claim (start.x + span.x * far).abs() <= half.x + 3e-6
    and (start.y + span.y * far).abs() <= half.y + 3e-6

  width = half.x * span.y + half.y * span.x
  prove span.x + span.y >= 9e-7
  prove width >= 0.39 * (span.x + span.y)
  prove 3e-7 <= width <= 2e6
  prove 0.0 <= span.x / width <= 2.6 and 0.0 <= span.y / width <= 2.6
  offset = start.cross(span) / width
  prove offset.abs() <= 1.0 + 2e-8
  prove (start.x + span.x * far - half.x * offset).abs() <= 1e-6
  prove (start.y + span.y * far + half.y * offset).abs() <= 1e-6
  is_a_share_of_half(start.x + span.x * far, half.x, offset)
  is_a_share_of_half(start.y + span.y * far, half.y, offset)
}

proof fn is_a_share_of_half(value: F64, half: F64, offset: F64) {
  require 0.4 <= half <= 20.0, offset.abs() <= 1.0 + 2e-8, value.abs() <= 1e20
  require (value - half * offset).abs() <= 1e-6 or (value + half * offset).abs() <= 1e-6
  claim value.abs() <= half + 3e-6
}

proof fn stays_inside_when_clamped(half: F64, start: F64, span: F64, far: F64) {
  require 0.4 <= half <= 20.0, start.abs() <= 15e3, 0.0 <= span <= 31e3, far.abs() <= 1e13
  require start <= half + 1e-9,
    start + span >= -half - 1e-9,
    (start + span * far).abs() <= half + 3e-6
  claim (start + span * far.clamp(0.0, 1.0)).abs() <= half + 4e-6

  if far < 0.0 { prove span * far <= 0.0 } else if far > 1.0 { prove span * far >= span - 1e-9 }
}

// The rest takes that onto the ground.
proof fn measured_gap_is_real(body: Body, outline: Outline, least: F64, gap: Gap) {
  spec box = Footprint(body)

  require can_measure(body, outline), is_a_gap(least), is_measured(box, outline, least)
  require (least * 1000.0).round().to_int(0, wide_gap) == gap

  claim gap == wide_gap or comes_within(body, outline, gap)

  rounds_down_by_a_half(least, gap)
  reach = (F64(gap) + 0.95) / 1000.0
  prove every i in 1..outline.points.size {
    if identical(least, box.line_gap(box.own(outline.points[i - 1]), box.own(outline.points[i]))) {
      not keeps_away(body, outline.points[i - 1], outline.points[i], reach)
    }
  } by {
    measured_line_is_real(body, outline.points[i - 1], outline.points[i], least, reach)
  }
}

proof fn rounds_down_by_a_half(least: F64, gap: Gap) {
  require is_a_gap(least), (least * 1000.0).round().to_int(0, wide_gap) == gap
  claim least + 1e-4 < (F64(gap) + 0.95) / 1000.0
  claim if identical(least, wide_meters) { gap == wide_gap }
}

proof fn measured_line_is_real(body: Body, start: Point, end: Point, least: F64, reach: F64) {
  spec box = Footprint(body)

  require are_in_range(body, start, end), is_a_gap(least), least + 1e-4 < reach
  require identical(least, box.line_gap(box.own(start), box.own(end)))

  claim not keeps_away(body, start, end, reach)

  has_a_footprint(body)
  is_measurable(box, start, end)
  measures_a_real_point(box, box.own(start), box.own(end))
  prove every share: F64 {
    if is_near_at(box, box.own(start), box.own(end), share, least) {
      not keeps_away(body, start, end, reach)
    }
  } by {
    has_a_near_part(body, start, end, share, least)
  }
}

// The point of a body that's nearest to one in its footprint's coordinates.
spec fn nearest_part(body: Body, place: Point) -> Point {
  opaque
  unit = body.unit
  ahead = place.x + Footprint(body).half.x - unit.rear_overhang
  point(
    min(max(ahead, -unit.rear_overhang), unit.wheelbase + unit.front_overhang),
    min(max(place.y, -(unit.width / 2.0)), unit.width / 2.0),
  )
}

spec fn is_nearest_to(box: Footprint, inner: Point, place: Point) -> Bool {
  (place.x - inner.x).abs() <= box.overshoot(place).x + 1e-8
    and (place.y - inner.y).abs() <= box.overshoot(place).y + 1e-8
}

proof fn nearest_part_is_nearest(body: Body, place: Point) {
  spec own = nearest_part(body, place)

  require body.is_well_placed(), is_within(place, 16e3)

  claim is_part_of(own, body) and is_nearest_to(Footprint(body), from_middle(body, own), place)

  (unit, half) = (body.unit, Footprint(body).half)
  clamps_on_one_axis(
    place.x,
    half.x,
    place.x + half.x - unit.rear_overhang,
    -unit.rear_overhang,
    unit.wheelbase + unit.front_overhang,
    from_middle(body, own).x,
  )
  clamps_on_one_axis(place.y, half.y, place.y, -(unit.width / 2.0), unit.width / 2.0, own.y)
}

proof fn clamps_on_one_axis(place: F64, half: F64, shifted: F64, low: F64, high: F64, inner: F64) {
  spec own = min(max(shifted, low), high)

  require place.abs() <= 16e3,
    shifted.abs() <= 17e3,
    0.4 <= half <= 20.0,
    low.abs() <= 30.0,
    high.abs() <= 30.0,
    inner.abs() <= 99.0
  require (high - low - 2.0 * half).abs() <= 1e-10,
    (shifted - low - half - place).abs() <= 1e-10,
    (own - low - half - inner).abs() <= 1e-10

  claim low <= own <= high and (place - inner).abs() <= max(place.abs() - half, 0.0) + 1e-8

  prove low < high
  if shifted < low {
    prove own == low
  } else if shifted > high {
    prove own == high
  } else {
    prove own == shifted
  }
}

proof fn has_a_near_part(body: Body, start: Point, end: Point, share: F64, least: F64) {
  spec box = Footprint(body)
  spec place = place_at(box.own(start), box.own(end), share)
  spec own = nearest_part(body, place)

  require are_in_range(body, start, end),
    is_a_gap(least),
    is_near_at(box, box.own(start), box.own(end), share, least)

  claim 0.0 <= share <= 1.0
    and is_part_of(own, body)
    and meters_apart(body, own, start, end, share) <= least + 1e-4

  has_a_footprint(body)
  is_measurable(box, start, end)
  is_in_range(box.own(start), box.own(end), share)
  nearest_part_is_nearest(body, place)
  are_some_way_apart(body, own, start, end, share)
  is_in_its_footprint(body, own)
  keeps_lines_straight(box, start, end, share)
  is_no_further_on_the_ground(
    box,
    from_middle(body, own),
    body.on_ground(own),
    start.mix(end, share),
    place,
    least,
  )
}

proof fn is_no_further_on_the_ground(
  box: Footprint,
  inner: Point,
  on_body: Point,
  place: Point,
  own: Point,
  least: F64,
) {
  require box.is_in_range(),
    box.is_true_to_scale(),
    box.has_at(inner, on_body),
    is_within(place, 3001.0),
    is_a_gap(least)
  require is_within(own, 16e3), is_within(own - box.own(place), 1e-8)
  require is_nearest_to(box, inner, own), box.point_gap(own) <= least + 2e-5
  claim distance(on_body, place) <= least + 1e-4

  (turned, over) = (box.turn(place - on_body), box.overshoot(own))
  geometry.bounds_its_parts(over)
  prove is_within(over, 5.1)
  turns_back(box, inner, on_body)
  turns_a_difference(box, inner, on_body, place, own)
  geometry.is_hardly_longer(turned, over)
  turning_loses_no_length(box, place - on_body)
  allowances_add(turned.length(), 2e-5, over.length(), 2e-5, least, 5e-5)
  allowances_add(distance(on_body, place), 1e-5, turned.length(), 5e-5, least, 1e-4)
}

proof fn turning_loses_no_length(box: Footprint, vector: Point) {
  spec turned = box.turn(vector)

  require box.is_in_range(),
    box.is_true_to_scale(),
    is_within(vector, 8000.0),
    is_within(turned, 5.2)

  claim 0.0 <= turned.length() and vector.length() <= turned.length() + 1e-5

  prove turned.length_squared() <= 54.1
}
