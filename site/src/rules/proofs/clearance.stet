// Why a gap is never overstated. This takes footprint.stet's result onto the ground, and shows that
// whatever `gap_between` passes over is at least as far away as what it has found.
part of clearance

spec fn is_a_gap(meters: F64) -> Bool { 0.0 <= meters <= 5.0 }

spec fn Footprint.is_in_range(self) -> Bool {
  is_footprint_size(@half) and is_within(@center, 4100.0) and is_within(@ahead, 1.001)
}

spec fn can_scan(box: Footprint, so_far: F64, outline: Outline, section: Section) -> Bool {
  box.is_in_range()
    and is_a_gap(so_far)
    and geometry.are_near_site(outline.points)
    and section.first < section.last < outline.points.size
}

spec fn has_scanned(
  box: Footprint,
  so_far: F64,
  outline: Outline,
  section: Section,
  least: F64,
) -> Bool {
  0.0 <= least <= so_far
    and (identical(least, so_far) or is_measured(box, outline, least))
    and (box.is_beyond(so_far, section.bounds) or every i in section.first + 1..=section.last {
      allows(box, outline.points[i - 1], outline.points[i], least)
    })
}

spec fn is_measured(box: Footprint, outline: Outline, least: F64) -> Bool {
  identical(least, wide_meters) or any i in 1..outline.points.size {
    identical(least, box.line_gap(box.own(outline.points[i - 1]), box.own(outline.points[i])))
  }
}

// A line has been measured at `least` or more, or passed over for lying that far beyond a side.
spec fn allows(box: Footprint, start: Point, end: Point, least: F64) -> Bool {
  least <= box.separation(box.own(start), box.own(end))
    or least <= box.line_gap(box.own(start), box.own(end))
}

// What's measured may be 0.4 mm more than the truth.
spec fn clears(body: Body, start: Point, end: Point, least: F64) -> Bool {
  every share: F64 {
    every own: Point {
      if 0.0 <= share <= 1.0 and is_part_of(own, body) {
        least <= meters_apart(body, own, start, end, share) + 4e-4
      }
    }
  }
}

spec fn clears_lines(body: Body, outline: Outline, first: Size, last: Size, least: F64) -> Bool {
  last < outline.points.size and every i in first + 1..=last {
    clears(body, outline.points[i - 1], outline.points[i], least)
  }
}

spec fn clears_sections(body: Body, outline: Outline, count: Size, least: F64) -> Bool {
  is_a_gap(least)
    and is_measured(Footprint(body), outline, least)
    and every i, section in outline.sections {
      if i < count {
        clears_lines(body, outline, section.first, section.last, least)
      }
    }
}

spec fn are_in_range(body: Body, start: Point, end: Point) -> Bool {
  body.is_well_placed() and is_within(start, 3000.0) and is_within(end, 3000.0)
}

proof fn has_a_footprint(body: Body) {
  require body.is_well_placed()
  claim Footprint(body).is_in_range() and Footprint(body).is_true_to_scale()
}

proof fn is_measurable(box: Footprint, start: Point, end: Point) {
  require box.is_in_range(), is_within(start, 3000.0), is_within(end, 3000.0)
  claim is_line_in_range(box.own(start), box.own(end))
  claim 0.0 <= box.line_gap(box.own(start), box.own(end))
  claim identical(
    box.line_gap(box.own(start), box.own(end)),
    box.distance_to(box.own(start), box.own(end)),
  )
  claim box.separation(box.own(start), box.own(end)) <= 1e6

  takes_the_least(box, box.own(start), box.own(end), box.half)
}

proof fn far_outline_has_room(body: Body, outline: Outline) {
  require can_measure(body, outline)
  claim if Footprint(body).is_beyond(wide_meters, outline.bounds) {
    has_room(body, outline, wide_gap)
  }

  claim has_room(body, outline, 0)

  if Footprint(body).is_beyond(wide_meters, outline.bounds) {
    prove every i in 1..outline.points.size {
      clears(body, outline.points[i - 1], outline.points[i], wide_meters)
    } by {
      clears_what_is_beyond(
        body,
        outline.points[i - 1],
        outline.points[i],
        outline.bounds,
        wide_meters,
      )
    }

    rounds_to_room(body, outline, wide_meters, wide_gap)
  }
}

proof fn clears_section(body: Body, outline: Outline, section: Section, before: F64, least: F64) {
  spec box = Footprint(body)

  require can_measure(body, outline),
    is_a_gap(before),
    any other in outline.sections { identical(other, section) }
  require if can_scan(box, before, outline, section) {
    has_scanned(box, before, outline, section, least)
  }

  claim 0.0 <= least <= before and clears_lines(body, outline, section.first, section.last, least)
  claim can_scan(box, before, outline, section)

  has_a_footprint(body)
  prove can_scan(box, before, outline, section)
  prove every i in section.first + 1..=section.last {
    clears(body, outline.points[i - 1], outline.points[i], least)
  } by {
    if box.is_beyond(before, section.bounds) {
      clears_what_is_beyond(body, outline.points[i - 1], outline.points[i], section.bounds, before)
    } else {
      clears_what_it_allows(body, outline.points[i - 1], outline.points[i], least)
    }
  }
}

proof fn cleared_outline_has_room(body: Body, outline: Outline, least: F64, gap: Gap) {
  require can_measure(body, outline),
    is_a_gap(least),
    (least * 1000.0).round().to_int(0, wide_gap) == gap
  require every section in outline.sections {
    clears_lines(body, outline, section.first, section.last, least)
  }

  claim has_room(body, outline, gap)

  rounds_by_a_half(least, gap)
  rounds_to_room(body, outline, least, gap)
}

proof fn rounds_by_a_half(least: F64, gap: Gap) {
  require is_a_gap(least), (least * 1000.0).round().to_int(0, wide_gap) == gap
  claim F64(gap) <= least * 1000.0 + 0.51
}

proof fn rounds_to_room(body: Body, outline: Outline, least: F64, gap: Gap) {
  require can_measure(body, outline), is_a_gap(least), F64(gap) <= least * 1000.0 + 0.51
  require every i in 1..outline.points.size {
    clears(body, outline.points[i - 1], outline.points[i], least)
  }

  claim has_room(body, outline, gap)

  room = (F64(gap) - 0.95) / 1000.0
  prove every i in 1..outline.points.size {
    keeps_away(body, outline.points[i - 1], outline.points[i], room)
  } by {
    keeps_what_it_clears(body, outline.points[i - 1], outline.points[i], least, room)
  }
}

proof fn keeps_what_it_clears(body: Body, start: Point, end: Point, least: F64, room: F64) {
  require are_in_range(body, start, end),
    is_a_gap(least),
    -1.0 <= room <= least - 4.2e-4,
    clears(body, start, end, least)
  claim keeps_away(body, start, end, room)

  prove every share: F64 {
    every own: Point {
      if 0.0 <= share <= 1.0 and is_part_of(own, body) {
        room <= meters_apart(body, own, start, end, share)
      }
    }
  } by {
    are_some_way_apart(body, own, start, end, share)
    takes_off_the_allowance(room, least, meters_apart(body, own, start, end, share))
  }
}

proof fn takes_off_the_allowance(room: F64, least: F64, apart: F64) {
  require is_a_gap(least),
    0.0 <= apart <= 1e6,
    -1.0 <= room <= least - 4.2e-4,
    least <= apart + 4e-4
  claim room <= apart
}

proof fn are_some_way_apart(body: Body, own: Point, start: Point, end: Point, share: F64) {
  spec apart = meters_apart(body, own, start, end, share)

  require are_in_range(body, start, end), 0.0 <= share <= 1.0, is_part_of(own, body)

  claim is_within(body.on_ground(own), 4100.0) and is_within(start.mix(end, share), 3001.0)
  claim identical(apart, distance(body.on_ground(own), start.mix(end, share)))
  claim 0.0 <= apart <= 1e6

  is_in_its_footprint(body, own)
  mix_is_between(start, end, share)
  geometry.bounds_its_parts(start.mix(end, share) - body.on_ground(own))
}

// A place on the ground is this far ahead of the footprint's middle and to its right.
spec fn Footprint.has_at(self, inner: Point, place: Point) -> Bool {
  inner.x.abs() <= @half.x + 1e-9
    and inner.y.abs() <= @half.y + 1e-9
    and is_within(place, 4100.0)
    and is_within(place - @center - @ahead * inner.x - point(-@ahead.y, @ahead.x) * inner.y, 1e-9)
}

spec fn from_middle(body: Body, own: Point) -> Point {
  point(own.x + body.unit.rear_overhang - Footprint(body).half.x, own.y)
}

proof fn is_in_its_footprint(body: Body, own: Point) {
  require body.is_well_placed(), is_part_of(own, body)
  claim Footprint(body).has_at(from_middle(body, own), body.on_ground(own))

  prove -body.unit.rear_overhang <= own.x <= body.unit.wheelbase + body.unit.front_overhang
    and own.y.abs() <= body.unit.width / 2.0
  prove is_within(own, 29.0)
}

proof fn clears_what_is_beyond(body: Body, start: Point, end: Point, bounds: Bounds, least: F64) {
  require are_in_range(body, start, end), is_a_gap(least), Footprint(body).is_beyond(least, bounds)
  require is_within(bounds.low, 3000.0),
    is_within(bounds.high, 3000.0),
    bounds.has(start),
    bounds.has(end)
  claim clears(body, start, end, least)

  has_a_footprint(body)
  prove every share: F64 {
    every own: Point {
      if 0.0 <= share <= 1.0 and is_part_of(own, body) {
        least <= meters_apart(body, own, start, end, share) + 4e-4
      }
    }
  } by {
    are_some_way_apart(body, own, start, end, share)
    is_in_its_footprint(body, own)
    is_beyond_each_point(
      Footprint(body),
      from_middle(body, own),
      body.on_ground(own),
      start.mix(end, share),
      bounds,
      least,
    )
  }
}

spec fn is_about_in(place: Point, bounds: Bounds) -> Bool {
  bounds.low.x - 1e-8 <= place.x <= bounds.high.x + 1e-8
    and bounds.low.y - 1e-8 <= place.y <= bounds.high.y + 1e-8
}

proof fn is_beyond_each_point(
  box: Footprint,
  inner: Point,
  on_body: Point,
  place: Point,
  bounds: Bounds,
  least: F64,
) {
  require box.is_in_range(),
    box.has_at(inner, on_body),
    is_a_gap(least),
    box.is_beyond(least, bounds)
  require is_within(bounds.low, 3000.0),
    is_within(bounds.high, 3000.0),
    is_within(place, 3001.0),
    is_about_in(place, bounds)
  claim least <= distance(on_body, place) + 4e-4

  reach = point(
    box.half.x * box.ahead.x.abs() + box.half.y * box.ahead.y.abs(),
    box.half.x * box.ahead.y.abs() + box.half.y * box.ahead.x.abs(),
  )
  reaches_no_further(box, inner, on_body)
  geometry.bounds_its_parts(place - on_body)
  is_beyond_on_one_axis(
    box.center.x,
    reach.x,
    on_body.x,
    bounds.low.x,
    bounds.high.x,
    place.x,
    least,
    distance(on_body, place),
  )
  is_beyond_on_one_axis(
    box.center.y,
    reach.y,
    on_body.y,
    bounds.low.y,
    bounds.high.y,
    place.y,
    least,
    distance(on_body, place),
  )
}

proof fn is_beyond_on_one_axis(
  center: F64,
  reach: F64,
  on_body: F64,
  low: F64,
  high: F64,
  place: F64,
  least: F64,
  apart: F64,
) {
  require center.abs() <= 5e3,
    on_body.abs() <= 5e3,
    low.abs() <= 5e3,
    high.abs() <= 5e3,
    place.abs() <= 5e3,
    reach.abs() <= 50.0
  require is_a_gap(least), 0.0 <= apart <= 1e6, (place - on_body).abs() <= apart + 1e-9
  require (on_body - center).abs() <= reach + 1e-7, low - 1e-8 <= place <= high + 1e-8
  claim if max(low - center, center - high) > reach + least { least <= apart + 4e-4 }
}

proof fn reaches_no_further(box: Footprint, inner: Point, place: Point) {
  require box.is_in_range(), box.has_at(inner, place)
  claim (place.x - box.center.x).abs()
    <= box.half.x * box.ahead.x.abs() + box.half.y * box.ahead.y.abs() + 1e-7
  claim (place.y - box.center.y).abs()
    <= box.half.x * box.ahead.y.abs() + box.half.y * box.ahead.x.abs() + 1e-7

  prove is_within(inner, 21.0)
  prove (box.ahead.x * inner.x).abs() <= box.half.x * box.ahead.x.abs() + 1e-8
  prove (box.ahead.y * inner.x).abs() <= box.half.x * box.ahead.y.abs() + 1e-8
  prove (box.ahead.x * inner.y).abs() <= box.half.y * box.ahead.x.abs() + 1e-8
  prove (box.ahead.y * inner.y).abs() <= box.half.y * box.ahead.y.abs() + 1e-8
}

proof fn clears_what_it_allows(body: Body, start: Point, end: Point, least: F64) {
  require are_in_range(body, start, end),
    is_a_gap(least),
    allows(Footprint(body), start, end, least)
  claim clears(body, start, end, least)

  has_a_footprint(body)
  prove every share: F64 {
    every own: Point {
      if 0.0 <= share <= 1.0 and is_part_of(own, body) {
        least <= meters_apart(body, own, start, end, share) + 4e-4
      }
    }
  } by {
    are_some_way_apart(body, own, start, end, share)
    is_in_its_footprint(body, own)
    allows_each_point(
      Footprint(body),
      from_middle(body, own),
      body.on_ground(own),
      start,
      end,
      share,
      least,
    )
  }
}

spec fn Footprint.is_true_to_scale(self) -> Bool {
  (@ahead.x * @ahead.x + @ahead.y * @ahead.y - 1.0).abs() <= 1e-14
}

proof fn allows_each_point(
  box: Footprint,
  inner: Point,
  on_body: Point,
  start: Point,
  end: Point,
  share: F64,
  least: F64,
) {
  spec place = start.mix(end, share)
  spec apart = distance(on_body, place)

  require box.is_in_range(),
    box.is_true_to_scale(),
    box.has_at(inner, on_body),
    is_a_gap(least),
    allows(box, start, end, least)
  require is_within(start, 3000.0),
    is_within(end, 3000.0),
    is_within(place, 3001.0),
    0.0 <= share <= 1.0,
    0.0 <= apart <= 1e6

  claim least <= apart + 4e-4

  if apart <= 5.5 {
    is_measurable(box, start, end)
    keeps_lines_straight(box, start, end, share)
    is_in_range(box.own(start), box.own(end), share)
    is_no_nearer_in_own(box, inner, on_body, place, place_at(box.own(start), box.own(end), share))
    allows_each_share(box, box.own(start), box.own(end), share, least, apart)
  }
}

proof fn keeps_lines_straight(box: Footprint, start: Point, end: Point, share: F64) {
  require box.is_in_range(), is_within(start, 3000.0), is_within(end, 3000.0), 0.0 <= share <= 1.0
  claim is_within(
    place_at(box.own(start), box.own(end), share) - box.own(start.mix(end, share)),
    1e-8,
  )
}

proof fn is_no_nearer_in_own(
  box: Footprint,
  inner: Point,
  on_body: Point,
  place: Point,
  own: Point,
) {
  require box.is_in_range(),
    box.is_true_to_scale(),
    box.has_at(inner, on_body),
    is_within(place, 3001.0)
  require 0.0 <= distance(on_body, place) <= 5.5,
    is_within(own, 16e3),
    is_within(own - box.own(place), 1e-8)
  claim box.point_gap(own) <= distance(on_body, place) + 5e-5

  turned = box.turn(place - on_body)
  turning_keeps_length(box, place - on_body)
  turns_back(box, inner, on_body)
  turns_a_difference(box, inner, on_body, place, own)
  overshoots_no_more(box, inner, own, turned)
  allowances_add(box.point_gap(own), 2e-5, turned.length(), 1e-5, distance(on_body, place), 5e-5)
}

spec fn Footprint.turn(self, vector: Point) -> Point {
  point(vector.x * @ahead.x + vector.y * @ahead.y, vector.y * @ahead.x - vector.x * @ahead.y)
}

proof fn turns_back(box: Footprint, inner: Point, place: Point) {
  require box.is_in_range(), box.is_true_to_scale(), box.has_at(inner, place)
  claim is_within(box.own(place) - inner, 1e-8)

  error = place - box.center - box.ahead * inner.x - point(-box.ahead.y, box.ahead.x) * inner.y
  prove is_within(inner, 21.0)
  prove is_within(box.turn(error), 3e-9)
  prove is_within(inner * (box.ahead.length_squared() - 1.0), 1e-12)
}

proof fn turns_a_difference(
  box: Footprint,
  inner: Point,
  on_body: Point,
  place: Point,
  own: Point,
) {
  require box.is_in_range(),
    box.has_at(inner, on_body),
    is_within(place, 3001.0),
    is_within(own, 16e3)
  require is_within(box.own(on_body) - inner, 1e-8), is_within(own - box.own(place), 1e-8)
  claim is_within(own - inner - box.turn(place - on_body), 1e-6)

  prove is_within(inner, 21.0)
  prove is_within(box.own(place) - box.own(on_body) - box.turn(place - on_body), 1e-8)
}

proof fn turning_keeps_length(box: Footprint, vector: Point) {
  require box.is_in_range(),
    box.is_true_to_scale(),
    is_within(vector, 5.6),
    0.0 <= vector.length() <= 5.5
  claim 0.0 <= box.turn(vector).length() <= vector.length() + 1e-5
    and is_within(box.turn(vector), 8.0)

  prove box.turn(vector).length_squared() <= vector.length_squared() + 1e-11
}

proof fn overshoots_no_more(box: Footprint, inner: Point, own: Point, between: Point) {
  require is_footprint_size(box.half),
    inner.x.abs() <= box.half.x + 1e-9,
    inner.y.abs() <= box.half.y + 1e-9
  require is_within(own, 16e3), is_within(between, 8.0), is_within(own - inner - between, 1e-6)
  claim box.point_gap(own) <= between.length() + 2e-5

  geometry.is_hardly_longer(box.overshoot(own), between)
}

proof fn allows_each_share(
  box: Footprint,
  start: Point,
  end: Point,
  share: F64,
  least: F64,
  apart: F64,
) {
  spec gap = box.point_gap(place_at(start, end, share))

  require is_footprint_size(box.half), is_line_in_range(start, end), 0.0 <= share <= 1.0
  require 0.0 <= apart <= 5.5,
    gap <= apart + 5e-5,
    least <= box.separation(start, end) or least <= box.line_gap(start, end)

  claim least <= apart + 4e-4

  is_in_range(start, end, share)
  has_a_distance(box, place_at(start, end, share))
  prove apart + 5e-5 <= 6.0
  misses_no_point(box, start, end, share)
  mix_is_between(start, end, share)
  separation_is_no_more(box, start, end, start.mix(end, share))
  allowances_add(least, 2.6e-4, gap, 5e-5, apart, 4e-4)
}

proof fn separation_is_no_more(box: Footprint, start: Point, end: Point, place: Point) {
  require is_footprint_size(box.half), is_line_in_range(start, end)
  require min(start.x, end.x) - 1e-9 <= place.x <= max(start.x, end.x) + 1e-9
  require min(start.y, end.y) - 1e-9 <= place.y <= max(start.y, end.y) + 1e-9
  claim box.separation(start, end) <= box.point_gap(place) + 2.6e-4

  prove is_within(place, 16e3)

  geometry.bounds_its_parts(box.overshoot(place))
  prove max(min(start.x, end.x), -max(start.x, end.x)) <= place.x.abs() + 1e-8
  prove max(min(start.y, end.y), -max(start.y, end.y)) <= place.y.abs() + 1e-8
  prove box.separation(start, end) <= box.overshoot(place).length() + 2.6e-4
}

proof fn is_not_beyond_its_own_middle(body: Body, bounds: Bounds) {
  require body.is_well_placed(),
    is_within(bounds.low, 3000.0),
    is_within(bounds.high, 3000.0),
    bounds.has(Footprint(body).center)
  claim not Footprint(body).is_beyond(wide_meters, bounds)

  has_a_footprint(body)
}
