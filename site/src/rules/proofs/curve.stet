// Why a curve stays near the site, and gets to its end in short steps. Each lemma allows a little
// more for rounding than those that it uses.
part of curve

spec fn Bezier.is_near_site(self) -> Bool {
  is_within(@start, 1000.0)
    and is_within(@leaving, 2950.0)
    and is_within(@arriving, 2950.0)
    and is_within(@end, 1000.0)
}

proof fn legs_are_near_site(route: Route, headings: [Direction], leg: Size) {
  require leg + 1 < route.waypoints.size, headings.size == route.waypoints.size
  claim leg_of(route, headings, leg).is_near_site()
  claim leg_of(route, headings, leg).top_speed() >= 0.5

  handle_is_short(headings[leg], chord(route, leg))
  handle_is_short(headings[leg + 1], chord(route, leg))
  handle_has_length(headings[leg], chord(route, leg), route.waypoints[leg].place)
  bezier = leg_of(route, headings, leg)
  prove bezier.is_near_site()
  prove distance(bezier.start, bezier.leaving) >= 0.2
  has_some_speed(bezier)
}

proof fn has_some_speed(bezier: Bezier) {
  require bezier.is_near_site(), distance(bezier.start, bezier.leaving) >= 0.2
  claim bezier.top_speed() >= 0.5
}

proof fn handle_is_short(heading: Direction, span: Point) {
  require is_within(span, 2001.0), span.length() >= 1.0
  claim is_within(handle(heading, span), 1900.0)
}

proof fn stays_near_site(bezier: Bezier, i: Int, count: Int) {
  require bezier.is_near_site(), 1 <= i <= count <= Int.max_value()
  claim is_within(bezier.at(F64(i) / F64(count)), 3000.0)

  stays_by_its_handles(bezier, F64(i) / F64(count))
}

proof fn stays_by_its_handles(bezier: Bezier, share: F64) {
  require bezier.is_near_site(), 0.0 <= share <= 1.000001
  claim is_within(bezier.at(share), 3000.0)
}

proof fn handle_has_length(heading: Direction, span: Point, start: Point) {
  require is_within(span, 2001.0), span.length() >= 1.0, is_within(start, 1000.0)
  claim distance(start, start + handle(heading, span)) >= 0.2

  length = span.length()
  cosine = heading.ahead().dot(span) / length
  prove cosine <= 2.1
}

proof fn speed_covers_handles(bezier: Bezier) {
  spec most = bezier.top_speed() / 3.0 + 1e-9

  require bezier.is_near_site()

  claim 0.0 <= bezier.top_speed() <= 26_000.0
  claim distance(bezier.start, bezier.leaving) <= most
  claim distance(bezier.leaving, bezier.arriving) <= most
  claim distance(bezier.arriving, bezier.end) <= most

  longest_of_three(
    distance(bezier.start, bezier.leaving),
    distance(bezier.arriving, bezier.end),
    distance(bezier.leaving, bezier.arriving),
  )
}

proof fn longest_of_three(a: F64, b: F64, c: F64) {
  spec most = 3.0 * max(max(a, b), c) / 3.0 + 1e-9

  require 0.0 <= a <= 8500.0, 0.0 <= b <= 8500.0, 0.0 <= c <= 8500.0

  claim a <= most and b <= most and c <= most
}

// Whether this is where a leg has got to, after `done` of its steps.
spec fn has_reached(place: Point, bezier: Bezier, done: Int, count: Int) -> Bool {
  opaque
  0 <= done <= count
    and 1 <= count <= 300_000
    and if done == 0 {
      is_at(place, bezier.start)
    } else {
      identical(place, bezier.at(F64(done) / F64(count)))
    }
}

proof fn has_enough_steps(bezier: Bezier, count: Int) {
  require 0.5 <= bezier.top_speed() <= 26_000.0, count == bezier.count_steps(longest_step)
  claim 1 <= count <= 300_000 and bezier.top_speed() <= F64(count) * 0.100001
}

proof fn starts_at_its_start(bezier: Bezier, count: Int, place: Point) {
  require bezier.is_near_site(),
    bezier.top_speed() >= 0.5,
    count == bezier.count_steps(longest_step)
  require is_at(place, bezier.start)
  claim count >= 1 and has_reached(place, bezier, 0, count)

  has_enough_steps(bezier, count)
}

proof fn ends_at_its_end(bezier: Bezier, count: Int, place: Point) {
  require bezier.is_near_site(), has_reached(place, bezier, count, count)
  claim is_at(place, bezier.end)

  is_at_its_end(bezier, F64(count) / F64(count))
}

proof fn is_at_its_end(bezier: Bezier, share: F64) {
  require bezier.is_near_site(), 0.999_999_999_999_99 <= share <= 1.000_000_000_000_01
  claim is_at(bezier.at(share), bezier.end)
}

proof fn step_is_short(bezier: Bezier, i: Int, count: Int, last: Point) {
  require bezier.is_near_site(),
    bezier.top_speed() >= 0.5,
    count == bezier.count_steps(longest_step)
  require 1 <= i <= count, has_reached(last, bezier, i - 1, count)
  claim is_short_step(last, bezier.at(F64(i) / F64(count)))
  claim has_reached(bezier.at(F64(i) / F64(count)), bezier, i, count)

  (from, to) = (F64(i - 1) / F64(count), F64(i) / F64(count))
  shares_are_close(i, count, bezier.top_speed())
  keeps_to_top_speed(bezier, from, to)
  stays_by_its_handles(bezier, from)
  has_nearly_reached(last, bezier, i - 1, count)
  nearly_as_short(last, bezier.at(from), bezier.at(to))
}

proof fn has_nearly_reached(place: Point, bezier: Bezier, done: Int, count: Int) {
  require bezier.is_near_site(), has_reached(place, bezier, done, count)
  claim is_within(place, 3000.0) and is_within(place - bezier.at(F64(done) / F64(count)), 1e-7)

  if done == 0 {
    is_at_its_start(bezier, F64(done) / F64(count), place)
  } else {
    stays_near_site(bezier, done, count)
    prove is_within(place - place, 1e-7)
  }
}

proof fn is_at_its_start(bezier: Bezier, share: F64, place: Point) {
  require bezier.is_near_site(),
    share.abs() <= 1e-15,
    is_within(place, 3000.0),
    is_within(place - bezier.start, 1e-8)
  claim is_within(place - bezier.at(share), 1e-7)
}

proof fn nearly_as_short(last: Point, from: Point, to: Point) {
  require is_within(last, 3000.0), is_within(from, 3000.0), is_within(to, 3000.0)
  require is_within(last - from, 1e-7), distance(from, to) <= 0.10009
  claim is_short_step(last, to)

  nearly_as_long(to - from, to - last, 0.10009)
}

proof fn nearly_as_long(a: Point, b: Point, most: F64) {
  require is_within(a, 1e5),
    is_within(b, 1e5),
    is_within(a - b, 2e-7),
    0.1 <= most <= 0.11,
    a.length() <= most
  claim b.length() <= most + 1e-6
}

proof fn shares_are_close(i: Int, count: Int, speed: F64) {
  require 1 <= i <= count <= 300_000, 0.5 <= speed <= F64(count) * 0.100001
  claim 0.0 <= F64(i - 1) / F64(count) <= F64(i) / F64(count) <= 1.0
  claim (F64(i) / F64(count) - F64(i - 1) / F64(count)) * speed <= 0.100002
}

// A move along the curve is its share times a blend of the three lines between the handles.
proof fn keeps_to_top_speed(bezier: Bezier, from: F64, to: F64) {
  require bezier.is_near_site(), 0.0 <= from <= to <= 1.0, bezier.top_speed() >= 0.5
  require (to - from) * bezier.top_speed() <= 0.100002
  claim distance(bezier.at(from), bezier.at(to)) <= 0.10009

  speed_covers_handles(bezier)
  most = bezier.top_speed() / 3.0 + 1e-9
  (a, b, c) =
    (bezier.leaving - bezier.start, bezier.arriving - bezier.leaving, bezier.end - bezier.arriving)
  (early, middle, late) =
    (blend(a, b, c, from, from), blend(a, b, c, from, to), blend(a, b, c, to, to))
  blend_is_no_longer(a, b, c, from, from, most)
  blend_is_no_longer(a, b, c, from, to, most)
  blend_is_no_longer(a, b, c, to, to, most)
  mix_is_no_longer(early, late, 0.5, most + 3e-6)
  mix_is_no_longer(early.mix(late, 0.5), middle, 1.0 / 3.0, most + 5e-6)
  mean = early.mix(late, 0.5).mix(middle, 1.0 / 3.0)
  move = mean * (3.0 * (to - from))
  moves_by_its_mean_blend(bezier, from, to)
  leaves_room(to - from, bezier.top_speed())
  scales(mean, 3.0 * (to - from), most + 7e-6)
  nearly_as_long(move, bezier.at(to) - bezier.at(from), 0.10004)
}

proof fn moves_by_its_mean_blend(bezier: Bezier, from: F64, to: F64) {
  require bezier.is_near_site(), 0.0 <= from <= 1.0, 0.0 <= to <= 1.0
  claim is_within(
    mean_blend(bezier, from, to) * (3.0 * (to - from)) - (bezier.at(to) - bezier.at(from)),
    2e-7,
  )
}

spec fn mean_blend(bezier: Bezier, from: F64, to: F64) -> Point {
  (a, b, c) =
    (bezier.leaving - bezier.start, bezier.arriving - bezier.leaving, bezier.end - bezier.arriving)
  blend(a, b, c, from, from)
    .mix(blend(a, b, c, to, to), 0.5)
    .mix(blend(a, b, c, from, to), 1.0 / 3.0)
}

proof fn leaves_room(share: F64, speed: F64) {
  require 0.0 <= share <= 1.0, 0.5 <= speed <= 26_000.0, share * speed <= 0.100002
  claim (3.0 * share) * (speed / 3.0 + 1e-9 + 7e-6) <= 0.10003
}

proof fn scales(a: Point, factor: F64, most: F64) {
  require is_within(a, 1e4),
    0.0 <= factor <= 3.1,
    a.length() <= most <= 1e4,
    factor * most <= 0.10003
  claim (a * factor).length() <= 0.10004
}

spec fn blend(a: Point, b: Point, c: Point, first: F64, second: F64) -> Point {
  a.mix(b, first).mix(b.mix(c, first), second)
}

proof fn blend_is_no_longer(a: Point, b: Point, c: Point, first: F64, second: F64, most: F64) {
  require is_within(a, 1e4),
    is_within(b, 1e4),
    is_within(c, 1e4),
    0.0 <= first <= 1.0,
    0.0 <= second <= 1.0,
    0.1 <= most <= 9000.0
  require a.length() <= most, b.length() <= most, c.length() <= most
  claim blend(a, b, c, first, second).length() <= most + 3e-6
    and is_within(blend(a, b, c, first, second), 1e4)

  mix_is_no_longer(a, b, first, most)
  mix_is_no_longer(b, c, first, most)
  mix_is_no_longer(a.mix(b, first), b.mix(c, first), second, most + 1e-6)
}

proof fn mix_is_no_longer(a: Point, b: Point, share: F64, most: F64) {
  require is_within(a, 1e4), is_within(b, 1e4), 0.0 <= share <= 1.0, 0.1 <= most <= 9900.0
  require a.length() <= most, b.length() <= most
  claim a.mix(b, share).length() <= most + 1e-6 and is_within(a.mix(b, share), 1e4)

  square = most * most * (1.0 + 1e-14)
  prove a.length_squared() <= square and b.length_squared() <= square
  spare = (square - a.length_squared()) * (1.0 - share)
    + (square - b.length_squared()) * share
    + share * (1.0 - share) * (a - b).length_squared()
  prove spare >= 0.0
  prove a.mix(b, share).length_squared() <= square - spare + 1e-5
}
