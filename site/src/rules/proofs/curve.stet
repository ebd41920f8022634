// Why a curve stays near the site.
part of curve

spec fn Bezier.is_near_site(self) -> Bool {
  is_within(@start, 1000.0)
    and is_within(@leaving, 2950.0)
    and is_within(@arriving, 2950.0)
    and is_within(@end, 1000.0)
}

proof fn legs_are_near_site(route: Route, headings: [Direction], leg: Size) {
  require leg + 1 < route.waypoints.size, headings.size == route.waypoints.size
  claim leg_of(route, headings, leg).is_near_site()

  handle_is_short(headings[leg], chord(route, leg))
  handle_is_short(headings[leg + 1], chord(route, leg))
}

proof fn handle_is_short(heading: Direction, span: Point) {
  require is_within(span, 2001.0), span.length() >= 1.0
  claim is_within(handle(heading, span), 1900.0)
}

proof fn stays_near_site(bezier: Bezier, i: Int, count: Int) {
  require bezier.is_near_site(), 1 <= i <= count <= Int.max_value()
  claim is_within(bezier.at(F64(i) / F64(count)), 3000.0)

  is_a_share(i, count)
  stays_by_its_handles(bezier, F64(i) / F64(count))
}

proof fn is_a_share(i: Int, count: Int) {
  require 0 <= i <= count, 1 <= count <= Int.max_value()
  claim 0.0 <= F64(i) / F64(count) <= 1.000001
}

proof fn stays_by_its_handles(bezier: Bezier, share: F64) {
  require bezier.is_near_site(), 0.0 <= share <= 1.000001
  claim is_within(bezier.at(share), 3000.0)
}
