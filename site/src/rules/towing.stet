// How one axle follows the point that pulls it. A tractor is a link from its front axle to its rear
// axle, and a trailer is a link from its hitch to its axle.
import ./geometry { Direction, Point, is_within }

pub type Wheelbase = F64 where 1.0 <= it <= 20.0, "must be from 1 to 20 m"

// The axle's place is worked out and never stored, so a link has no way to stretch.
pub data Link { lead: Point, heading: Direction, length: Wheelbase }

// The claims about rounding cover this many meters each way, which is far more than a site.
const range = 10_000.0

pub fn Link.axle(self) -> Point { @lead - @heading.ahead() * @length }

// Moves the lead a short way. The axle rolls along the line that's halfway between the old heading
// and the new one, as it does on any arc, so a steady turn comes out exact.
pub fn Link.towed_to(self, lead: Point) -> Link {
  claim identical(result.lead, lead) and result.length == @length

  halfway = Direction.along(@pull_toward(lead)) else @heading
  Link {
    lead,
    heading: Direction.along(@heading.mirrored_about(halfway)) else @heading,
    length: @length,
  }
}

fn Link.pull_toward(self, lead: Point) -> Point {
  @heading.ahead() * (2.0 * @length) + (lead - @lead)
}

// The axle is a wheelbase from the lead, even after rounding.
pub proof fn never_stretches(link: Link) {
  require is_within(link.lead, range)
  claim ((link.lead - link.axle()).length_squared() - link.length * link.length).abs() <= 1e-6

  square = link.length * link.length
  (span, ideal) = (link.lead - link.axle(), link.heading.ahead() * link.length)
  from_heading = (link.heading.ahead().length_squared() - 1.0) * square
  from_place = (span - ideal).dot(span + ideal)
  prove is_within(span - ideal, 1e-10) and is_within(span, 21.0)
  prove from_heading.abs() <= 1e-10 and from_place.abs() <= 1e-7
  prove (span.length_squared() - square - from_heading - from_place).abs() <= 1e-7
}

// In a step of any length, the axle moves less than a thousandth of a millimeter sideways.
pub proof fn never_slips(before: Link, lead: Point) {
  require is_within(before.lead, range), is_within(lead, range)
  claim sideways_slip(before, before.towed_to(lead)).abs() <= 1e-6

  pull = before.pull_toward(lead)
  halfway = Direction.along(pull) else before.heading
  stays_parallel(pull, before.heading)
  mirror_keeps_length(before.heading, halfway)
  stays_put(before.heading.mirrored_about(halfway))
  scale = 2.0 * before.heading.ahead().dot(halfway.ahead())
  rolls_along(before, before.towed_to(lead), halfway, scale)
}

// How far the axle has moved across its mean heading.
pub spec fn sideways_slip(before: Link, after: Link) -> F64 {
  (after.axle() - before.axle()).cross((before.heading.ahead() + after.heading.ahead()) * 0.5)
}

proof fn stays_parallel(vector: Point, fallback: Direction) {
  require is_within(vector, 3.0 * range)
  claim vector.cross((Direction.along(vector) else fallback).ahead()).abs() <= 1e-8
}

proof fn mirror_keeps_length(heading: Direction, about: Direction) {
  claim (heading.mirrored_about(about).length_squared() - 1.0).abs() <= 1e-12
}

proof fn stays_put(unit: Point) {
  require is_within(unit, 6.0), (unit.length_squared() - 1.0).abs() <= 1e-12
  claim Direction.along(unit) is some(direction) and is_within(direction.ahead() - unit, 1e-12)
}

// The axle's move is the pull, less a multiple of the sum of the headings. Both lie along
// `halfway`.
proof fn rolls_along(before: Link, after: Link, halfway: Direction, scale: F64) {
  spec pull = before.pull_toward(after.lead)
  spec error = after.heading.ahead() - (halfway.ahead() * scale - before.heading.ahead())

  require is_within(before.lead, range), is_within(after.lead, range), scale.abs() <= 5.0
  require identical(after.length, before.length)
  require pull.cross(halfway.ahead()).abs() <= 1e-8, is_within(error, 2e-12)

  claim sideways_slip(before, after).abs() <= 1e-6

  (from_halfway, from_error) = (pull.cross(halfway.ahead()) * scale, pull.cross(error))
  prove from_halfway.abs() <= 1e-7 and from_error.abs() <= 1e-7
  prove (sideways_slip(before, after) - (from_halfway + from_error) * 0.5).abs() <= 1e-8
}
