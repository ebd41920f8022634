// Facts about lengths that still hold after rounding.
part of geometry

pub proof fn bounds_its_parts(vector: Point) {
  require is_within(vector, 1e5)
  claim 0.0 <= vector.length() <= 2e5 and is_within(vector, vector.length() + 1e-9)
}

pub proof fn is_hardly_longer(a: Point, b: Point) {
  require is_within(b, 8.0), a.x.abs() <= b.x.abs() + 1e-5, a.y.abs() <= b.y.abs() + 1e-5
  claim a.length() <= b.length() + 2e-5

  bounds_its_parts(b)
}

// How much nearer it would get to change the share from `best`, at the rate that it starts.
spec fn lean(offset: Point, along: Point, change: F64, best: F64) -> F64 {
  change * (offset.dot(along) - best * along.length_squared())
}

proof fn leans_away(offset: Point, along: Point, share: F64) {
  spec best = (offset.dot(along) / along.length_squared()).clamp(0.0, 1.0)

  require is_within(offset, 16e3), is_within(along, 31e3), along.length_squared() >= 1e-18
  require 0.0 <= share <= 1.0

  claim 0.0 <= best <= 1.0
    and lean(offset, along, share - best, best)
      <= (share - best).abs() * along.length_squared() * 1e-15 + 1e-12

  quotient_is_best(offset.dot(along), along.length_squared(), share)
}

proof fn quotient_is_best(dot: F64, square: F64, share: F64) {
  spec best = (dot / square).clamp(0.0, 1.0)

  require dot.abs() <= 1e9, 1e-18 <= square <= 2e9, 0.0 <= share <= 1.0

  claim 0.0 <= best <= 1.0
  claim (share - best) * (dot - best * square) <= (share - best).abs() * square * 1e-15 + 1e-12

  prove best == 1.0 or dot - best * square <= square * 5e-16
  prove best == 0.0 or dot - best * square >= square * -5e-16
}

proof fn is_nearest(from: Point, start: Point, end: Point, share: F64, best: F64) {
  spec along = end - start
  spec found = start + along * best - from
  spec other = start.mix(end, share) - from

  require is_within(from, 20.0), is_within(start, 15e3), is_within(end, 15e3)
  require 0.0 <= share <= 1.0, 0.0 <= best <= 1.0, is_within(other, 8.0)
  require lean(from - start, along, share - best, best)
    <= (share - best).abs() * along.length_squared() * 1e-15 + 1e-12

  claim found.length() <= other.length() + 2e-4

  between = along * (share - best)
  toward = lean(from - start, along, share - best, best)
  prove toward <= 1e-5
  prove found.length_squared() + between.length_squared()
    <= other.length_squared() + 2.0 * toward + 1e-3
  prove found.length_squared() <= 129.0 and between.length_squared() <= 129.0
  prove is_within(found, 12.0) and is_within(between, 12.0)
  prove toward <= 1e-9
  prove is_within(from - start + found - along * best, 5e-11)
  prove is_within(other - found - between, 5e-11)
  leans_along_the_line(from - start, along, share - best, best, found)
  is_obtuse(found, between, other)
}

// Only a long line has much rounding, and on that one the two shares are close.
proof fn leans_along_the_line(offset: Point, along: Point, change: F64, best: F64, found: Point) {
  require is_within(offset, 16e3), is_within(along, 31e3), change.abs() <= 1.0, 0.0 <= best <= 1.0
  require is_within(found, 12.0), is_within(along * change, 12.0)
  require is_within(offset + found - along * best, 5e-11)
  claim found.dot(along * change) + lean(offset, along, change, best) >= -1.3e-8

  prove (offset + found - along * best).dot(along * change).abs() <= 2e-9

  if is_within(along, 1500.0) {
    prove is_within(offset, 1513.0)
  } else if is_within(along, 8000.0) {
    prove is_within(offset, 8013.0) and change.abs() <= 0.0081
  } else {
    prove change.abs() <= 0.0016
  }
}

proof fn is_obtuse(found: Point, between: Point, other: Point) {
  require is_within(found, 12.0), is_within(between, 12.0), is_within(other, 8.0)
  require is_within(other - found - between, 5e-11), found.dot(between) >= -1.5e-8
  claim found.length() <= other.length() + 2e-4
}
