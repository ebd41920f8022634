// Which of two routes a search prefers, once both have had the real check.
import ./clearance { wide_gap }
import ./gate { grade_of }
import ./summary { Summary }

// Only a route that passes is ever better. The verdict comes first, in the gate's order, and room
// only decides between two of the same grade.
pub fn is_better(found: Summary, other: Summary) -> Bool {
  if found.outcome is :failed | :unchecked { return false }
  (grade, other_grade) = (Int(grade_of(found.outcome)), Int(grade_of(other.outcome)))
  if grade != other_grade { return grade > other_grade }
  found.room() > other.room() and not crowds_a_guide(found, other)
}

// Room from the other obstacles isn't worth the risk of clipping a guide between two checked steps.
fn crowds_a_guide(found: Summary, other: Summary) -> Bool {
  (found.close_guide else wide_gap) < (other.close_guide else wide_gap)
}
