import ./examples { booth }
import ./fleet
import ./helpers { route_through }
import ./obstacle { Obstacle }
import ./plan
import ./summary { Summary }

type Step = Int where 0 <= it <= 7
data PostDraw { east: Step, room: Step, is_north: Bool, is_guide: Bool }

// Millimeters from the side of a truck that's 2.5 m wide, about each of the verdict's limits.
const rooms = [-100, 1, 49, 50, 299, 300, 1000, 6000]

// It's beside the route, or past its end.
fn PostDraw.post(self) -> Obstacle {
  south = (1.75 + F64(rooms[@room]) / 1000.0) * (if @is_north { -1.0 } else { 1.0 })
  Obstacle { ..booth("Post", 3.0 * F64(@east), south, 1.0, 1.0), is_guide: @is_guide }
}

fn check_among(take obstacles: List<Obstacle>, margin: plan.Margin = 0.3) -> Check {
  route = route_through([(0.0, 0.0), (12.0, 0.0)])
  Check(Trip { route, vehicles: [fleet.forty_foot, fleet.rigid_truck], obstacles, margin })
}

// The model is two sites that have no guides. In one they're taken away, and in the other they're
// plain obstacles, with no clearance wanted.
test "guides count for the clearance only under 5 cm, and for all else as usual" (
  drawn: List<PostDraw>,
) {
  set_time_limit(120s)
  posts = drawn[..min(drawn.size, 4)].map(it => it.post())
  check = check_among(posts)
  without = check_among(posts.filter(it => not it.is_guide))
  plain = check_among(posts.map(it => Obstacle { ..it, is_guide: false }), margin: 0.0)

  model = if plain.tightest is some(it) and it.gap < 50 { plain.tightest } else { without.tightest }
  expect check.tightest.map(it => (it.gap, it.step, it.run))
    == model.map(it => (it.gap, it.step, it.run))
  expect Summary(check).tightest == (model?.gap else 5000)
  expect check.report.runs == plain.report.runs
  expect check.report.collisions == plain.report.collisions

  lacks_clearance = (without.tightest?.gap else 5000) < 300
  expect check.outcome == match plain.outcome {
    :passed if lacks_clearance => :tight
    :stops_short(touch, is_tight) => :stops_short(touch, is_tight or lacks_clearance)
    else => plain.outcome
  }

  // The first collision is the worst moment, even if it's with a guide.
  if plain.tightest is some(hit) and hit.gap == 0 {
    expect check.worst_moment() == (hit.run, hit.step)
  }
}
