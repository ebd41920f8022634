import test_tabs { BoundingBox, BrowserTab, css, open_tab }
import ../rules/examples { booth, curb, empty_site }
import ../rules/fleet
import ../rules/geometry { Bounds, Direction, Point, distance, point }
import ../rules/helpers { circle, meters_from, plan_with, route_through }
import ../rules/plan { Plan }
import ../rules/report { Report }
import ./steps { map, numbers_in, open_plan, points_of }

with test_tabs

test "on a phone and on paper, Tema's booth is tied to its name, and the island has its own" {
  tab = open_tab("/")
  is_printed = each(false, true)
  tab.resize(if is_printed { 720 } else { 390 }, 800)
  tab.set_printing(is_printed)
  expect tab.texts(css(".name"))[..2] == ["Inspection booth", "West island"]
  expect points_of(tab, ".names > :first-child .tie").last() == point(23.8, 4.0)
}

test "on a phone, every example's names are on the map, and Turnaround has its Gate office" {
  set_time_limit(120s)
  plan = each(examples.tema_gate, examples.turnaround, examples.chicane, examples.three_routes)
  tab = open_plan(plan)
  for width in [360, 390] {
    tab.resize(width, 800)
    expect tab.bounding_boxes(css(".name")).all(it => it.x >= 0.0 and it.x + it.width <= F64(width))
    expect tab.texts(css(".name")).has("Gate office") == (plan == examples.turnaround)
  }
}

test "Start and End are off the line and the truck when the route runs north or south" {
  tab = open_plan(plan_with(route: route_through([(0.0, 0.0), (0.0, each(-50.0, 50.0))])))

  swept = tab.bounding_box(css(".swept-ground"))
  labels = tab.bounding_boxes(css(".grip text"))
  expect labels.size == 2 and not labels.any(it => it.overlaps(swept))
}

// The ground that each match covers, as the browser has really drawn it.
fn ground_under(tab: BrowserTab, selector: Str) -> List<Bounds> {
  (frame, shown) = (tab.bounding_box(map), numbers_in(tab, "#map", "viewBox"))
  pixel = shown[2] / frame.width
  tab.bounding_boxes(css(selector)).map(box => {
    low = point(shown[0], shown[1]) + point(box.x - frame.x, box.y - frame.y) * pixel
    Bounds { low, high: low + point(box.width, box.height) * pixel }
  })
}

// The middle of each of these is off it, or under something else, or has no room for its name.
const awkward_site = Plan {
  ..empty_site,
  obstacles: [
    curb("Plaza", [(-15.0, 6.0), (15.0, 6.0), (15.0, 26.0), (-15.0, 26.0)], is_island: true),
    booth("Hut", 0.0, 16.0, 3.0, 2.0),
    curb(
      "Elbow",
      [(22.0, 6.0), (25.0, 6.0), (25.0, 23.0), (44.0, 23.0), (44.0, 26.0), (22.0, 26.0)],
      is_island: true,
    ),
    booth("Slanting barrier", 10.0, -14.0, 26.0, 0.5, bearing: 50.0),
    curb("North-south wall", [(45.0, -24.0), (45.0, -6.0)]),
  ],
}

test "every name is on its own obstacle and no smaller one, or is tied to it" {
  set_time_limit(120s)
  plan = each(
    examples.tema_gate, examples.turnaround, examples.chicane, examples.three_routes, awkward_site,
  )
  outlines = plan.obstacles.map(it => it.outline())
  tab = open_plan(plan)
  for width in [1280, 390] {
    tab.resize(width, 800)
    pixel = numbers_in(tab, "#map", "viewBox")[2] / tab.bounding_box(map).width
    names = tab.texts(css(".name"))
    expect width == 390 or names.size == plan.obstacles.size
    for i, box in ground_under(tab, ".name") {
      own = plan.obstacles.find_where(it => it.name == names[i]) else panic("a stray name")
      tie = ".names > :nth-child({i + 1}) .tie"
      if tab.count(css(tie)) == 0 {
        for share in [0.1, 0.5, 0.9] {
          place = point(box.low.mix(box.high, share).x, box.middle().y)
          under = outlines.filter(it => it.encloses(place))
          expect under.min_by(it => distance(it.bounds.low, it.bounds.high)) == outlines[own]
        }
      } else {
        [from, to] = points_of(tab, tie) else panic("a tie has two ends")
        expect distance(from, from.max(box.low).min(box.high)) < 5.0 * pixel
        expect outlines[own].is_near(to, 0.01) and distance(from, to) > 8.0 * pixel
      }
    }
  }
}

test "Start and End are off the line and every vehicle, whichever way the route runs" {
  set_time_limit(120s)
  turn = each(0.0, 50.0, 90.0, 180.0, 220.0, 270.0)
  heading = Direction.from_bearing(turn)
  places = [point(0.0, 0.0), point(20.0, each(-6.0, 6.0)), point(26.0, 0.0)]
  route = route_through(places.map(it => it.rotate(heading.ahead())).map(it => (it.x, it.y)))
  plan = plan_with(route: route, vehicles: [fleet.rigid_truck, fleet.low_loader])
  bodies = Report(plan.trip(0)).runs.flat_map(run => run.poses.flat_map(pose => pose.bodies()))
  tab = open_plan(plan)
  for _ in 0..2 {
    for box in ground_under(tab, ".grip text") {
      for share in [0.0, 0.25, 0.5, 0.75, 1.0] {
        x = box.low.mix(box.high, share).x
        for place in [point(x, box.low.y), point(x, box.high.y)] {
          expect bodies.all(body => meters_from(body, place) > 0.0)
        }
      }
    }

    tab.click("Zoom out")
  }
}

test "End isn't written on a booth that's beside it" {
  var plan = copy examples.tema_gate
  plan.routes[0].route.change(points => points.truncate(3))
  tab = open_plan(plan)
  end = tab.bounding_box(css(".grip text", text: "End"))
  expect not tab.bounding_boxes(css(".booth")).any(it => it.overlaps(end))
}
