import test_tabs { BrowserTab, css }
import ../rules/examples { booth, curb }
import ../rules/fleet
import ../rules/geometry { point }
import ../rules/helpers { circle, plan_with }
import ../rules/obstacle { Obstacle }
import ../rules/plan { Plan }
import ./steps { numbers_in, open_plan, points_of, slider, tight, verdict_of }

with test_tabs

// A straight run along y = 0. The container is 2.5 m wide and the low loader's trailer 3 m.
const lane = plan_with(vehicles: [fleet.rigid_truck, fleet.forty_foot, fleet.low_loader], ticks: [
  false, true, true,
])

test "collisions are listed in travel order, once each, and lead to their places" {
  // The cabs reach 1.4 m ahead of the front axle, and the low loader's trailer starts 2.9 m behind.
  obstacles = [curb("Barrier", [(39.96, -5.0), (39.96, 5.0)]), booth("Booth", 21.98, 2.4, 4.0, 2.0)]
  tab = open_plan(Plan { ..lane, obstacles })
  expect verdict_of(tab) == ["Route fails", "First collision: Low loader hits Booth, 22.9 m along."]
  expect tab.texts(css(".collisions li")) == [
    "1 Booth Low loader, 22.9 m along",
    "2 Barrier 40 ft container, 38.6 m along",
    "3 Barrier Low loader, 38.6 m along",
  ]
  expect numbers_in(tab, ".contact + .contact + .contact", "transform")[..2] == [19.98, 1.4]
  expect tab.texts(css(".contact text")) == ["3", "2", "1"]

  tab.click(css(".finding", showing: "40 ft container"))
  expect numbers_in(tab, ".paint-blue .tractor", "transform")[0].is_near(38.6 - 3.8, 0.05)
}

test "a route that passes reports its tightest clearance, and each vehicle's figures" {
  tab = open_plan(Plan { ..lane, obstacles: [booth("Booth", 21.98, 3.0, 4.0, 2.0)] })
  expect verdict_of(tab) == ["Route passes", "Low loader comes closest, 0.50 m from Booth."]
  expect tab.texts(css(".tightest li")) == ["↔ 0.50 m from Booth Low loader, 22.9 m along"]
  expect points_of(tab, ".gap-line").map(it => it.y) == [1.5, 2.0]

  // These are 2.5 × 66.2, which is 165.5 and may round either way, and 3 × 64.5 + 2.5 × 4.3.
  rows = tab.texts(css("tbody tr", showing: "m²"))
  expect rows[0] is "40 ft container 0.75 m 0.00 m 165 m²" | "40 ft container 0.75 m 0.00 m 166 m²"
  expect not tab.overflows_horizontally(css(".comparison"))
  expect rows[1] == "Low loader 0.50 m 0.00 m 204 m²"

  // Halfway along, the chart shows a tenth of 5 m, on a scale of square roots.
  halfway = points_of(tab, ".gaps.paint-ochre").min_by(it => (it.x - 50.0).abs())
  expect halfway?.y == 68.377
}

test "with no gap to give, the verdict and the results each say why" {
  (obstacles, reason, note): (List<Obstacle>, Text, Text) = each(
    (
      [],
      "No limit is exceeded. There are no curbs or booths to hit yet.",
      "Mark a curb or a booth to measure one.",
    ),
    (
      [booth("Booth", 25.0, 20.0, 4.0, 2.0)],
      "Every selected vehicle clears everything by 5 m or more.",
      "Nothing comes within 5 m.",
    ),
  )

  tab = open_plan(Plan { ..lane, obstacles })
  expect verdict_of(tab) == ["Route passes", reason] and tab.texts(css(".tightest p")) == [note]
}

test "a clearance under the one that's wanted passes, but is called tight" {
  (margin, title) = each((0.5, "Route passes"), (0.51, tight))
  tab = open_plan(Plan { ..lane, margin, obstacles: [booth("Booth", 22.0, 3.0, 4.0, 2.0)] })
  expect verdict_of(tab)[0] == title
}

test "a turn that's too sharp is listed, and marked on the map to its end" {
  // On an 8 m circle, a 5.6 m wheelbase steers asin(0.7), and its rear axle runs at 5.71 m.
  // Integrating da/ds = 1/8 - sin(a)/5.6 reaches 36° at 11.34 m, which the next step sees.
  tab = open_plan(plan_with(route: circle(8.0, laps: 2), vehicles: [fleet.rigid_truck]))
  expect verdict_of(tab)
    == ["Route fails", "Rigid truck goes past its steering limit, 11.4 m along."]
  expect tab.texts(css(".limits li"))
    == ["! Steering needs 44.5°, limit 36° Rigid truck, 11.4 to 100.5 m along"]
  expect tab.has_text(css("tbody"), "2.29 m")
  expect points_of(tab, ".past-limit").last() == point(0.0, -8.0)

  tab.type(slider, "0")
  tab.click(css(".limits button"))
  expect tab.texts(css(".readings .danger")) == ["44.5°"]
}

test "with no vehicle, the page doesn't say that the route passes" {
  tab = open_plan(plan_with(vehicles: []))
  expect verdict_of(tab)[0] == "Nothing to check" and tab.count(css(".truck, .sweep")) == 0
}
