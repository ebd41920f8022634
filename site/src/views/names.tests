import test_tabs { BoundingBox, BrowserTab, css, open_tab }
import ../rules/examples { empty_site }
import ../rules/geometry { point }
import ../rules/helpers { route_through }
import ../rules/plan { Plan }
import ./steps { open_plan, points_of }

with test_tabs

test "on a phone and on paper, Tema's booth is tied to its name, and the island has its own" {
  tab = open_tab("/")
  is_printed = each(false, true)
  tab.resize(if is_printed { 720 } else { 390 }, 800)
  tab.set_printing(is_printed)
  expect tab.texts(css(".name"))[..2] == ["Inspection booth", "West island"]
  expect points_of(tab, ".names > :first-child .tie").last() == point(23.8, 4.0)
}

test "Start and End are off the line and the truck when the route runs north or south" {
  tab = open_plan(Plan {
    ..empty_site,
    route: route_through([(0.0, 0.0), (0.0, each(-50.0, 50.0))]),
  })

  swept = tab.bounding_box(css(".swept-ground"))
  labels = tab.bounding_boxes(css(".grip text"))
  expect labels.size == 2 and not labels.any(it => it.overlaps(swept))
}
