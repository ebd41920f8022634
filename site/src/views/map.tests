import test_tabs { css, open_tab }
import ../rules/geometry { Bounds, point }
import ./steps { map, numbers_in, points_of }

with test_tabs

test "the map draws the site to scale, and marks the booth that's hit" {
  tab = open_tab("/")
  expect tab.count(css(".obstacle")) == 6
  booth = Bounds.around(points_of(tab, ".hit path"))
  expect booth == Bounds { low: point(22.5, 1.0), high: point(25.1, 7.0) }
  route = points_of(tab, ".route")
  expect route.first() == point(-2.0, 21.0) and route.last() == point(60.0, -16.0)

  expect tab.texts(css(".scale-bar")) == ["5 m"]
  pixels_a_meter = tab.bounding_box(map).width / numbers_in(tab, "#map", "viewBox")[2]
  expect tab.bounding_box(css(".scale-bar")).width.is_near(5.0 * pixels_a_meter, 0.1)
}

test "the map zooms and pans, and goes back to the whole site" {
  tab = open_tab("/")
  whole = numbers_in(tab, "#map", "viewBox")
  tab.click("Zoom in")
  zoomed = numbers_in(tab, "#map", "viewBox")
  expect zoomed[2].is_near(whole[2] / 2.0, 1e-6)
  steps.drag(tab, (25.0, -6.0), (20.0, -6.0))
  expect numbers_in(tab, "#map", "viewBox")[0].is_near(zoomed[0] + 5.0, 0.1)
  tab.click("Show all")
  expect numbers_in(tab, "#map", "viewBox") == whole
}

test "each selected vehicle's sweep runs from its tail at the start to its nose at the end" {
  tab = open_tab("/")
  expect tab.count(css(".sweep")) == 2
  for (paint, axle, tail) in [("blue", -13.9, -16.8), ("teal", -10.7, -11.9)] {
    swept = Bounds.around(points_of(tab, ".paint-{paint} .swept-ground"))
    expect swept.low.x == tail and swept.high.x.is_near(61.4, 0.01)
    expect points_of(tab, ".paint-{paint} .track.left").first() == point(axle, 19.95)
  }
}

test "names that would overlap wait for the map to be zoomed in" {
  tab = open_tab("/")
  expect tab.texts(css(".name")).has("East island")
  for _ in 0..2 { tab.click("Zoom out") }
  expect tab.texts(css(".name"))[..3] == ["Inspection booth", "West island", "Harbour Road curb"]
}

test "choosing a collision that's off the map brings it into view" {
  tab = open_tab("/")
  steps.drag(tab, (-15.0, -20.0), (68.0, -20.0))
  expect not tab.bounding_box(css(".truck")).overlaps(tab.bounding_box(map))
  tab.click(css(".collisions button"))
  expect tab.bounding_box(css(".truck")).overlaps(tab.bounding_box(map))
}
