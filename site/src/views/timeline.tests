import test_tabs { css, open_tab, wait }
import ../rules/helpers { circle, plan_with }
import ./steps { numbers_in, open_plan, slider }

with test_tabs

test "the page opens with the truck at its first collision, and the slider moves it" {
  tab = open_tab("/")
  expect tab.texts(css(".readings dd"))[1] == "Contact"
  tab.type(slider, "0")
  expect tab.texts(css(".readings dd")) == ["0.0 m", "3.75 m", "0.0°", "0.0°"]
  expect numbers_in(tab, ".tractor", "transform") == [-5.8, 21.0, 0.0]
  expect numbers_in(tab, ".trailer", "transform") == [-13.9, 21.0, 0.0]
  tab.type("Vehicle shown", "20 ft container")
  expect numbers_in(tab, ".trailer", "transform") == [-10.7, 21.0, 0.0]
}

test "Drive goes from the start, pauses, stops at the end and can go again" {
  set_time_limit(120s)
  tab = open_tab("/")
  tab.set_frame_rate(5)
  tab.click("Drive")
  wait(1s)
  tab.click("Pause")
  paused = numbers_in(tab, ".tractor", "transform")
  expect -2.0 < paused[0] < 3.0
  wait(1s)
  expect numbers_in(tab, ".tractor", "transform") == paused

  tab.click("Drive")
  wait(12s)
  expect numbers_in(tab, ".tractor", "transform")[0].is_near(56.2, 0.01)
  tab.click("Drive")
  expect numbers_in(tab, ".tractor", "transform")[0] < 0.0
}

// On a 15 m circle, the steering is asin(3.8 / 15), or 14.67°. The hitch is then
// atan(8.6 / 11.70) - atan(0.5 / 14.51), or 34.35°.
test "in a steady turn, the readings and the drawing have the textbook's angles" {
  tab = open_plan(plan_with(route: circle(15.0, laps: 2)))
  tab.type(slider, "188.5")
  expect tab.texts(css(".readings dd")) == ["188.5 m", "5 m or more", "14.7°", "34.4°"]
  expect numbers_in(tab, ".cursor", "d")[0].is_near(100.0, 1e-9)
  expect numbers_in(tab, ".tractor", "transform")[2].is_near(-14.67, 0.01)
  expect numbers_in(tab, ".trailer", "transform")[2].is_near(-14.67 - 34.35, 0.02)
  expect numbers_in(tab, ".tractor .wheel:last-child", "transform")[2].is_near(14.67, 0.01)
}

test "a clearance of 5 m or more leaves room before the steering's figure" {
  tab = open_plan(plan_with())
  tab.resize(each(360, 1280), 800)
  figures = tab.bounding_boxes(css(".readings dd"))
  expect tab.texts(css(".readings dd"))[1] == "5 m or more"
  expect figures[2].x - (figures[1].x + figures[1].width) >= 16.0
  expect not tab.overflows_horizontally(css("html, .readings dd"))
}
