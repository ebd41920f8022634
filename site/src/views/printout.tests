import test_tabs { BrowserTab, css, open_tab }

with test_tabs

// The length of Tema's 18 m Customs shed, as someone would measure it with the scale bar.
fn shed_by_scale_bar(tab: BrowserTab) -> F64 {
  meters = tab.texts(css(".scale-bar")).join("").strip_suffix(" m")?.to_float()
    else panic("there's no scale bar")

  // The shed is the last booth.
  shed = tab.bounding_boxes(css(".booth")).last() else panic("there's no booth")
  meters * shed.width / tab.bounding_box(css(".scale-bar")).width
}

test "Tema's printout has a scale bar, the wanted clearance and the selected vehicles' figures" {
  tab = open_tab("/")
  expect not tab.is_visible(css(".printout"))
  tab.set_printing(true)
  expect shed_by_scale_bar(tab).is_near(18.0, 0.05)
  expect tab.texts(css(".printout p")) == ["Wanted clearance: 0.3 m"]
  expect tab.texts(css(".printout h4"))
    == ["40 ft container, 16.2 m long", "20 ft container, 11.3 m long"]
  expect tab.texts(css(".printout dl > div", showing: "Hitch to axle"))
    == ["Hitch to axle 8.6 m", "Hitch to axle 5.4 m"]
}

test "the table's headings end where their figures do, on the screen and on paper" {
  tab = open_tab("/")
  tab.set_printing(each(false, true))
  (headings, cells) =
    (tab.bounding_boxes(css("th span")), tab.bounding_boxes(css("td:not(:empty)")))
  for column in 1..4 {
    (heading, cell) = (headings[column], cells[column])

    // A figure is set against its cell's padding, which is 0.4 rem.
    expect (heading.x + heading.width).is_near(cell.x + cell.width - 6.4, 0.5)
  }
}
