test "it has the last twenty, once each" {
  var shelf = Shelf {}
  for number in List.filled_by(21, i => i) + [5, 5] {
    shelf.add(Plan { ..copy examples.empty_site, name: "{number}" })
  }

  expect shelf.plans.map(it => it.name).join(" ")
    == "5 20 19 18 17 16 15 14 13 12 11 10 9 8 7 6 4 3 2 1"
}
