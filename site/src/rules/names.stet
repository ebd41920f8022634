// Numbers a name if it's taken, so that a report can tell two new things apart.
pub fn unused_name(stem: Str, taken: [Text]) -> Text {
  claim not taken.has(result)

  var name: Text = stem, number = 1
  while taken.has(name) {
    number += 1
    name = "{stem} {number}"
  }

  name
}

expect unused_name("Curb", ["Curb", "Curb 2", "Curb 4"]) == "Curb 3"
