import ./fleet
import ./geometry { point }
import ./helpers { two_lanes }

test "a new vehicle is ticked for one route, and one that's removed takes its ticks with it" {
  var plan = two_lanes()
  plan.add_vehicle(fleet.low_loader, 1)
  expect plan.trips().map(it => it.vehicles)
    == [[fleet.forty_foot], [fleet.forty_foot, fleet.low_loader]]
  plan.remove_vehicle(0)
  expect plan.trips().map(it => it.vehicles) == [[], [fleet.low_loader]]
}

test "the bounds take in every route, with its vehicles at its start" {
  Bounds { low, high } = two_lanes().bounds()
  expect (low - point(-16.2, 0.0)).length() < 1e-9 and (high - point(66.2, 7.0)).length() < 1e-9
}

test "a file is refused whole if any of its routes is bad" {
  good = json.encode(two_lanes())
  expect json.try_decode<Plan>(good) == two_lanes()
  (part, damage) = each(
    (`"Out"`, `"In"`),
    (`"Out"`, `" "`),
    (`"name":"Out",`, ""),
    (`{"x":50,"y":7}`, `{"x":0.5,"y":7}`),
    (`{"x":50,"y":7}`, `{"x":501,"y":7}`),
    (`270}],"ticks":[true]`, `361}],"ticks":[true]`),
    (`270}],"ticks":[true]`, `270}],"ticks":[]`),
    (`270}],"ticks":[true]`, `270}],"ticks":[true,true]`),
  )

  expect good.contains(part) and json.try_decode<Plan>(good.replace(part, damage)) is none
}

test "a file may have two routes whose names differ only in their capitals" {
  text = json.encode(two_lanes()).replace(`"Out"`, `"IN"`)
  expect json.try_decode<Plan>(text)?.routes.map(it => it.name) == ["In", "IN"]
}

test "a file has from one to eight routes" {
  count = each(0, 1, 8, 9)
  points = `[{"place":{"x":0,"y":0}},{"place":{"x":9,"y":0}}]`
  routes = List.filled_by(count, i => `{"ticks":[],"route":` + points + `,"name":"` + "{i}" + `"}`)
  text =
    `{"stet_version":2,"name":"","vehicles":[],"obstacles":[],"routes":[` + routes.join(",") + "]}"
  expect (json.try_decode<Plan>(text) is none) == (count is 0 | 9)
}
