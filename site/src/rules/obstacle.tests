const bend: List<Place> = [point(0.0, 0.0), point(20.0, 0.0), point(20.0, 30.0)]

test "a booth's length runs along its bearing" {
  corners = Booth { center: point(10.0, 10.0), length: 4.0, width: 2.0, bearing: 0.0 }.corners()
  expect distance(corners[0], point(9.0, 8.0)) < 1e-9
  expect distance(corners[2], point(11.0, 12.0)) < 1e-9
}

test "a corner is rounded to its radius, or to the largest that fits, whichever way it turns" {
  (wanted, radius) = each((6.0, 6.0), (50.0, 10.0))
  face = Curb { corners: each(bend, bend.reversed()), radius: wanted }.face()
  center = point(20.0 - radius, radius)
  expect face.size > 10
  for i in 2..face.size - 1 {
    expect distance(face[i], center).is_near(radius, 1e-9)
    expect distance(face[i].mix(face[i - 1], 0.5), center).is_near(radius, 0.004)
  }
}

test "corners that can't be rounded stay where they are" {
  corners: List<Place> = [0.0, 5.0, 9.0, 2.0, 2.0, 1.0].map(x => point(x, 0.0))
  expect Curb { corners, radius: 3.0 }.face().map(it => it.x) == [0.0, 5.0, 9.0, 2.0, 2.0, 1.0]
}

test "only an island has an inside" {
  is_island = each(true, false)
  outline = Obstacle { name: "", shape: :curb(Curb { corners: bend, is_island }) }.outline()
  expect outline.encloses(point(15.0, 5.0)) == is_island
  expect not outline.encloses(point(5.0, 15.0))
}

test "any obstacle that a file can hold has an outline, within 71 m of the site" (shape: Shape) {
  outline = Obstacle { name: "", shape }.outline()
  expect outline.points.all(it => it.x.abs() <= 1071.0 and it.y.abs() <= 1071.0)
}

test "a corner that's all but straight, or all but doubled back, stays by its sides" {
  (end, aside) = (each(-1000.0, 1000.0), each(0.0, 1e-300, 1e-12, 1e-6, 0.01, 0.2))
  corners: List<Place> = [point(-1000.0, 0.0), point(0.0, 0.0), point(end, aside)]
  for place in (Curb { corners, radius: each(1e-300, 0.01, 50.0) }).face() {
    expect place.x.abs() <= 1000.0 and -1e-9 <= place.y <= aside + 1e-9
  }
}
