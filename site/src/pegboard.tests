expect Hole { column: 12, row: 3 }.name() == "C12"
expect Hole { column: 2, row: 26 }.position() == Vector { x: 0.1, y: 0.05 }

test "a hole is found again by its name and by its position" (hole: Hole) {
  expect hole_named(hole.name()) == hole
  expect nearest_hole(hole.position() + Vector { x: 0.024, y: -0.024 }) == hole
}

test "a name that isn't on the board names no hole" {
  expect hole_named(each("", "A", "A0", "A49", "a1", "12", "é1", "A-1")) is none
}

test "a point off the board is nearest to a hole on its edge" {
  expect nearest_hole(Vector { x: -3.0, y: 9.0 }).name() == "A1"
  expect nearest_hole(Vector { x: 9.0, y: -3.0 }).name() == "Z48"
}
