const square = Rect.at(10, 20, Extent { width: 5, depth: 5 })

test "rectangles overlap only if they share some floor" {
  expect square.overlaps(Rect.at(14, 24, square.size()))
  expect not square.overlaps(Rect.at(15, 24, square.size()))
  expect not square.overlaps(Rect.at(14, 25, square.size()))
}

test "a rectangle contains itself, and nothing that sticks out either way" {
  expect square.contains(square)
  expect not square.contains(Rect.at(11, 20, square.size()))
  expect not square.contains(Rect.at(10, 19, square.size()))
}
