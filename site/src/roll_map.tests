test "a stretch of cells stops at the end of its row" {
  expect outline(number => 34 <= number <= 36) == "M34 0h2v1h-2zM0 1h1v1h-1z"
  expect outline(_ => false) == ""
}

test "the last roll is in the far corner" {
  expect cell_of(7775) == Cell { x: width - 1, y: height - 1 }
}
