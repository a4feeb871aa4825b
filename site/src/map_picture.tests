const top = Tile { test: :short, level: 0, column: 0, row: 0 }

expect part_of_picture(top, top) == Area { x: 0.0, y: 0.0, width: 32.0, height: 32.0 }

test "a tile stands in for its descendants with the right part of its picture" {
  // Rows count upward, and a picture's pixels downward.
  expect part_of_picture(
    Tile { test: :short, level: 1, column: 1, row: 1 },
    Tile { test: :short, level: 3, column: 5, row: 4 },
  ) == Area { x: 8.0, y: 24.0, width: 8.0, height: 8.0 }
  expect part_of_picture(top, Tile { test: :short, level: 10, column: 1023, row: 1023 })
    == Area { x: 31.0, y: 0.0, width: 1.0, height: 1.0 }
}
