const whole_map = Tile { level: 0, column: 0, row: 0 }

expect whole_map.release_at(0, 31) == Release.from_degrees(-174.375, 174.375)

expect Tile { level: 2, column: 3, row: 2 }.release_at(0, 1)
  == Release.from_degrees(91.40625, 4.21875)

expect Tile { level: 3, column: 5, row: 2 }.ancestor(1) == Tile { level: 1, column: 1, row: 0 }
expect Tile { level: 3, column: 5, row: 2 }.quarter() == 1

test "a point past the map's edge is tested at the edge" {
  expect whole_map.release_at(-1, tile_points) == Release.from_degrees(-180.0, 180.0)
}

test "the deepest points are still different releases" (column: u16, point: u8) {
  tile = Tile { level: deepest_level, column: Int(column) << 15, row: 0 }
  gap = tile.release_at(Int(point) + 1, 0).upper - tile.release_at(point, 0).upper
  expect 5 <= gap <= 6
}
