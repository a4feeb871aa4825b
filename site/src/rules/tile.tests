const whole_map = Tile { test: :short, level: 0, column: 0, row: 0 }

expect whole_map.release_at(0, 31) == Release.from_degrees(-174.375, 174.375)

expect Tile { test: :short, level: 2, column: 3, row: 2 }.release_at(0, 1)
  == Release.from_degrees(91.40625, 4.21875)

expect Tile { test: :short, level: 3, column: 5, row: 2 }.ancestor(1)
  == Tile { test: :short, level: 1, column: 1, row: 0 }

expect Tile { test: :short, level: 3, column: 5, row: 2 }.quarter() == 1

test "a point past the map's edge is tested at the edge" {
  expect whole_map.release_at(-1, tile_points) == Release.from_degrees(-180.0, 180.0)
}

test "the deepest points are still different releases" (column: u16, point: u8) {
  tile = Tile { test: :short, level: deepest_level, column: Int(column) << 15, row: 0 }
  gap = tile.release_at(Int(point) + 1, 0).upper - tile.release_at(point, 0).upper
  expect 5 <= gap <= 6
}

test "each point of a tile is in its own quarter of the parent" (
  above: Level,
  place: (u32, u32),
  point: (u8, u8),
) {
  level = max(above, 1)
  tile = Tile {
    test: :short,
    level,
    column: Int(place.0) % (1 << level),
    row: Int(place.1) % (1 << level),
  }

  (column, row) = (Int(point.0) % 32, Int(point.1) % 32)
  fine = tile.release_at(column, row)
  coarse = tile.ancestor(level - 1)
    .release_at(tile.quarter() % 2 * 16 + column / 2, tile.quarter() / 2 * 16 + row / 2)

  // Their middles are half of a fine point apart, give or take the rounding of each.
  half_point = 360e9 / F64(64 << level)
  expect F64(fine.upper - coarse.upper).abs().is_near(half_point, 1.0)
  expect F64(fine.lower - coarse.lower).abs().is_near(half_point, 1.0)
}
