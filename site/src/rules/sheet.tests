import ./colors { color_of, undecided_color }
import ./fate { Test, fate_of }
import ./patch { survey }
import ./tile { Level, tile_width }

fn sheet_of(tile: Tile) -> Sheet { Sheet { tile, pixels: survey(tile).pixels } }

// It runs from 45° to 67.5° across, and from 90° to 112.5° upward, and has every kind of fate.
const coast = Tile { test: :short, level: 4, column: 10, row: 12 }

test "the lowland and the open sea have no islands, and a coast has" {
  test = each(Test.short, Test.long)
  expect not sheet_of(Tile { test, level: 3, column: 4, row: 4 }).has_islands()
  expect not sheet_of(Tile { test, level: 3, column: 7, row: 2 }).has_islands()
  expect sheet_of(Tile { ..coast, test }).has_islands()
}

test "under the short test, the long one's sheet is just what the short one would find" {
  rough = each(none, some(sheet_of(coast.ancestor(2))))
  expect sheet_of(coast.twin()).borrowed(rough) == survey(coast).pixels
}

test "under the long test, the short one's islands are gray until a rough look has an island there" {
  (short, above) = (sheet_of(coast), coast.twin().ancestor(2))
  (at_first, later) = (short.borrowed(none), short.borrowed(sheet_of(above)))
  var gray_count = 0, colored_count = 0
  for at in 0..1024 {
    (column, row) = (at % 32, 31 - at / 32)
    if fate_of(coast.release_at(column, row), :short) is not :outlasts {
      for pixels in [at_first, later] {
        expect pixels[4 * at..4 * at + 4] == short.pixels[4 * at..4 * at + 4]
      }

      continue
    }

    // The coast is the third of four across its ancestor, at the bottom.
    rough_fate = fate_of(above.release_at(16 + column / 4, row / 4), :long)
    expect color_at(at_first, at) == undecided_color
    if rough_fate is :too_low or (rough_fate is :flips(step) and step <= 3600) {
      expect color_at(later, at) == undecided_color
      gray_count += 1
    } else {
      expect color_at(later, at) == color_of(rough_fate)
      colored_count += 1
    }
  }

  expect gray_count > 10 and colored_count > 10
}

test "a point is inside the pixel that's above it, at any depth" (
  levels: (Level, Level),
  place: (u32, u32),
  point: u16,
) {
  (level, at) = (max(levels.0, levels.1), Int(point) % 1024)
  tile = Tile {
    test: :short,
    level,
    column: Int(place.0) % (1 << level),
    row: Int(place.1) % (1 << level),
  }

  ancestor = tile.ancestor(min(levels.0, levels.1))
  above = pixel_above(tile, at, ancestor)
  fine = tile.release_at(at % 32, 31 - at / 32)
  coarse = ancestor.release_at(above % 32, 31 - above / 32)
  reach = tile_width(ancestor.level) / 64.0
  expect F64(fine.upper - coarse.upper).abs() < reach
    and F64(fine.lower - coarse.lower).abs() < reach
}
