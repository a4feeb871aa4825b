// A sheet is a tile's pixels, kept so that its islands can be recolored for the other test.
import ./colors { Color, borrowed_island_color, undecided_color }
import ./tile { Tile, tile_points }

const pixel_count = tile_points * tile_points

// The pixels are laid out as a patch's are.
pub data Sheet { tile: Tile, pixels: List<u8> } where pixels.size == 4 * pixel_count

// A sheet with none looks the same under either test.
pub fn Sheet.has_islands(self) -> Bool {
  claim result == any at in 0..pixel_count { color_at(@pixels, at).is_island() }

  for at in 0..pixel_count {
    if color_at(@pixels, at).is_island() { return true }
  }

  false
}

// How it looks under the other test, whose own look at this place so far is `rough`.
pub fn Sheet.borrowed(self, rough: Sheet?) -> List<u8> {
  require if rough is some(look) {
    look.tile.level <= @tile.level and look.tile == @tile.twin().ancestor(look.tile.level)
  }

  // The sea and the lowland are untouched, whatever the rough look has there.
  claim result.size == @pixels.size
  claim every at in 0..pixel_count {
    result[4 * at + 3] == @pixels[4 * at + 3]
      and color_at(result, at)
        == if color_at(@pixels, at).is_island() {
          @island_color(at, rough)
        } else {
          color_at(@pixels, at)
        }
  }

  var pixels = @pixels
  for at in 0..pixel_count {
    // The pixels so far have their new colors, and no other byte has changed.
    invariant pixels.size == @pixels.size
    invariant every i in 0..pixels.size {
      if i >= 4 * at or i % 4 == 3 { pixels[i] == @pixels[i] }
    }

    invariant every done in 0..at {
      color_at(pixels, done)
        == if color_at(@pixels, done).is_island() {
          @island_color(done, rough)
        } else {
          color_at(@pixels, done)
        }
    }

    if not color_at(@pixels, at).is_island() { continue }
    color = @island_color(at, rough)
    pixels[4 * at] = color.red
    pixels[4 * at + 1] = color.green
    pixels[4 * at + 2] = color.blue
  }

  pixels
}

// A rough look can color an island, but can't flood it.
fn Sheet.island_color(self, at: Int, rough: Sheet?) -> Color {
  claim result.is_island() or result == undecided_color

  // The short test's island is gold or red only where the long test has found that very color.
  claim if @tile.test == :short and result.is_island() {
    rough is some(look) and result == color_at(look.pixels, pixel_above(@tile, at, look.tile))
  }

  if rough is some(look) {
    color = color_at(look.pixels, pixel_above(@tile, at, look.tile))
    if color.is_island() { return color }
  }

  borrowed_island_color(@tile.test.other())
}

// The pixel of an ancestor that holds this one of a tile's.
fn pixel_above(tile: Tile, at: Int, ancestor: Tile) -> Int {
  depth = tile.level - ancestor.level
  column = (tile.column * tile_points + at % tile_points) >> depth
  row = (tile.row * tile_points + tile_points - 1 - at / tile_points) >> depth
  (tile_points - 1 - row.floor_mod(tile_points)) * tile_points + column.floor_mod(tile_points)
}

fn color_at(pixels: [u8], at: Int) -> Color {
  Color { red: pixels[4 * at], green: pixels[4 * at + 1], blue: pixels[4 * at + 2] }
}
