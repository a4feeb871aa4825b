// A patch is what's learned by testing each point of a tile: its colors, and where neighboring
// points disagree.
import ./batch { fates_of }
import ./colors { color_of }
import ./fate { Fate, Test, fate_of }
import ./release { Release }
import ./tile { Quarter, Tile, tile_points }

const half_tile = tile_points / 2

// For each quarter of a tile, how many of its points disagree with a neighbor.
pub type Disputes = [PointCount; 4]
pub type PointCount = u16 where it <= half_tile * half_tile

// The pixels are in reading order, as a canvas wants them, with four bytes for each.
pub data Patch { pixels: List<u8>, disputes: Disputes }

export fn survey(tile: Tile) -> Patch {
  // Each pixel shows the fate that the readout gives for its release, under the tile's test.
  claim result.pixels.size == 4 * tile_points * tile_points
  claim every i in 0..tile_points * tile_points {
    shows(result.pixels, i, fate_at(tile, i % tile_points, tile_points - 1 - i / tile_points))
  }

  // The quarters are numbered as `Tile.quarter` has them.
  claim every quarter in 0..4 {
    (result.disputes[quarter] == 0) == every i in 0..half_tile * half_tile {
      column = quarter % 2 * half_tile + i % half_tile
      row = quarter / 2 * half_tile + i / half_tile
      not has_dispute(tile, column, row)
    }
  }

  Grid.of(tile).patch()
}

// These two make a survey in parts, from the fates of all that `releases_to_survey` gives.
export fn survey_part(releases: [Release], test: Test) -> List<Fate> { fates_of(releases, test) }
export fn patch_of(take fates: List<Fate>) -> Patch { Grid { fates }.patch() }

spec fn fate_at(tile: Tile, column: Int, row: Int) -> Fate {
  fate_of(tile.release_at(column, row), tile.test)
}

// A pixel is clear exactly if its point is too low.
spec fn shows(pixels: [u8], at: Int, fate: Fate) -> Bool {
  color = color_of(fate)
  0 <= 4 * at <= pixels.size - 4
    and pixels[4 * at] == color.red
    and pixels[4 * at + 1] == color.green
    and pixels[4 * at + 2] == color.blue
    and pixels[4 * at + 3] == if fate is :too_low { 0 } else { 255 }
}

// Whether a point disagrees with any of its four neighbors, which may be in other tiles.
spec fn has_dispute(tile: Tile, column: Int, row: Int) -> Bool {
  here = fate_at(tile, column, row)
  disagree(here, fate_at(tile, column - 1, row))
    or disagree(here, fate_at(tile, column + 1, row))
    or disagree(here, fate_at(tile, column, row - 1))
    or disagree(here, fate_at(tile, column, row + 1))
}

// Fates of different kinds disagree, and so do flips of which one is over a fifth later.
pub fn disagree(a: Fate, b: Fate) -> Bool {
  claim if (a is :too_low) != (b is :too_low) or (a is :outlasts) != (b is :outlasts) { result }
  claim if a == b { not result }
  claim if a is :flips(one) and b is :flips(other) {
    result == (5 * (one - other).abs() > min(one, other))
  }

  if a is :flips(one) and b is :flips(other) { return 5 * max(one, other) > 6 * min(one, other) }
  a != b
}

// A grid has the tile's points and a rim of one more all round. Without the rim, nobody would
// notice a coast that runs between two tiles.
const grid_points = tile_points + 2

data Grid { fates: List<Fate> } where fates.size == grid_points * grid_points

fn Grid.of(tile: Tile) -> Grid {
  claim every row in -1..=tile_points {
    every column in -1..=tile_points { result.at(column, row) == fate_at(tile, column, row) }
  }

  Grid { fates: fates_of(releases_to_survey(tile), tile.test) }
}

pub fn releases_to_survey(tile: Tile) -> List<Release> {
  claim result.size == grid_points * grid_points
  claim every i, release in result {
    release == tile.release_at(i % grid_points - 1, i / grid_points - 1)
  }

  var releases = List<Release>()
  for row in -1..=tile_points {
    // The rows so far are in the order that `Grid.at` reads them.
    invariant releases.size == (row + 1) * grid_points
    invariant every i, release in releases {
      release == tile.release_at(i % grid_points - 1, i / grid_points - 1)
    }

    for column in -1..=tile_points { releases.push(tile.release_at(column, row)) }
  }

  releases
}

fn Grid.patch(self) -> Patch { Patch { pixels: @pixels(), disputes: @disputes() } }

fn Grid.at(self, column: Int, row: Int) -> Fate { @fates[(row + 1) * grid_points + column + 1] }

fn Grid.is_disputed(self, column: Int, row: Int) -> Bool {
  here = @at(column, row)
  disagree(here, @at(column - 1, row))
    or disagree(here, @at(column + 1, row))
    or disagree(here, @at(column, row - 1))
    or disagree(here, @at(column, row + 1))
}

fn Grid.disputes(self) -> Disputes {
  [
    @disputes_in(0, 0),
    @disputes_in(half_tile, 0),
    @disputes_in(0, half_tile),
    @disputes_in(half_tile, half_tile),
  ]
}

fn Grid.disputes_in(self, first_column: Int, first_row: Int) -> PointCount {
  require 0 <= first_column <= half_tile, 0 <= first_row <= half_tile
  claim (result == 0) == every i in 0..half_tile * half_tile {
    not @is_disputed(first_column + i % half_tile, first_row + i / half_tile)
  }

  var count: u16 = 0
  for i in 0..half_tile * half_tile {
    if @is_disputed(first_column + i % half_tile, first_row + i / half_tile) { count += 1 }
  }

  count
}

// Points that are too low are left clear, for the page to hatch.
fn Grid.pixels(self) -> List<u8> {
  claim result.size == 4 * tile_points * tile_points
  claim every i in 0..tile_points * tile_points {
    shows(result, i, @at(i % tile_points, tile_points - 1 - i / tile_points))
  }

  var pixels = List<u8>()
  for row in reverse 0..tile_points {
    invariant pixels.size == 4 * (tile_points - row) * tile_points
    invariant every i in 0..pixels.size / 4 {
      shows(pixels, i, @at(i % tile_points, tile_points - 1 - i / tile_points))
    }

    for column in 0..tile_points {
      fate = @at(column, row)
      color = color_of(fate)
      pixels.extend([color.red, color.green, color.blue, if fate is :too_low { 0 } else { 255 }])
    }
  }

  pixels
}
