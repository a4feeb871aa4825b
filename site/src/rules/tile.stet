// The map is cut into square tiles, and each tile into four smaller ones with twice the detail.
import ./fate { Test }
import ./release { Angle, Release, half_turn, nearest_angle }

// A tile is this many points across.
pub const tile_points = 32

// At this level, points are about five billionths of a degree apart.
pub const deepest_level = 31

pub type Level = Int where 0 <= it <= deepest_level

// Level 0 is the whole map. Columns go along the upper angle and rows along the lower, from -180°.
// Each test has tiles of its own, so that one's work can't be taken for the other's.
pub data Tile { test: Test, level: Level, column: Int, row: Int }

// How wide a tile is on the map.
pub fn tile_width(level: Level) -> F64 { F64(2 * half_turn).ldexp(-level) }

// Where a column or a row of tiles starts.
pub fn tile_edge(level: Level, index: Int) -> F64 {
  F64(index) * tile_width(level) - F64(half_turn)
}

// The release in the middle of one of the tile's points. A point that's just outside it will do
// too.
pub fn Tile.release_at(self, column: Int, row: Int) -> Release {
  Release {
    upper: middle_of_point(@level, @column * tile_points + column),
    lower: middle_of_point(@level, @row * tile_points + row),
  }
}

fn middle_of_point(level: Level, index: Int) -> Angle {
  nearest_angle((F64(index) + 0.5) * tile_width(level) / F64(tile_points) - F64(half_turn))
}

// The tile that holds this one, at a level that's no deeper.
pub fn Tile.ancestor(self, level: Level) -> Tile {
  require level <= @level

  // It's this many of these tiles across, and this one is among them.
  spec across = 1 << (@level - level)
  claim result.test == @test and result.level == level
  claim result.column * across <= @column < (result.column + 1) * across
  claim result.row * across <= @row < (result.row + 1) * across

  Tile { ..self, level, column: @column >> (@level - level), row: @row >> (@level - level) }
}

// The same square of the map, under the other test.
pub fn Tile.twin(self) -> Tile { Tile { ..self, test: @test.other() } }

// Which quarter of its parent this is.
pub type Quarter = Int where 0 <= it < 4

pub fn Tile.quarter(self) -> Quarter { @row.floor_mod(2) * 2 + @column.floor_mod(2) }
