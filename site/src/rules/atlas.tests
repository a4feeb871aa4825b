import ./camera { Camera, Frame, narrowest_span, whole_map }
import ./release { Release }
import ./tile { tile_edge }

const frame = Frame { width: 1000.0, height: 800.0 }
const small = Viewport { camera: whole_map, frame: Frame { width: 160.0, height: 160.0 } }
const top = Tile { test: :short, level: 0, column: 0, row: 0 }

// The whole map is 720 pixels across, which takes 1,024 points, since 512 would be too wide.
expect finest_level(Viewport { camera: whole_map, frame }) == 5
expect tiles_needed(Viewport { camera: whole_map, frame }, :short).size == 4 + 16 + 64 + 256 + 1024

test "only the tiles that reach into the frame are in view" {
  // This shows 75° to 125° across, and 10° to 50° upward. A tile is 45° wide.
  viewport = Viewport { camera: Camera(100e9, 30e9, 40e9), frame }
  places = tiles_in_view(viewport, :short, 3).map(tile => (tile.column, tile.row))
  expect places == [(5, 4), (6, 4), (5, 5), (6, 5)]
}

test "a view needs a bounded number of tiles, on any screen and at any zoom" (depth: u8) {
  (width, height) = each((1.0, 1.0), (390.0, 400.0), (3840.0, 2160.0), (5000.0, 300.0))
  camera = Camera(1e9, 1e9, F64(narrowest_span) * 1.075.powi(depth))
  expect 1 <= tiles_needed(Viewport { camera, frame: Frame { width, height } }, :short).size < 4000
}

fn view_of(middle: Release, depth: u8, width: u8, height: u8) -> Viewport {
  Viewport {
    camera: Camera(F64(middle.upper), F64(middle.lower), F64(narrowest_span) * 1.075.powi(depth)),
    frame: Frame { width: 1.0 + 5.0 * F64(width), height: 1.0 + 3.0 * F64(height) },
  }
}

// This is what `leaves_no_hole` asks of a view.
test "a view needs the parent of each of its tiles, up to its coarsest" (
  middle: Release,
  depth: u8,
  width: u8,
  height: u8,
) {
  needed = tiles_needed(view_of(middle, depth, width, height), :short)
  (coarsest, all) = (needed[0].level, Set.of(needed))
  expect all.size == needed.size
  for tile in needed {
    if tile.level == coarsest { continue }
    expect tile.level > coarsest
    expect all.has(Tile {
      test: :short,
      level: tile.level - 1,
      column: tile.column / 2,
      row: tile.row / 2,
    })
  }
}

test "whatever is under a corner of the frame is in a finest tile that the view needs" (
  middle: Release,
  depth: u8,
  width: u8,
  height: u8,
) {
  viewport = view_of(middle, depth, width, height)
  (needed, level) = (tiles_needed(viewport, :short), finest_level(viewport))
  for x in [0.0, viewport.frame.width] {
    for y in [0.0, viewport.frame.height] {
      upper = viewport.upper_at(x).clamp(-180e9, 180e9)
      lower = viewport.lower_at(y).clamp(-180e9, 180e9)
      expect needed.any(tile => {
        tile.level == level and spans(level, tile.column, upper) and spans(level, tile.row, lower)
      })
    }
  }
}

// Allows a thousandth of the smallest angle for rounding.
fn spans(level: Level, index: Int, place: F64) -> Bool {
  tile_edge(level, index) - 0.001 <= place <= tile_edge(level, index + 1) + 0.001
}

// Surveys all that a view needs, and returns the order. Only `coast` has disputes in it.
fn order_of_work(viewport: Viewport, coast: Map<Tile, Disputes>) -> List<Tile> {
  var atlas = Atlas(), order = List<Tile>()
  needed = tiles_needed(viewport, :short)
  while atlas.next_of(needed) is some(tile) {
    atlas.finish(tile, coast.get(tile) else [0; 4])
    order.push(tile)
  }

  order
}

test "detail follows a disagreement to the finest level before it goes anywhere else" {
  var coast = Map<Tile, Disputes>()
  coast[top] = [0, 2, 0, 9]
  coast[Tile { test: :short, level: 1, column: 1, row: 1 }] = [0, 0, 3, 0]
  order = order_of_work(small, coast).map(tile => (tile.level, tile.column, tile.row))
  expect order[..5] == [(0, 0, 0), (1, 1, 1), (1, 1, 0), (2, 2, 3), (1, 0, 0)]
  expect order.size == 1 + 4 + 16
}

test "a deep view is finished without the levels far above it" {
  viewport = Viewport { ..small, camera: Camera(100e9, 30e9, 1e6) }
  order = order_of_work(viewport, Map())
  expect order.all(tile => tile.level >= 16)
  expect tiles_in_view(viewport, :short, finest_level(viewport)).all(tile => order.has(tile))
}

test "two workers never get the same tile, and a child waits for its parent" {
  var atlas = Atlas()
  atlas.begin(top)
  expect atlas.next_of(tiles_needed(small, :short)) is none
  atlas.finish(top, [1, 0, 0, 0])
  atlas.begin(Tile { test: :short, level: 1, column: 0, row: 0 })
  expect atlas.next_of(tiles_needed(small, :short))
    == Tile { test: :short, level: 1, column: 1, row: 0 }
}

test "a tile that isn't known is covered by its nearest known ancestor" {
  var atlas = Atlas()
  wanted = Tile { test: :short, level: 3, column: 5, row: 2 }
  expect atlas.best_cover(wanted) is none
  for tile in [top, Tile { test: :short, level: 1, column: 1, row: 0 }, wanted] {
    atlas.finish(tile, [0; 4])
    expect atlas.best_cover(wanted) == tile
  }
}

test "a small coarse disagreement is settled before a large fine one" {
  var coast = Map<Tile, Disputes>()
  coast[top] = [1, 0, 0, 2]
  coast[Tile { test: :short, level: 1, column: 1, row: 1 }] = [256; 4]
  expect order_of_work(small, coast)[..4].map(tile => tile.level) == [0, 1, 1, 2]
}

test "old tiles are forgotten, unless they're needed or coarse" {
  var atlas = Atlas()
  tiles = [top] + List.filled_by(6, column => Tile { test: :short, level: 5, column, row: 0 })
  for tile in tiles { atlas.finish(tile, [0; 4]) }
  atlas.forget_old([tiles[2]], 2)
  expect atlas.known.keys() == [top, tiles[2], tiles[5], tiles[6]]
}

test "one test's tiles neither count as the other's nor guide its detail" {
  var atlas = Atlas()
  long_top = Tile { ..top, test: :long }
  needed = tiles_needed(small, :long)
  atlas.finish(top, [9, 0, 0, 0])
  expect needed.all(tile => atlas.best_cover(tile) is none) and atlas.next_of(needed) == long_top
  atlas.finish(long_top, [0, 0, 0, 1])
  expect atlas.next_of(needed) == Tile { test: :long, level: 1, column: 1, row: 1 }
}

test "the other test's tile is the sharpest cover until the chosen test has as much detail" {
  var atlas = Atlas()
  wanted = Tile { test: each(Test.short, Test.long), level: 3, column: 5, row: 2 }
  borrowed = wanted.ancestor(2).twin()
  expect atlas.sharpest_cover(wanted) is none and borrowed.test != wanted.test
  for (finished, sharpest) in [
    (borrowed, borrowed),
    (wanted.ancestor(1), borrowed),
    (wanted.ancestor(2), wanted.ancestor(2)),
    (wanted.twin(), wanted.twin()),
    (wanted, wanted),
  ] {
    atlas.finish(finished, [0; 4])
    expect atlas.sharpest_cover(wanted) == sharpest
  }
}

test "an old tile of the other test is kept for as long as it stands in for one that's needed" {
  var atlas = Atlas()
  old_tiles = List.filled_by(3, column => Tile { test: :short, level: 5, column, row: 0 })
  needed = [old_tiles[0].twin(), old_tiles[1].twin()]
  for tile in old_tiles + [needed[0]] { atlas.finish(tile, [0; 4]) }
  atlas.forget_old(needed, 0)
  expect atlas.known.keys() == [old_tiles[1], needed[0]]
}
