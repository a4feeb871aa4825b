// What's known of the map so far, and which tile to survey next.
import ./camera { Viewport }
import ./fate { Test }
import ./patch { Disputes }
import ./release { half_turn }
import ./tile { Level, Tile, deepest_level, tile_points, tile_width }

// Detail stops once a point is no wider than this many pixels. That's raised for a very large
// frame, to keep the number of points within reach.
const finest_point = 1.3
const largest_area = 1.0e6

// A view starts from tiles this many levels above its finest, so it never waits for those above.
const levels_of_detail = 4

pub fn finest_level(viewport: Viewport) -> Level {
  coarsening = max(1.0, (viewport.frame.width * viewport.frame.height / largest_area).sqrt())
  wanted_width = viewport.per_pixel() * finest_point * coarsening * F64(tile_points)
  (tile_width(0) / wanted_width).log2().ceil().to_int_clamped(0, deepest_level)
}

fn first_level(viewport: Viewport) -> Level { max(finest_level(viewport) - levels_of_detail, 0) }

pub fn tiles_in_view(viewport: Viewport, test: Test, level: Level) -> List<Tile> {
  claim every tile in result { tile.test == test and tile.level == level }

  (left, right) = (viewport.upper_at(0.0), viewport.upper_at(viewport.frame.width))
  (bottom, top) = (viewport.lower_at(viewport.frame.height), viewport.lower_at(0.0))
  var tiles = List<Tile>()
  for row in index_at(level, bottom)..=index_at(level, top) {
    for column in index_at(level, left)..=index_at(level, right) {
      tiles.push(Tile { test, level, column, row })
    }
  }

  tiles
}

fn index_at(level: Level, place: F64) -> Int {
  ((place + F64(half_turn)) / tile_width(level)).to_int_clamped(0, (1 << level) - 1)
}

// Every tile that a view needs, at all of its levels, with the coarsest first.
pub fn tiles_needed(viewport: Viewport, test: Test) -> List<Tile> {
  claim every tile in result { tile.test == test }

  var tiles = List<Tile>()
  for level in first_level(viewport)..=finest_level(viewport) {
    tiles.append(tiles_in_view(viewport, test, level))
  }

  tiles
}

pub type Atlas {
  pub readonly known: Map<Tile, Disputes> = Map(),
  pub readonly under_way: Set<Tile> = Set(),
}

pub fn Atlas.new() -> Atlas { Atlas {} }

// Why a tile is worth surveying.
pub type Reason =
  | first_look                 // It's as coarse as this view needs.
  | disagreement(points: Int)  // That many of its parent's points here disagree with a neighbor.
  | agreement

// There's none if the tile is done or under way, or has to wait for its parent.
pub fn Atlas.reason_for(self, tile: Tile, coarsest: Level) -> Reason? {
  claim if @known.has(tile) or @under_way.has(tile) { result is none }
  claim if result is some(:agreement) { @disputes_at(tile) == 0 }
  claim if result is some(:disagreement(points)) { points > 0 and @disputes_at(tile) == points }

  // Nothing else is held back, and it's the tile's own quarter of its parent that counts.
  claim if not @known.has(tile) and not @under_way.has(tile) {
    if tile.level <= coarsest {
      result is some(:first_look)
    } else if @known.get(parent_of(tile)) is some(disputes) {
      points = disputes[tile.column.floor_mod(2) + 2 * tile.row.floor_mod(2)]
      if points == 0 {
        result is some(:agreement)
      } else {
        result == some(Reason.disagreement(points))
      }
    } else {
      result is none
    }
  }

  if @known.has(tile) or @under_way.has(tile) { return none }
  if tile.level <= coarsest { return :first_look }
  points = try @disputes_at(tile)
  if points > 0 { :disagreement(points) } else { :agreement }
}

spec fn parent_of(tile: Tile) -> Tile {
  Tile {
    test: tile.test,
    level: max(tile.level - 1, 0),
    column: tile.column.floor_div(2),
    row: tile.row.floor_div(2),
  }
}

// What the tile's parent found in the quarter that it covers.
fn Atlas.disputes_at(self, tile: Tile) -> Int? {
  if tile.level == 0 { return none }
  (try @known.get(tile.ancestor(tile.level - 1)))[tile.quarter()]
}

// Coarse disagreements are settled before fine ones, and among equals the most disputed goes first.
table urgency(reason: Reason, level: Level) -> Int {
  :first_look           | _ => 1_000_000
  :disagreement(points) | _ => 1000 * (deepest_level - level) + points
  :agreement            | _ => 0
}

// Chooses the next of the tiles that a view needs.
pub fn Atlas.next_of(self, needed: [Tile]) -> Tile? {
  spec coarsest = coarsest_of(needed)

  // There's work for as long as any tile can be surveyed, and it's never work that was done.
  claim (result is none) == every tile in needed { @reason_for(tile, coarsest) is none }
  claim if result is some(tile) {
    needed.has(tile) and not @known.has(tile) and not @under_way.has(tile)
  }

  // No tile that's ready is due before the one that's chosen. So detail goes where neighbors agree
  // only if no place where they disagree is ready for it.
  claim if result is some(tile) {
    @reason_for(tile, coarsest) is some(why) and every other in needed {
      if @reason_for(other, coarsest) is some(its) { not is_due_before(other, its, tile, why) }
    }
  }

  var best: Tile? = none, highest = -1
  for at, tile in needed {
    invariant if best is some(chosen) {
      needed.has(chosen)
        and @reason_for(chosen, coarsest) is some(why)
        and highest == urgency(why, chosen.level)
    } else {
      highest == -1
    }

    invariant every other in needed[..at] {
      if @reason_for(other, coarsest) is some(why) { urgency(why, other.level) <= highest }
    }

    reason = @reason_for(tile, coarsest_of(needed)) else continue
    if urgency(reason, tile.level) > highest {
      (best, highest) = (tile, urgency(reason, tile.level))
    }
  }

  best
}

// First looks come first. Disagreements follow, from coarse to fine and then by their size.
// Agreements come last.
spec fn is_due_before(tile: Tile, reason: Reason, other: Tile, other_reason: Reason) -> Bool {
  match (reason, other_reason) {
    (_, :first_look) | (:agreement, _) => false
    (:first_look, _) | (_, :agreement) => true
    (:disagreement(points), :disagreement(others)) =>
      tile.level < other.level or (tile.level == other.level and points > others)
  }
}

// Work never stops with a hole in the view, so long as the view needs the parents of its tiles too.
pub proof fn leaves_no_hole(atlas: Atlas, needed: [Tile], tile: Tile) {
  require needed.has(tile), atlas.under_way.is_empty(), atlas.next_of(needed) is none
  require every child in needed {
    child.level <= coarsest_of(needed) or needed.has(parent_of(child))
  }

  claim atlas.known.has(tile)
  decreases tile.level

  if tile.level > coarsest_of(needed) { leaves_no_hole(atlas, needed, parent_of(tile)) }
}

fn coarsest_of(needed: [Tile]) -> Level { needed.first()?.level else 0 }

pub fn Atlas.begin(edit self, tile: Tile) {
  claim every other: Tile {
    @under_way.has(other) == (other == tile or old @under_way.has(other))
  }

  claim identical(@known, old @known)

  @under_way.add(tile)
}

pub fn Atlas.finish(edit self, tile: Tile, disputes: Disputes) {
  claim every other: Tile {
    @under_way.has(other) == (other != tile and old @under_way.has(other))
  }

  claim @known.get(tile) == disputes
  claim every other: Tile {
    other == tile or @known.get(other) == (old @known).get(other)
  }

  @under_way.swap_remove(tile)
  @known[tile] = disputes
}

// Forgets all but the newest `kept` tiles, apart from those that are needed now or that stand in
// for one that is, and the coarsest few, which stand in for everything.
pub fn Atlas.forget_old(edit self, needed: [Tile], kept: Size) {
  claim every tile in needed { @known.has(tile) == old @known.has(tile) }
  claim every tile in needed { @sharpest_cover(tile) == old @sharpest_cover(tile) }
  claim every tile, disputes in @known { (old @known).get(tile) == disputes }
  claim identical(@under_way, old @under_way)

  // A tile that's known is its own cover, so this spares at most one for each that's needed.
  covers = needed.filter_map(tile => @sharpest_cover(tile))
  tiles = @known.keys()
  spared = Set.of(tiles[max(tiles.size - kept, 0)..] + covers)
  @known.retain((tile, _) => tile.level <= 2 or spared.has(tile))
}

// The most detailed tile of the same test that's known and that covers this one.
pub fn Atlas.best_cover(self, tile: Tile) -> Tile? {
  claim if result is some(cover) {
    @known.has(cover) and cover.level <= tile.level and cover == tile.ancestor(cover.level)
  }

  claim if result is some(cover) { cover.test == tile.test }

  claim every level in 0..=tile.level {
    if @known.has(tile.ancestor(level)) { result is some(cover) and cover.level >= level }
  }

  for level in reverse 0..=tile.level {
    if @known.has(tile.ancestor(level)) { return tile.ancestor(level) }
  }

  none
}

// The same from either test. The other's is taken only if it has more detail.
pub fn Atlas.sharpest_cover(self, tile: Tile) -> Tile? {
  spec own = @best_cover(tile)
  spec other = @best_cover(tile.twin())
  claim result == if detail_of(other) > detail_of(own) { other } else { own }

  for level in reverse 0..=tile.level {
    // Neither test has a tile that's finer than this level.
    invariant detail_of(own) <= level and detail_of(other) <= level

    cover = tile.ancestor(level)
    prove cover.twin() == tile.twin().ancestor(level)
    if @known.has(cover) { return cover }
    if @known.has(cover.twin()) { return cover.twin() }
  }

  none
}

spec fn detail_of(cover: Tile?) -> Int { cover?.level else -1 }

// A switch neither blanks a place nor blurs it.
pub proof fn switch_keeps_detail(atlas: Atlas, tile: Tile) {
  claim detail_of(atlas.sharpest_cover(tile.twin())) == detail_of(atlas.sharpest_cover(tile))
}

// Nor does any work that comes in afterward, however rough it is.
pub proof fn work_keeps_detail(before: Atlas, after: Atlas, tile: Tile) {
  require every known, _ in before.known { after.known.has(known) }
  claim detail_of(after.sharpest_cover(tile)) >= detail_of(before.sharpest_cover(tile))
}

// A tile that's known owes nothing to the other test.
pub proof fn finished_tile_shows_itself(atlas: Atlas, tile: Tile) {
  require atlas.known.has(tile)
  claim atlas.sharpest_cover(tile) == tile
}
