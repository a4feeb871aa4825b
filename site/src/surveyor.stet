// Keeps the device's other cores busy with the tiles that the view needs, and holds their pictures.
import browser

import ./crew { Crew }
import ./navigation
import ./rules/atlas { Atlas, tiles_needed }
import ./rules/fate { Test }
import ./rules/sheet { Sheet }
import ./rules/tile { Tile, tile_points }
import ./test_switch

// Once the two tests have more pictures than `most`, all but the newest `kept` may be dropped.
pub data Limits { most: Size, kept: Size } where kept < most

// The limits are behind a port, so that a test can reach them with a few tiles.
pub port Album {
  limits() -> Limits
}

pub data FullAlbum {}

pub FullAlbum is Album {
  // A tile's picture takes 4 KB, or 8 if it has islands, and a view needs fewer than 4,000 of them.
  fn limits(self) -> Limits { Limits { most: 10_000, kept: 4000 } }
}

// What a picture was last drawn for: its own test, or the other one and that test's best tile
// there.
type Coloring = own | borrowed(rough: Tile?)

// Only a tile with islands ever has to be drawn again, so no other keeps its sheet.
data Picture { bitmap: ImageBitmap, sheet: Sheet?, coloring: Coloring = :own }

pub var atlas = Atlas()
var pictures = Map<Tile, Picture>()
pub var tiles_finished = 0

// A picture is kept for as long as its tile is known, and no longer.
tested claim @pictures.size == @atlas.known.size

live needed = navigation.viewport.map(viewport => tiles_needed(viewport, test_switch.test)) else []
live next_tile = @atlas.next_of(@needed)

// From 0 to 100.
pub live percent_done = 100 * @needed.count(tile => @atlas.known.has(tile)) / max(@needed.size, 1)

task hire_workers {
  for _ in 0..Crew.size() { work(Album.limits()) }
}

action work(limits: Limits) {
  overlap if running

  loop {
    await until @next_tile is not none
    tile = @next_tile else continue
    @atlas.begin(tile)
    :done(found) = await Crew.survey(tile) else return
    sheet = Sheet { tile, pixels: found.pixels }
    @pictures[tile] = Picture {
      bitmap: bitmap_of(sheet.pixels) else return,
      sheet: if sheet.has_islands() { sheet } else { none },
    }

    @atlas.finish(tile, found.disputes)
    @tiles_finished += 1
    if @pictures.size > limits.most { forget_old(limits.kept) }
  }
}

fn forget_old(kept: Size) {
  @atlas.forget_old(@needed, kept)
  for tile in @pictures.keys() {
    if not @atlas.known.has(tile) and @pictures.swap_remove(tile) is some(picture) {
      picture.bitmap.close()
    }
  }
}

// A known tile's picture, as it looks under a test. It's drawn again only if that look has changed.
pub fn picture_under(test: Test, tile: Tile) -> ImageBitmap? {
  picture = try @pictures.get(tile)
  sheet = picture.sheet else return picture.bitmap
  coloring: Coloring = if tile.test == test {
    :own
  } else {
    :borrowed(@atlas.best_cover(tile.twin()))
  }

  if coloring == picture.coloring { return picture.bitmap }
  bitmap = try match coloring {
    :own => bitmap_of(sheet.pixels)
    :borrowed(rough) => bitmap_of(sheet.borrowed(sheet_of(rough)))
  }

  picture.bitmap.close()
  @pictures[tile] = Picture { ..picture, bitmap, coloring }
  bitmap
}

fn sheet_of(tile: Tile?) -> Sheet? { (try @pictures.get(try tile)).sheet }

var easel = OffscreenCanvas(tile_points, tile_points)

fn bitmap_of(pixels: [u8]) -> ImageBitmap? {
  pen = try @easel.get_context("2d", will_read_frequently: true)
  pen.put_image_data(ImageData(pixels, tile_points, tile_points), 0, 0)
  @easel.transfer_to_image_bitmap()
}
