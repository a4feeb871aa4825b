// Keeps the device's other cores busy with the tiles that the view needs, and holds their pictures.
import browser

import ./crew { Crew }
import ./navigation
import ./rules/atlas { Atlas, tiles_needed }
import ./rules/tile { Tile, tile_points }

// A tile's picture takes 4 KB, and a view needs fewer than 4,000 of them.
const most_tiles = 10_000
const tiles_kept = 4000

pub var atlas = Atlas()
pub var pictures = Map<Tile, ImageBitmap>()
pub var tiles_finished = 0

live needed = navigation.viewport.map(viewport => tiles_needed(viewport)) else []
live next_tile = @atlas.next_of(@needed)

// From 0 to 100.
pub live percent_done = 100 * @needed.count(tile => @atlas.known.has(tile)) / max(@needed.size, 1)

task hire_workers {
  for _ in 0..Crew.size() { work() }
}

action work() {
  overlap if running

  easel = OffscreenCanvas(tile_points, tile_points)
  pen = easel.get_context("2d", will_read_frequently: true) else return
  loop {
    await until @next_tile is not none
    tile = @next_tile else continue
    @atlas.begin(tile)
    :done(found) = await Crew.survey(tile) else return
    pen.put_image_data(ImageData(found.pixels, tile_points, tile_points), 0, 0)
    @pictures[tile] = easel.transfer_to_image_bitmap()
    @atlas.finish(tile, found.disputes)
    @tiles_finished += 1
    if @pictures.size > most_tiles { forget_old() }
  }
}

fn forget_old() {
  @atlas.forget_old(@needed, tiles_kept)
  for tile in @pictures.keys() {
    if not @atlas.known.has(tile) and @pictures.swap_remove(tile) is some(picture) {
      picture.close()
    }
  }
}
