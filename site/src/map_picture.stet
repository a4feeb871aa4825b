// Paints the map from the tiles that are known, under either test.
import browser

import ./canvases { blank_pen }
import ./rules/atlas { finest_level, tiles_in_view }
import ./rules/camera { Viewport }
import ./rules/colors { too_low_color }
import ./rules/fate { Test }
import ./rules/tile { Tile, tile_edge, tile_points }
import ./surveyor

pub fn paint_map(canvas: HTMLCanvasElement, viewport: Viewport, test: Test) {
  pen = blank_pen(canvas) else return
  density = F64(canvas.width) / viewport.frame.width

  // A picture is clear where it's too low to flip, and the hatching shows through there.
  pen.fill_style = hatching(pen, density) else return
  pen.fill_rect(0, 0, canvas.width, canvas.height)
  pen.image_smoothing_enabled = false
  for tile in tiles_in_view(viewport, test, finest_level(viewport)) {
    paint_tile(pen, tile, place_on_canvas(tile, viewport, density))
  }

  clear_round(pen, place_on_canvas(Tile { test, level: 0, column: 0, row: 0 }, viewport, density))
}

fn paint_tile(pen: CanvasRenderingContext2D, tile: Tile, to: Area) {
  if surveyor.atlas.sharpest_cover(tile) is some(cover)
      and surveyor.picture_under(tile.test, cover) is some(picture) {
    from = part_of_picture(cover, tile)
    pen.draw_image(
      picture, from.x, from.y, from.width, from.height, to.x, to.y, to.width, to.height,
    )
  } else {
    // Nothing is known here yet, so it mustn't look too low.
    pen.clear_rect(to.x, to.y, to.width, to.height)
  }
}

fn clear_round(pen: CanvasRenderingContext2D, map: Area) {
  (width, height) = (F64(pen.canvas.width), F64(pen.canvas.height))
  (right, bottom) = (map.x + map.width, map.y + map.height)
  if map.x > 0.0 { pen.clear_rect(0, 0, map.x, height) }
  if map.y > 0.0 { pen.clear_rect(0, 0, width, map.y) }
  if right < width { pen.clear_rect(right, 0, width - right, height) }
  if bottom < height { pen.clear_rect(0, bottom, width, height - bottom) }
}

fn hatching(pen: CanvasRenderingContext2D, density: F64) -> CanvasPattern? {
  size = (8.0 * density).round().to_int_clamped(4, 64)
  swatch = OffscreenCanvas(size, size)
  brush = try swatch.get_context("2d", will_read_frequently: true)
  brush.fill_style = too_low_color.css()
  brush.fill_rect(0, 0, size, size)
  brush.fill_style = "rgb(255 255 255 / 0.1)"
  for x in 0..size { brush.fill_rect(x, size - 1 - x, 1, 1) }
  pen.create_pattern(swatch, "repeat")
}

data Area { x: F64, y: F64, width: F64, height: F64 }

// The edges are rounded, so that no seam shows between two tiles.
fn place_on_canvas(tile: Tile, viewport: Viewport, density: F64) -> Area {
  left = (viewport.x_of(tile_edge(tile.level, tile.column)) * density).round()
  right = (viewport.x_of(tile_edge(tile.level, tile.column + 1)) * density).round()
  top = (viewport.y_of(tile_edge(tile.level, tile.row + 1)) * density).round()
  bottom = (viewport.y_of(tile_edge(tile.level, tile.row)) * density).round()
  Area { x: left, y: top, width: right - left, height: bottom - top }
}

// The pixels of a cover's picture that stand in for a tile. That's always at least one.
fn part_of_picture(cover: Tile, tile: Tile) -> Area {
  depth = tile.level - cover.level
  size = max(tile_points >> depth, 1)
  column = ((tile.column * tile_points) >> depth) - cover.column * tile_points
  row = ((tile.row * tile_points) >> depth) - cover.row * tile_points
  Area { x: F64(column), y: F64(tile_points - size - row), width: F64(size), height: F64(size) }
}
