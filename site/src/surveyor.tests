import test_tabs { BrowserTab, css, open_blank_tab, wait }

import ./helpers { finish_map, is_late_shade, map, open_page, solid }
import ./rules/colors { outlasts_color, undecided_color }
import ./rules/patch { Patch }

with test_tabs

// One worker, who stops after some tiles. It paints each with a red that's its level, and finds
// disputes only in the top right quarter.
data TiringCrew { tiles_left: Int }

TiringCrew is Crew {
  fn size(self) -> Int { 1 }

  fn survey(edit self, tile: Tile) -> Crew.survey {
    if @tiles_left == 0 { return :canceled }
    @tiles_left -= 1
    pixels = List.filled_by(4096, i => if i % 4 == 0 { u8(tile.level) } else { u8(255) })
    :done(Patch { pixels, disputes: [0, 0, 0, 5] })
  }
}

test "the first tiles all go to the disputed corner, on a plain screen or a dense one"
    with Crew = TiringCrew { tiles_left: 5 } {
  pixel_ratio = each(1, 2)
  tab = open_page(pixel_ratio: F64(pixel_ratio))
  wait(1s)
  expect tab.attribute(map, "width") == "{448 * pixel_ratio}"
  levels = [100.0, 250.0, 330.0, 370.0, 395.0].map(x => tab.color_at(map, x, 424.0 - x).r)
  expect levels == [0, 1, 2, 3, 4]
  expect tab.texts(css(".progress")) == ["Adding detail… 1%"]
}

test "a map that's standing still is painted again when its window goes to a denser screen"
    with Crew = TiringCrew { tiles_left: 1 } {
  tab = open_page()
  wait(1s)
  tab.resize(800, 456, pixel_ratio: 2.0)
  wait(1s)
  expect tab.attribute(map, "width") == "896" and tab.color_at(map, 100.0, 324.0).a == 255
}

test "what isn't known yet is blank, and not hatched" with Crew = TiringCrew { tiles_left: 0 } {
  tab = open_page()
  wait(1s)
  expect tab.color_at(map, 224.0, 200.0).a == 0
}

// Four workers, who share a count of how often each tile has been surveyed. They paint a tile with
// a red that's its level, and a green that's its count.
shared type CountingCrew { surveys: Map<Tile, Int> = Map() }

CountingCrew is Crew {
  fn size(self) -> Int { 4 }

  fn survey(edit self, tile: Tile) -> Crew.survey {
    @surveys.get_or_insert(tile, 0) += 1
    color = [u8(tile.level), u8(@surveys[tile]), 0, 255]
    :done(Patch { pixels: List.filled_by(4096, i => color[i % 4]), disputes: [0; 4] })
  }
}

// The map's box is about 132 by 74 pixels, and nothing glides, so a view needs only some 35 tiles.
fn open_small_map(address: Str = "/") -> BrowserTab {
  tab = open_blank_tab()
  tab.resize(132, 180)
  tab.set_frame_rate(10)
  tab.set_reduced_motion(true)
  tab.visit(address)
  tab
}

// Lets the view be finished, and gives each level and count that shows along its middle.
fn finished_tiles(tab: BrowserTab, from: Int = 4, to: Int = 132) -> List<(Int, Int)> {
  wait(200ms)
  finish_map(tab)
  wait(200ms)
  var shown = List<(Int, Int)>()
  for x in from..to by 20 {
    color = tab.color_at(map, F64(x), 36.0)
    if not shown.has((color.r, color.g)) { shown.push((color.r, color.g)) }
  }

  shown
}

fn tiles_at(tab: BrowserTab, island: Str) -> List<(Int, Int)> {
  tab.click("Visit {island}")
  finished_tiles(tab)
}

data SmallAlbum { most: Size, kept: Size }

SmallAlbum is Album {
  fn limits(self) -> Limits { Limits { most: @most, kept: @kept } }
}

test "four workers survey each tile of a view once, even if it needs more than the limit"
    with Crew = CountingCrew {}, Album = SmallAlbum { most: 20, kept: 5 } {
  set_time_limit(120s)
  tab = open_small_map()
  expect tiles_at(tab, "Lotus") == [(8, 1)]
  tiles = Crew.survey.calls.map(call => call.args.tile)
  expect tiles.size > 40 and Set.of(tiles).size == tiles.size
}

// The album has room for two of these views, and then keeps one and a half.
test "the oldest pictures are dropped when there are too many, and made again when they're wanted"
    with Crew = CountingCrew {}, Album = SmallAlbum { most: 90, kept: 50 } {
  set_time_limit(180s)
  tab = open_small_map()
  expect finished_tiles(tab, from: 46, to: 86) == [(1, 1)]
  for island in ["Lotus", "Mask", "Lotus"] { expect tiles_at(tab, island) == [(8, 1)] }

  // The third view passes the limit. It keeps its pictures, and so do the last one and the
  // coarsest.
  expect tiles_at(tab, "Scissors") == [(9, 1)]
  expect tiles_at(tab, "Mask") == [(8, 1)]
  tab.press_in(map, "0")
  expect finished_tiles(tab, from: 46, to: 86) == [(1, 1)]

  expect tiles_at(tab, "Lotus") == [(8, 2)]
}

test "the real limits leave room after the largest view and the coarsest tiles" {
  limits = FullAlbum {}.limits()
  expect limits.kept + 4000 + 2 * 21 < limits.most <= 10_000
}

// These are the real workers, whose every tile takes 10 ms of a test's time. All of this view flips
// at about 35 s.
test "one test's answer never shows under the other, even from tiles under way at the switch" {
  set_time_limit(180s)
  tab = open_small_map("/?swing=58_106_1000000")
  tab.set_frame_rate(200)
  var is_long = false, seen = Set<Bool>(), was_drawn = false
  for looks in [3, 1, 1, 5, 2, 4, 3] {
    expect tab.count(css(".progress")) == 1
    for _ in 0..looks {
      color = tab.color_at(map, 70.0, 30.0)
      expect color.a > 0 or not was_drawn
      was_drawn = color.a > 0
      if was_drawn and not (is_long and color == solid(undecided_color)) {
        expect if is_long { is_late_shade(color) } else { color == solid(outlasts_color) }
        seen.add(is_long)
      }

      wait(5ms)
    }

    tab.press("t")
    is_long = not is_long
  }

  expect seen.size == 2
}

test "the limit on pictures is for both tests together"
    with Crew = CountingCrew {}, Album = SmallAlbum { most: 90, kept: 20 } {
  set_time_limit(180s)
  tab = open_small_map()

  // Neither test has so many pictures by itself, and there's room for both of the first view's.
  for _ in 0..3 {
    expect tiles_at(tab, "Lotus") == [(8, 1)]
    tab.press("t")
  }

  expect tiles_at(tab, "Mask") == [(8, 1)]
  tab.press("t")
  expect tiles_at(tab, "Lotus") == [(8, 2)]
}

// One worker, who never gets past a level of the long test. It paints a tile with a red that's its
// level, and a green that's 1 for the short test and 2 for the long one.
data RoughCrew { last_level: Int }

RoughCrew is Crew {
  fn size(self) -> Int { 1 }

  fn survey(self, tile: Tile) -> Crew.survey {
    if tile.test == :long and tile.level > @last_level { return :canceled }
    color = [u8(tile.level), if tile.test == :long { 2 } else { 1 }, 0, 255]
    :done(Patch { pixels: List.filled_by(4096, i => color[i % 4]), disputes: [1; 4] })
  }
}

fn shown_at(tab: BrowserTab, x: F64) -> (Int, Int)? {
  wait(1s)
  color = tab.color_at(map, x, 36.0)
  if color.a == 0 { none } else { (color.r, color.g) }
}

test "the picture from before a switch outlives the rough look, even when the album is full"
    with Crew = RoughCrew { last_level: 7 }, Album = SmallAlbum { most: 20, kept: 5 } {
  set_time_limit(120s)
  tab = open_small_map()
  expect tiles_at(tab, "Lotus") == [(8, 1)]
  tab.press("t")
  for x in [4.0, 70.0, 128.0] { expect shown_at(tab, x) == some((8, 1)) }
  expect Crew.survey.calls.any(call => call.args.tile.test == :long and call.args.tile.level == 7)
  expect tab.count(css(".progress")) == 1

  // One step out, the long test has as much detail, and so takes over.
  tab.press_in(map, "-")
  expect shown_at(tab, 70.0) == some((7, 2))
}

test "the picture from before a switch moves with the map, and it's blank where neither test has been"
    with Crew = RoughCrew { last_level: -1 }, Album = SmallAlbum { most: 20, kept: 5 } {
  set_time_limit(120s)
  tab = open_small_map("/?swing=58_106_1000000")
  expect finished_tiles(tab) == [(20, 1)]
  tab.press("t")
  tab.press_in(map, "+")
  expect shown_at(tab, 70.0) == some((20, 1))
  tab.press_in(map, "-")
  tab.press_in(map, "-")
  expect shown_at(tab, 70.0) == some((19, 1))
  tab.click("Visit Wings")
  expect shown_at(tab, 70.0) is none
}
