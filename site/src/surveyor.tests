import test_tabs { css, wait }

import ./helpers { map, open_page }
import ./rules/patch { Patch }

with test_tabs

// One worker, who stops after some tiles. It paints each with a red that's its level, and finds
// disputes only in the top right quarter.
data TiringCrew { tiles_left: Int }

TiringCrew is Crew {
  fn size(self) -> Int { 1 }

  fn survey(edit self, tile: Tile) -> Crew.survey {
    if @tiles_left == 0 { return :canceled }
    @tiles_left -= 1
    pixels = List.filled_by(4096, i => if i % 4 == 0 { u8(tile.level) } else { u8(255) })
    :done(Patch { pixels, disputes: [0, 0, 0, 5] })
  }
}

test "the first tiles all go to the disputed corner" with Crew = TiringCrew { tiles_left: 5 } {
  tab = open_page()
  wait(1s)
  levels = [100.0, 250.0, 330.0, 370.0, 395.0].map(x => tab.color_at(map, x, 424.0 - x).r)
  expect levels == [0, 1, 2, 3, 4]
  expect tab.texts(css(".progress")) == ["Adding detail… 1%"]
}

test "what isn't known yet is blank, and not hatched" with Crew = TiringCrew { tiles_left: 0 } {
  tab = open_page()
  wait(1s)
  expect tab.color_at(map, 224.0, 200.0).a == 0
}
