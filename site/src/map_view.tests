import test_tabs { css, wait }

import ./helpers { finish_map, is_hatched, map, open_page, solid }
import ./rules/colors { color_of, outlasts_color }

with test_tabs

test "the finished map shows each kind of fate in its place" {
  set_time_limit(120s)
  tab = open_page()
  expect tab.count(css(".progress")) == 1
  finish_map(tab)
  wait(200ms)

  expect is_hatched(tab.color_at(map, 224.0, 200.0)) and is_hatched(tab.color_at(map, 224.0, 60.0))

  // The great island is at 100°, 75°, and the same place below the axis is open sea.
  expect tab.color_at(map, 324.0, 125.0) == solid(outlasts_color)
  expect tab.color_at(map, 124.0, 275.0) == solid(outlasts_color)
  expect tab.color_at(map, 324.0, 275.0).b > 100

  // A separate program has -100°, 170° flipping in step 49. This pixel is within a degree of it.
  corner = tab.color_at(map, 124.0, 30.0)
  expect [47, 48, 49, 50, 51, 52].any(step => corner == solid(color_of(:flips(step))))

  // The map ends at 180°.
  expect tab.color_at(map, 403.0, 200.0).a == 255 and tab.color_at(map, 405.0, 200.0).a == 0
  expect tab.color_at(map, 300.0, 21.0).a == 255 and tab.color_at(map, 300.0, 19.0).a == 0
}
