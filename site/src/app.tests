import test_tabs { css, open_blank_tab }

import ./helpers { NoCrew, angles, open_page }

with test_tabs

test "on a phone, the map and the pendulums fit the first screen" with Crew = NoCrew {} {
  tab = open_blank_tab()
  tab.add_touch_screen()
  tab.resize(390, 800)
  tab.visit("/")
  expect not tab.overflows_horizontally(css("html"))
  stage = tab.bounding_box(css(".stage"))
  expect tab.bounding_box(css("#map")).height > 350.0 and stage.y + stage.height <= 800.0

  tab.tap("Visit Moth")
  expect angles(tab).0 == "54.351669937" and tab.bounding_box(css("#stage")).y > -1.0
}

test "nothing panics, whatever is pressed" with Crew = NoCrew {} {
  set_time_limit(120s)
  tab = open_page()
  tab.run_random_steps(80)
}
