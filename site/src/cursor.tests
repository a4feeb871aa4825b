import test_tabs { wait }

import ./crew { Crew }
import ./helpers { NoCrew, angles, click_at, hover_at, leave_map, map, open_page }

with test_tabs
with Crew = NoCrew {}

test "a choice outlasts an unsteady hand and the zoom keys, but not a real move" {
  tab = open_page()
  click_at(tab, 100.0, 75.0)
  hover_at(tab, 102.0, 77.0)
  expect angles(tab) == ("100", "75")
  hover_at(tab, 110.0, 75.0)
  hover_at(tab, 102.0, 77.0)
  expect angles(tab) == ("102", "77")
  leave_map(tab)
  tab.press_in(map, "+")
  expect angles(tab) == ("100", "75")
}

test "a second click close by outlasts an unsteady hand too" {
  tab = open_page()
  click_at(tab, 100.0, 75.0)
  wait(1s)  // Or else the next would be a double click.
  click_at(tab, 105.0, 75.0)
  hover_at(tab, 106.0, 75.0)
  expect angles(tab) == ("105", "75")
}
