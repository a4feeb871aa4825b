import test_tabs { wait }

import ./crew { Crew }
import ./helpers { NoCrew, angles, copied_swing, leave_map, map, open_page, press_often, text_of }

with test_tabs
with Crew = NoCrew {}

test "switching keeps the view, the chosen spot and the fifteen under the cursor" {
  tab = open_page()
  press_often(tab, "Visit Lotus", 1)
  lotus = copied_swing(tab)
  tab.point_at(map, 100.0, 100.0)
  wait(2s)
  tab.press("k")
  before = (angles(tab), text_of(tab, ".map, .clock, .harmony"))
  for _ in 0..2 {
    tab.press("t")
    wait(1s)
    expect (angles(tab), text_of(tab, ".map, .clock, .harmony")) == before
  }

  leave_map(tab)
  expect copied_swing(tab) == lotus
}
