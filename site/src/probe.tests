import test_tabs { BrowserTab, wait }

import ./crew { Crew }
import ./helpers {
  NoCrew, angles, click_at, copied_swing, leave_map, magnification, map, open_page, text_of,
}

with test_tabs
with Crew = NoCrew {}

fn press_often(tab: BrowserTab, button: Str, times: Int) {
  for _ in 0..times { tab.click(button) }
  wait(3s)
}

// The whole map's zoom, with 100°, 75° chosen and in the middle.
fn open_island() -> BrowserTab {
  tab = open_page("/?swing=100_75_400000000000")
  wait(1s)
  tab
}

fn expect_calm_and_pinned_at(tab: BrowserTab, zoom: Str) {
  expect angles(tab) == ("100", "75") and magnification(tab) == zoom
  tab.click("Pin this swing")
  wait(30s)
  expect text_of(tab, ".harmony") == "All fifteen together"
  press_often(tab, "Show all", 1)
  press_often(tab, "Replay pin 1", 1)
  expect magnification(tab) == zoom
}

test "the zoom buttons narrow the chosen spot" {
  tab = open_island()
  press_often(tab, "Zoom in", 8)
  expect copied_swing(tab) == "100_75_1562500000"
  expect_calm_and_pinned_at(tab, "Zoom ×256")
}

test "a pinch narrows a spot that was tapped" {
  tab = open_page()
  tab.finger_down(map, 324.0, 125.0)
  tab.finger_up()
  for _ in 0..3 {
    tab.finger_down(map, 304.0, 125.0, finger: 1)
    tab.finger_down(map, 344.0, 125.0, finger: 2)
    tab.finger_move(map, 224.0, 125.0, finger: 1)
    tab.finger_move(map, 424.0, 125.0, finger: 2)
    for finger in 1..=2 { tab.finger_up(finger: finger) }
  }

  expect_calm_and_pinned_at(tab, "Zoom ×125")
}

test "the wheel narrows a spot that was clicked, for when the cursor leaves the map" {
  // A test's wheel turns in the middle of the map, so the click is there too.
  tab = open_island()
  click_at(tab, 0.0, 0.0)
  for _ in 0..25 { tab.scroll_by(map, 0.0, -100.0) }
  leave_map(tab)
  expect_calm_and_pinned_at(tab, magnification(tab))
}

test "zooming out doesn't widen a spot, and a pin keeps its own zoom" {
  tab = open_page()
  press_often(tab, "Visit Wings", 1)
  tab.click("Pin this swing")
  pins = tab.stored(:unsent, "map-of-every-swing.pins") else panic("the pin is saved")
  press_often(tab, "Zoom in", 3)
  expect magnification(tab) == "Zoom ×200" and copied_swing(tab).ends_with("_2000000000")
  press_often(tab, "Zoom out", 6)
  expect copied_swing(tab) == "82.392354252_150.827316035_2000000000"
  press_often(tab, "Zoom in", 7)
  expect magnification(tab) == "Zoom ×400"
  press_often(tab, "Replay pin 1", 1)
  expect magnification(tab) == "Zoom ×25" and copied_swing(tab).ends_with("_16000000000")
  expect tab.stored(:unsent, "map-of-every-swing.pins") == pins
}
