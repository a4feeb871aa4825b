import test_tabs { BrowserTab, css, wait }

import ./crew { Crew }
import ./helpers {
  NoCrew, angles, click_at, click_pixel, magnification, open_large_page, open_page, pin_at, text_of,
}

with test_tabs
with Crew = NoCrew {}

test "a click on a marker replays its pin, and doesn't choose what's under it" {
  tab = open_page()
  pin_at(tab, 100.0, 75.0)
  click_at(tab, -50.0, 0.0)
  wait(1s)
  click_at(tab, 103.0, 92.0)
  expect angles(tab) == ("100", "75") and text_of(tab, ".clock") == "0.0 s"
}

test "where two markers overlap, a click replays the newer pin, which is on top" {
  tab = open_page()
  pin_at(tab, 100.0, 75.0)
  wait(1s)  // Or else the next would be a double click.
  pin_at(tab, 104.0, 75.0)
  click_at(tab, -50.0, 0.0)
  wait(1s)
  click_at(tab, 101.0, 92.0)
  expect angles(tab) == ("104", "75")
}

// The pin's marker has its head at 300, 183.
pub fn open_with_marker() -> BrowserTab {
  tab = open_large_page()
  click_pixel(tab, 300.0, 200.0)
  tab.press("p")
  tab
}

test "a click replays a pin from 10 pixels beside its marker's head, but not from 12" {
  (x, is_replayed) = each((310.0, true), (312.0, false))
  tab = open_with_marker()
  marker = tab.bounding_box(css(".pin"))
  wait(1s)
  click_pixel(tab, x, 183.0)
  expect text_of(tab, ".clock") == "0.0 s"
  wait(1s)
  expect angles(tab)
    == if is_replayed {
      ("-84.337349398", "79.518072289")
    } else {
      ("-77.108433735", "89.759036145")
    }

  // Only a replay moves the map.
  expect (tab.bounding_box(css(".pin")) != marker) == is_replayed
  expect magnification(tab) == "Zoom ×1"
}
