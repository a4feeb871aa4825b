import test_tabs { css, wait }

import ./crew { Crew }
import ./helpers {
  NoCrew, angles, click_at, hover_at, leave_map, magnification, map, open_page, stage_color,
  text_of, white,
}

with test_tabs
with Crew = NoCrew {}

test "P pins what's under the cursor once, and its swing goes on" {
  tab = open_page()
  hover_at(tab, 100.0, 75.0)
  wait(1s)
  tab.press("p")
  tab.press("p")
  leave_map(tab)
  expect angles(tab) == ("100", "75") and text_of(tab, ".pin") == "1"
  expect text_of(tab, ".clock") == "1.0 s"
}

test "the other shortcuts do what the guide says, but not in a field" {
  tab = open_page()
  hover_at(tab, 100.0, 75.0)
  tab.press("l")
  wait(1s)
  expect text_of(tab, ".fate p").starts_with("Repeats every 3.03 s")
  tab.press("r")
  tab.press("k")
  wait(1s)
  expect text_of(tab, ".clock") == "0.0 s"
  tab.press("c")
  expect tab.copied() is not none
  tab.press_in("Upper arm", "p")
  expect tab.count(css(".pin")) == 0
}

test "R and C act on the swing under the cursor, and not on the one that was clicked" {
  tab = open_page()
  click_at(tab, 5.0, 7.0)
  hover_at(tab, 150.0, -60.0)
  wait(3s)
  tab.press("r")
  wait(1s)
  tab.press("k")
  wait(200ms)
  expect text_of(tab, ".clock") == "1.0 s" and stage_color(tab, 0.763, 1.205) == white
  tab.press("c")
  expect tab.copied() is some(link) and link.ends_with("?swing=150_-60_400000000000")
}

test "after a click, the wheel brings the fifteen closer, and P pins them at that zoom" {
  // A test's wheel turns in the middle of the map, so the click is there too.
  tab = open_page("/?swing=100_75_400000000000")
  wait(1s)
  click_at(tab, 0.0, 0.0)
  for _ in 0..10 { tab.scroll_by(map, 0.0, -100.0) }
  zoom = magnification(tab)
  expect zoom != "Zoom ×1"
  tab.press("p")
  tab.click("Replay pin 1")
  wait(3s)
  expect magnification(tab) == zoom
}

test "the guide opens and closes" {
  tab = open_page()
  tab.click("How it works")
  expect tab.has_text(css("dialog"), "Pin the swing under the cursor")
  expect tab.has_text(
    css("dialog"),
    "the whole 30-second test, and nothing is promised after that.",
  )
  expect tab.has_text(css("dialog"), "Nothing is promised after 300 seconds.")
  expect tab.has_text(css("dialog"), "The islands are gray until this test reaches them.")
  expect tab.has_text(css("dialog .shortcuts"), "Turn the long test on or off")
  tab.click("Close")
  expect tab.count(css("dialog")) == 0
}
