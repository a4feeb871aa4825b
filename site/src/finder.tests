import test_tabs { css, wait }

import ./crew { Crew }
import ./helpers {
  NoCrew, angles, chosen_pixel, click_at, copied_swing, enter_angles, hover_at, magnification, map,
  open_island, open_page, press_often, text_of, watched_spot,
}

with test_tabs
with Crew = NoCrew {}

test "on an island, it finds a swing that repeats" {
  tab = open_page()
  click_at(tab, 150.0, -60.0)
  expect tab.is_disabled("Find a loop")
  click_at(tab, 100.0, 75.0)
  tab.click("Find a loop")
  wait(1s)
  expect text_of(tab, ".fate p") == "Repeats every 3.03 s, tracing one clean figure."
  expect angles(tab) == ("99.101771027", "77.207873391") and tab.is_disabled("Find a loop")
}

test "where there's no loop, it says so and stays put" {
  tab = open_page()

  // Near the second, there are only swings that seem to repeat.
  (upper, lower) = each(("0", "0"), ("83", "-64"))
  enter_angles(tab, upper, lower)
  tab.click("Find a loop")
  wait(1s)
  expect tab.is_visible("No loop closes near here. Try deeper inside an island.")
  expect angles(tab) == (upper, lower)
}

test "L does nothing over a swing that flips" {
  tab = open_page()
  hover_at(tab, 150.0, -60.0)
  tab.press("l")
  wait(1s)
  expect angles(tab) == ("150", "-60")
  expect not tab.is_visible("No loop closes near here. Try deeper inside an island.")
}

test "under the long test, a search goes to a lasting loop, from a lucky swing or a brief loop" {
  tab = open_page()
  click_at(tab, 58.0, 106.0)
  tab.click("Find a loop")
  wait(1s)
  expect angles(tab) == ("58.29006822", "105.473927857") and tab.is_disabled("Find a loop")
  tab.click("Long test")
  expect text_of(tab, ".fate p").ends_with(", but only until 60.3 s.")
  if each(false, true) { click_at(tab, 58.0, 106.0) }
  tab.click("Find a loop")
  wait(1s)
  expect text_of(tab, ".fate").starts_with("Outlasts the 300 s test Repeats every")
  expect text_of(tab, ".fate p").ends_with("clean figure.") and tab.is_disabled("Find a loop")
}

test "where there's no lasting loop outside the lowland, it says so and stays put" {
  (upper, lower, span) = each(("86", "-51", 400_000_000_000), ("58", "106", 1_000_000))
  tab = open_page("/?swing={upper}_{lower}_{span}")
  tab.click("Long test")
  tab.click("Find a loop")
  wait(1s)
  expect tab.is_visible("No lasting loop closes near here. Try deeper inside an island.")
  expect angles(tab) == (upper, lower)
}

test "a loop that's found inside the view leaves the map where it is" {
  tab = open_page()
  click_at(tab, 100.0, 75.0)
  tab.click("Find a loop")
  wait(3s)
  expect chosen_pixel(tab) == (323.0, 123.0) and magnification(tab) == "Zoom ×1"
}

test "a loop that's found outside the view is brought into it, at the same zoom" {
  // The search starts on the whole map, so it reaches far beyond the closer view. The first
  // loop is above that view, and its mirror image is below.
  (start, loop_angles) = each(
    ("100_75", ("99.101771027", "77.207873391")),
    ("-100_-75", ("-99.101742313", "-77.207856055")),
  )
  tab = open_page("/?swing={start}_400000000000")
  wait(1s)
  tab.click("Find a loop")
  for _ in 0..7 { tab.click("Zoom in") }
  wait(3s)
  expect angles(tab) == loop_angles and text_of(tab, ".fate p").starts_with("Repeats every 3.03 s")
  expect chosen_pixel(tab) == (224.0, 200.0) and magnification(tab) == "Zoom ×128"
  expect copied_swing(tab).ends_with("_3125000000")
}

test "a loop that's found on the way to a pin doesn't stop the map short of the pin's zoom" {
  tab = open_page("/?swing=99.1_77.4_1000000000")
  wait(3s)
  tab.click("Pin this swing")
  enter_angles(tab, "-100", "-75")
  wait(3s)
  tab.click("Replay pin 1")
  wait(500ms)
  tab.click("Find a loop")
  wait(4s)
  expect text_of(tab, ".fate p").starts_with("Repeats") and magnification(tab) == "Zoom ×400"
}

test "a loop that's found from under the cursor is pinned with that view's zoom" {
  tab = open_page()
  hover_at(tab, 100.0, 75.0)
  tab.press("l")
  wait(1s)
  tab.press("p")
  tab.click("Zoom in")
  wait(1s)
  tab.click("Replay pin 1")
  wait(3s)
  expect angles(tab) == ("99.101771027", "77.207873391") and magnification(tab) == "Zoom ×1"
}

test "a search reaches only as far as the narrowed spot does" {
  tab = open_island()
  press_often(tab, "Zoom in", 8)
  press_often(tab, "Find a loop", 1)
  expect tab.is_visible("No loop closes near here. Try deeper inside an island.")
  expect copied_swing(tab) == "100_75_1562500000"
}

test "a search that's under way still gives its answer, at the zoom that the spot has come to" {
  tab = open_island()
  tab.press("l")
  tab.press_in(map, "+")
  narrowed = watched_spot(tab)
  expect angles(tab) == ("100", "75") and narrowed.span < 400_000_000_000
  tab.press_in(map, "0")
  wait(1s)
  expect copied_swing(tab) == "99.101771027_77.207873391_{narrowed.span}"
}

test "a loop that's found late doesn't replace a newer choice" {
  tab = open_page()
  click_at(tab, 100.0, 75.0)
  tab.press("l")
  click_at(tab, -20.0, 30.0)
  wait(1s)
  expect angles(tab) == ("-20", "30")
}

test "a loop that's found late doesn't replace a closer pin of the same swing" {
  tab = open_page("/?swing=100_75_4000000000")
  wait(3s)
  tab.click("Pin this swing")
  press_often(tab, "Show all", 1)
  click_at(tab, 100.0, 75.0)
  tab.press("l")
  press_often(tab, "Replay pin 1", 1)
  expect copied_swing(tab) == "100_75_4000000000"
}

test "switching drops a search that's under way, even if it's switched straight back" {
  // The first has a loop nearby under either test, and the second has none.
  (upper, lower) = each((58, 106), (0, 0))
  (presses_before, presses_after) = each((0, 1), (1, 1), (0, 2))
  tab = open_page()
  for _ in 0..presses_before { tab.press("t") }
  click_at(tab, F64(upper), F64(lower))
  tab.click("Find a loop")
  for _ in 0..presses_after { tab.press("t") }
  wait(1s)
  expect angles(tab) == ("{upper}", "{lower}") and tab.count(css(".toast")) == 0
}

test "a new search can start as soon as the old one is dropped" {
  tab = open_page()
  click_at(tab, 58.0, 106.0)
  for key in ["l", "t", "l"] { tab.press(key) }
  wait(1s)
  expect angles(tab) == ("84.338103426", "71.949819168")
}
