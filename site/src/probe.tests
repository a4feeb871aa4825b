import test_tabs { BrowserTab, css, wait }

import ./crew { Crew }
import ./helpers {
  NoCrew, angles, click_at, copied_swing, leave_map, magnification, map, open_island, open_page,
  press_often, saved_text, text_of, watched_spot,
}
import ./rules/camera { Span }

with test_tabs
with Crew = NoCrew {}

fn expect_calm_and_pinned_at(tab: BrowserTab, zoom: Str) {
  expect angles(tab) == ("100", "75") and magnification(tab) == zoom
  tab.click("Pin this swing")
  tab.click("4× speed")
  wait(8s)
  expect text_of(tab, ".harmony") == "All fifteen together"
  press_often(tab, "Show all", 1)
  press_often(tab, "Replay pin 1", 1)
  expect magnification(tab) == zoom
}

test "the zoom buttons narrow the chosen spot" {
  set_time_limit(120s)
  tab = open_island()
  press_often(tab, "Zoom in", 8)
  expect copied_swing(tab) == "100_75_1562500000"
  expect_calm_and_pinned_at(tab, "Zoom ×256")
}

test "a pinch narrows a spot that was tapped" {
  set_time_limit(120s)
  tab = open_page()
  tab.finger_down(map, 324.0, 125.0)
  tab.finger_up()
  for _ in 0..3 {
    tab.finger_down(map, 304.0, 125.0, finger: 1)
    tab.finger_down(map, 344.0, 125.0, finger: 2)
    tab.finger_move(map, 224.0, 125.0, finger: 1)
    tab.finger_move(map, 424.0, 125.0, finger: 2)
    for finger in 1..=2 { tab.finger_up(finger: finger) }
  }

  expect_calm_and_pinned_at(tab, "Zoom ×125")
}

test "the wheel narrows a spot that was clicked, for when the cursor leaves the map" {
  set_time_limit(120s)

  // A test's wheel turns in the middle of the map, so the click is there too.
  tab = open_island()
  click_at(tab, 0.0, 0.0)
  for _ in 0..25 { tab.scroll_by(map, 0.0, -100.0) }
  leave_map(tab)
  expect_calm_and_pinned_at(tab, magnification(tab))
}

test "zooming out doesn't widen a spot, and a pin keeps its own zoom" {
  tab = open_page()
  press_often(tab, "Visit Wings", 1)
  tab.click("Pin this swing")
  pins = saved_text(tab) else panic("the pin is saved")
  press_often(tab, "Zoom in", 3)
  expect magnification(tab) == "Zoom ×200" and copied_swing(tab).ends_with("_2000000000")
  press_often(tab, "Zoom out", 6)
  expect copied_swing(tab) == "82.392354252_150.827316035_2000000000"
  press_often(tab, "Zoom in", 7)
  expect magnification(tab) == "Zoom ×400"
  press_often(tab, "Replay pin 1", 1)
  expect magnification(tab) == "Zoom ×25" and copied_swing(tab).ends_with("_16000000000")
  expect saved_text(tab) == pins
}

type Move = zoom_in | zoom_out | plus_key | wheel | pinch | drag | widen_window

fn make(tab: BrowserTab, move: Move) {
  wait(6s)  // The notice of a copied link would be in the way.
  match move {
    :zoom_in => for _ in 0..2 { tab.click("Zoom in") }
    :zoom_out => if tab.is_enabled("Zoom out") { tab.click("Zoom out") }
    :plus_key => tab.press_in(map, "+")
    :wheel => {
      tab.hover(map)
      tab.scroll_by(map, 0.0, -100.0)
    }
    :pinch => {
      // The fingers spread too far and come back, which isn't a rest.
      tab.finger_down(map, 264.0, 200.0, finger: 1)
      tab.finger_down(map, 304.0, 200.0, finger: 2)
      for x in [384.0, 344.0] { tab.finger_move(map, x, 200.0, finger: 2) }
      for finger in 1..=2 { tab.finger_up(finger: finger) }
    }
    :drag => {
      tab.finger_down(map, 300.0, 200.0)
      tab.finger_move(map, 100.0, 200.0)
      tab.finger_up()
    }
    :widen_window => tab.resize(1400, 456)
  }

  leave_map(tab)
  wait(1s)
}

// A spot that's under the cursor always has the map's own span.
fn span_of_map(tab: BrowserTab) -> Span {
  tab.hover(map)
  span = watched_spot(tab).span
  leave_map(tab)
  span
}

test "however the map moves, the chosen spot has the closest zoom at which it has rested in view" {
  set_time_limit(180s)
  first = each(Move.all)
  tab = open_page()
  tab.click("Pause")
  for second in Move.all {
    // At four times the zoom, this spot is out of sight until a drag or a wider window shows it.
    tab.resize(800, 456)
    tab.press_in(map, "0")
    click_at(tab, 100.0, 20.0)
    var expected = watched_spot(tab)
    for move in [first, second] {
      make(tab, move)
      if tab.count(css(".ring.chosen")) == 1 {
        expected.span = min(expected.span, span_of_map(tab))
      }

      expect watched_spot(tab) == expected
    }
  }
}

test "a spot that narrows has a smaller ring, and its fifteen start again, paused if they were" {
  tab = open_island()
  tab.click("Pause")
  expect text_of(tab, ".clock") == "1.0 s"
  press_often(tab, "Zoom in", 3)
  expect text_of(tab, ".clock") == "0.0 s" and tab.bounding_box(css(".ring")).width == 8.0
  tab.click("Play")
  press_often(tab, "Zoom out", 1)
  expect text_of(tab, ".clock") == "3.0 s"
  tab.press_in(map, "0")
  expect text_of(tab, ".clock") == "3.0 s"
}

test "a wheel that goes too far, and comes straight back, narrows the spot only to where it stops" {
  tab = open_island()
  for turn in [-100.0, -100.0, -100.0, 100.0] { tab.scroll_by(map, 0.0, turn) }
  wait(1s)
  expect tab.bounding_box(css(".ring.chosen")).width == 8.0
  under_cursor = watched_spot(tab)
  leave_map(tab)
  expect watched_spot(tab) == under_cursor and magnification(tab) != "Zoom ×1"
}

test "a known island and a link give their own zoom, even from a closer view" {
  tab = open_page("/?swing=82.392354252_150.827316035_1000000000")
  wait(3s)
  expect magnification(tab) == "Zoom ×400" and copied_swing(tab).ends_with("_1000000000")
  press_often(tab, "Visit Wings", 1)
  expect magnification(tab) == "Zoom ×25" and copied_swing(tab).ends_with("_16000000000")
}
