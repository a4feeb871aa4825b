import test_tabs { BoundingBox, BrowserTab, css, wait }

import ./crew { Crew }
import ./helpers {
  NoCrew, angles, board_text, click_at, click_pixel, hover_at, leave_map, magnification, map,
  open_page, pin_text, save_text, watched_spot,
}
import ./markers { open_with_marker }
import ./rules/release { Release }
import ./rules/spot { Spot }

with test_tabs
with Crew = NoCrew {}

test "a drag, or a click in the margin, chooses nothing" {
  tab = open_page()
  click_at(tab, 150.0, -60.0)
  click_at(tab, 190.0, 0.0)
  hover_at(tab, 10.0, 10.0)
  tab.pointer_down()
  hover_at(tab, 50.0, 10.0)
  tab.pointer_up()
  leave_map(tab)
  expect angles(tab) == ("150", "-60")
}

test "a tap chooses, and so do the arrow keys" {
  tab = open_page()
  tab.finger_down(map, 324.0, 125.0)
  tab.finger_up()
  expect angles(tab) == ("100", "75")
  tab.press_in(map, "up")
  expect angles(tab) == ("0", "40")
}

type Step = nudge | click | arrow_key | wheel | double_click

// Checks the watched spot against the only other way to get one: coming onto the map afresh.
fn expect_under_cursor(tab: BrowserTab, x: F64) {
  watched = watched_spot(tab)
  tab.hover(css("h1"))
  tab.point_at(map, x, 200.0)
  expect watched == watched_spot(tab)
}

test "the fifteen come from under the cursor, unless it has only trembled since a choice" {
  set_time_limit(180s)
  steps: List<Step> = [:click, each(Step.all), each(Step.all), :nudge]
  tab = open_page()
  tab.focus(map)

  // A test's wheel turns in the middle of the map.
  middle = 224.0
  var x = middle, choice: (F64, Spot)? = none
  tab.point_at(map, x, 200.0)
  for step in steps {
    match step {
      :nudge => x += 4.0
      :wheel => x = middle
      :click | :arrow_key | :double_click => {}
    }

    tab.point_at(map, x, 200.0)
    match step {
      :click => {
        tab.pointer_down()
        tab.pointer_up()
      }
      :arrow_key => tab.press("up")
      :wheel => tab.scroll_by(map, 0.0, -100.0)
      :double_click => tab.double_click(map)
      :nudge => {}
    }

    wait(1s)
    if step is :click | :arrow_key {
      choice = (x, watched_spot(tab))
    } else if step is :nudge and choice is some((from, chosen)) and (x - from).abs() < 6.0 {
      expect watched_spot(tab) == chosen
    } else {
      choice = none
      expect_under_cursor(tab, x)
    }
  }
}

test "a double click on a marker ends at its pin's own view" {
  set_time_limit(120s)
  tab = open_with_marker()
  wait(each(0s, 1s))
  click_pixel(tab, 300.0, 183.0)
  wait(each(0s, 100ms, 200ms))
  click_pixel(tab, 300.0, 183.0)
  wait(1s)
  expect magnification(tab) == "Zoom ×1" and angles(tab) == ("-84.337349398", "79.518072289")
  (marker, frame) = (tab.bounding_box(css(".pin")), tab.bounding_box(map))
  expect (marker.x + 10.0, marker.y + 27.0) == (frame.width / 2.0, frame.height / 2.0)
}

test "a double click that starts off a marker zooms, even if it ends on one" {
  set_time_limit(120s)
  tab = open_with_marker()
  (x, y) = each((600.0, 400.0), (300.0, 170.0))
  click_pixel(tab, x, y)
  click_pixel(tab, x, y + 4.0)
  wait(1s)
  expect magnification(tab) == "Zoom ×4"
}

type Hand = mouse | shaky_mouse | finger

// Presses a marker once or twice, on a paused page whose view and chosen spot aren't the pin's.
// Gives where the marker ends, the zoom, the watched spot and whether that's playing.
fn after_presses(
  count: Int,
  hand: Hand,
  gap: Duration,
  is_still: Bool,
) -> (BoundingBox, Text, Spot, Bool) {
  tab = open_page()
  tab.set_reduced_motion(is_still)

  // The pin is at Zoom ×8, and on the whole map its marker's head is at 324, 108.
  save_text(tab, :unsent, board_text([pin_text(1, "Heron", 100, 75, span: 50)], 1))
  if tab.is_visible("Pause") { tab.click("Pause") }
  for press in 0..count {
    if press > 0 { wait(gap) }
    if hand == :finger {
      tab.finger_down(map, 324.0, 108.0)
      tab.finger_up()
    } else {
      click_pixel(tab, if hand == :shaky_mouse { 324.0 + 8.0 * F64(press) } else { 324.0 }, 108.0)
    }
  }

  wait(1s)
  ending =
    (tab.bounding_box(css(".pin")), magnification(tab), watched_spot(tab), tab.is_visible("Pause"))
  tab.close()
  ending
}

test "two quick presses that start on a marker end just as one does, however they're made" {
  set_time_limit(240s)
  (hand, is_still) = (each(Hand.all), each(false, true))
  once = after_presses(1, hand, 0s, is_still)
  expect once.1 == "Zoom ×8" and once.2.release == Release.from_degrees(100.0, 75.0) and once.3
  for gap in [0s, 200ms] { expect after_presses(2, hand, gap, is_still) == once }
}
