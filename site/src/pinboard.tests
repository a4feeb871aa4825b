import test_tabs { css }

import ./crew { Crew }
import ./helpers {
  NoCrew, cards, look_at_pin, name_pin, notices, open_page, pin_at, remove_pin, save_text,
  saved_text, text_of,
}

with test_tabs
with Crew = NoCrew {}

test "a new pin is named Loop only if it's lasting, and keeps its name when the switch is off" {
  set_time_limit(120s)
  tab = open_page()
  pin_at(tab, 58.0, 106.0)
  pin_at(tab, 100.0, 75.0)
  tab.click("Long test")
  for island in ["Wings", "Tweezers", "Lotus"] {
    for button in ["Known islands", "Visit {island}", "Pin this swing"] { tab.click(button) }
  }

  names = "Tumble | Island | Loop | Island | Island"
  expect text_of(tab, ".pins b") == names
  expect look_at_pin(tab, 3).0 == "Outlasts the 300 s test. Repeats every 8.99 s."
  (words, picture) = look_at_pin(tab, 4)
  expect words == "Outlasts the 300 s test. Repeats every 4.45 s, but only until 38.8 s."
  tab.reload()
  expect not tab.is_checked("Long test") and text_of(tab, ".pins b") == names
  expect cards(tab)[0] == "Tumble Repeats in 19.6 s 5" and look_at_pin(tab, 4).1 == picture
}

test "a removal can be undone" {
  tab = open_page()
  pin_at(tab, 100.0, 75.0)
  pin_at(tab, 150.0, -60.0)
  remove_pin(tab, 1)
  expect text_of(tab, ".pin") == "2"
  tab.click("Undo")
  tab.reload()
  expect text_of(tab, ".pin") == "1 | 2"
}

test "each of two removals has an Undo of its own, which puts the pin back in its place" {
  tab = open_page()
  for upper in [20.0, 60.0, 100.0] { pin_at(tab, upper, 75.0) }
  before = saved_text(tab) else panic("the pins are saved")
  remove_pin(tab, 2)
  remove_pin(tab, 1)
  expect text_of(tab, ".pin") == "3"

  // F8 goes to the newest toast's button.
  tab.press("f8")
  tab.press("enter")
  expect text_of(tab, ".pin") == "1 | 3"
  tab.click("Undo")
  expect saved_text(tab) == before
}

test "if a swing has been pinned again, Undo says why it can't put the old pin back" {
  (name, called) = each(("Heron", `"Heron"`), ("", "Pin 1"))
  tab = open_page()
  pin_at(tab, 100.0, 75.0)
  name_pin(tab, 1, name, leave_by: "Remove pin")
  tab.click("Pin this swing")
  tab.click("Undo")
  expect text_of(tab, ".pins b") == "Island" and text_of(tab, ".pin") == "2"
  expect notices(tab) == "{called} wasn't put back, since that swing is now pin 2."
}

type Meanwhile =
  | nothing
  | other_swing
  | same_swing
  | same_swing_and_removed
  | board_erased
  | number_reused

test "whatever another tab does meanwhile, Undo puts the pin back or gives its name" {
  set_time_limit(120s)
  meanwhile = each(Meanwhile.all)
  (tab, other) = (open_page(), open_page())
  pin_at(tab, 100.0, 75.0)
  name_pin(tab, 1, "Heron", leave_by: "Remove pin")
  if meanwhile is :board_erased | :number_reused { save_text(other, :unsent, none) }
  match meanwhile {
    :other_swing | :number_reused => pin_at(other, 150.0, -60.0)
    :same_swing | :same_swing_and_removed => pin_at(other, 100.0, 75.0)
    :nothing | :board_erased => {}
  }

  if meanwhile is :same_swing_and_removed { remove_pin(other, 2) }
  before = saved_text(tab)
  tab.click("Undo")
  if tab.texts(css(".pins b")).has("Heron") {
    expect notices(tab) == ""
  } else {
    expect notices(tab).contains("Heron") and saved_text(tab) == before
    expect notices(tab).contains("another swing") == (meanwhile is :number_reused)
  }
}
