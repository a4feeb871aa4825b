import random
import test_tabs { BrowserTab, TabStorageArea, css, wait }

import ./crew { Crew }
import ./helpers {
  NoCrew, angles, board_text, cards, enter_angles, hover_at, name_pin, notices, open_large_page,
  open_page, open_with_saved, pin_at, pin_text, remove_pin, save_text, saved_text, stage_color,
  text_of, white,
}
import ./rules/release { Release }
import ./rules/swing { Swing }

with test_tabs
with Crew = NoCrew {}

test "after a reload, a pin has its exact angles and replays the same wild swing" {
  tab = open_page()
  enter_angles(tab, "120.000000001", "119.999999999")
  tab.click("Pin this swing")
  tab.click("Replay")
  wait(25s)
  tab.click("Pause")
  var swing = Swing(Release { upper: 120_000_000_001, lower: 119_999_999_999 })
  for _ in 0..25 * 120 { swing.step() }
  tip = swing.pose.tip()
  before = text_of(tab, ".stage")
  expect stage_color(tab, tip.right, tip.down) == white

  tab.reload()
  tab.click("Replay pin 1")
  wait(25s)
  tab.click("Pause")
  expect angles(tab) == ("120.000000001", "119.999999999")
  expect stage_color(tab, tip.right, tip.down) == white and text_of(tab, ".stage") == before
}

test "a pin from an earlier visit replays the swing that it always has" {
  tab = open_with_saved(
    :local,
    board_text([pin_text(1, "Tumble", 120.000000001, 119.999999999)], 1),
  )
  tab.click("Replay pin 1")
  wait(30s)
  tab.click("Pause")
  expect text_of(tab, ".fate h2") == "Flips after 6.89 s" and text_of(tab, ".clock") == "30.0 s"
  expect stage_color(tab, -0.545932, 0.052223) == white
}

test "an older build's pins are kept beside new ones, and stay gone once they're removed" {
  tab = open_with_saved(:local, board_text([pin_text(1, "Old", 100, 75)], 1))
  other = open_page()
  pin_at(tab, 150.0, -60.0)
  pin_at(other, -20.0, 30.0)
  tab.reload()
  expect text_of(tab, ".pins b") == "Lowland | Tumble | Old" and text_of(tab, ".pin") == "1 | 2 | 3"
  for number in 1..=3 { remove_pin(tab, number) }
  tab.reload()
  expect tab.is_visible("Your figures (0)") and other.is_visible("Your figures (0)")
}

test "two tabs share one board" {
  (first, second) = (open_page(), open_page())
  pin_at(first, 100.0, 75.0)
  pin_at(second, 150.0, -60.0)
  remove_pin(first, 1)
  pin_at(second, -20.0, 30.0)
  first.click("Undo")
  expect text_of(first, ".pin") == "1 | 2 | 3" and text_of(second, ".pin") == "1 | 2 | 3"
}

test "saved pins that are damaged don't stop the page" {
  tab = open_page()
  save_text(tab, each(:local, :unsent), `{"pins":[{"number":1}]}`)
  tab.reload()
  pin_at(tab, 100.0, 75.0)
  expect cards(tab) == ["Island Outlasts the test 1"]
}

// Older builds saved in the first, and this one saves in the second.
const areas: List<TabStorageArea> = [:local, :unsent]

fn is_in_browser(tab: BrowserTab, text: Str) -> Bool {
  areas.any(
    area => tab.stored_keys(area).any(name => (tab.stored(area, name) else "").contains(text))
  )
}

test "one damaged pin doesn't hide the others, and its text outlasts new pins" {
  damaged = pin_text(2, "Swift", 200, 10)
  texts: List<Text> = [pin_text(1, "Heron", 100, 75), damaged, pin_text(3, "Kite", 150, -60)]
  tab = open_with_saved(areas[each(0..2)], board_text(texts, 3))
  expect text_of(tab, ".pins b") == "Kite | Heron" and text_of(tab, ".number") == "3 | 1"
  expect notices(tab) == "1 saved pin couldn't be read."
  pin_at(tab, -20.0, 30.0)
  tab.reload()
  expect text_of(tab, ".pin") == "1 | 3 | 4" and is_in_browser(tab, damaged)
  tab.click("Replay pin 3")
  expect angles(tab) == ("150", "-60")
}

test "if no pin can be read, it says so, and their text outlasts new pins" {
  text = each(`{"pins":[`, `{"pins":[{"number":1,"name":"Her`)
  tab = open_with_saved(areas[each(0..2)], text)
  expect notices(tab) == "The saved pins couldn't be read." and tab.count(css(".pin")) == 0
  pin_at(tab, -20.0, 30.0)
  tab.reload()
  expect text_of(tab, ".pin") == "1"
  expect areas.any(area => tab.stored_keys(area).any(name => tab.stored(area, name) == text))
}

test "with nothing saved, or nothing damaged, it says nothing" {
  expect notices(open_page()) == ""
  tab = open_with_saved(areas[each(0..2)], board_text([pin_text(1, "Heron", 100, 75)], 1))
  expect notices(tab) == "" and text_of(tab, ".pin") == "1"
}

type Damage = off_map | no_span | quoted_number | not_a_pin | same_number | same_swing | lost_quote

// A pin that can't be read if it comes after pin 1, at 10°, 10°.
fn damaged_text(damage: Damage) -> Text {
  sound = pin_text(7, "Swift", 70, 70)
  match damage {
    :off_map => pin_text(7, "Swift", 70, -181)
    :no_span => sound.replace("span", "spun")
    :quoted_number => sound.replace(":7,", `:"7",`)
    :not_a_pin => `["Swift"]`
    :same_number => pin_text(1, "Swift", 70, 70)
    :same_swing => pin_text(7, "Swift", 10, 10)
    :lost_quote => sound.replace(`Swift"`, "Swift")
  }
}

test "whatever the damage, the sound pins show, and the rest are counted and kept" {
  set_time_limit(120s)
  (damage, area) = (each(Damage.all), areas[each(0..2)])
  var texts = List.filled_by(3, i => pin_text(i + 1, "Pin {i + 1}", F64(10 * i + 10), 10))
  for place in [1, 4] { texts.insert(place, damaged_text(damage)) }
  tab = open_with_saved(area, board_text(texts, 8))
  expect text_of(tab, ".pins b") == "Pin 3 | Pin 2 | Pin 1"
  expect notices(tab).ends_with("2 saved pins couldn't be read.")
  tab.click("Pin this swing")
  remove_pin(tab, 1)
  tab.reload()
  expect text_of(tab, ".pin") == "2 | 3 | 9" and text_of(tab, ".pins b") == "Loop | Pin 3 | Pin 2"
  expect is_in_browser(tab, damaged_text(damage))
}

test "damage that comes while the page is open is told of too, even if the tab slept through it" {
  area = areas[each(0..2)]
  tab = open_with_saved(area, board_text([pin_text(1, "Heron", 100, 75)], 1))
  texts: List<Text> = [pin_text(1, "Heron", 200, 75), pin_text(2, "Kite", 150, -60)]
  save_text(tab, area, board_text(texts, 2), is_heard: each(true, false))
  pin_at(tab, -20.0, 30.0)
  expect text_of(tab, ".pins b") == "Lowland | Kite" and text_of(tab, ".pin") == "2 | 3"
  expect notices(tab) == "1 saved pin couldn't be read." and is_in_browser(tab, texts[0])
}

test "later damage doesn't take the place of earlier damage, or bring back an older build's pins" {
  tab = open_with_saved(:local, board_text([pin_text(1, "Heron", 100, 75)], 1))
  remove_pin(tab, 1)
  texts = [pin_text(2, "Swift", 200, 0), pin_text(3, "Crane", 0, 200)]
  for text in texts {
    save_text(tab, :unsent, board_text([text], 3), is_heard: false)
    tab.reload()
    expect notices(tab) == "1 saved pin couldn't be read." and tab.count(css(".pin")) == 0
    tab.click("Pin this swing")
  }

  tab.reload()
  expect texts.all(text => is_in_browser(tab, text))
  expect text_of(tab, ".pin") == "4" and notices(tab) == ""
}

test "with no room to set the damaged text aside, it stays, and new pins wait for room" {
  text = board_text([pin_text(1, "Heron", 100, 75), pin_text(2, "Swift", 200, 0)], 2)
  tab = open_with_saved(:unsent, text)
  tab.click("Dismiss")
  tab.set_storage_full(true)
  for upper in [20.0, 60.0] { pin_at(tab, upper, 120.0) }
  expect text_of(tab, ".pin") == "1 | 3 | 4" and saved_text(tab) == text
  tab.set_storage_full(false)
  pin_at(tab, -60.0, 120.0)
  tab.reload()
  expect text_of(tab, ".pin") == "1 | 3 | 4 | 5" and is_in_browser(tab, text)
}

const complaint = "Your changes couldn't be saved on this device."

test "a pin that isn't saved says so" {
  tab = open_page()
  pin_at(tab, 150.0, -60.0)
  expect not tab.is_visible(complaint)
  tab.set_storage_full(true)
  pin_at(tab, 100.0, 75.0)
  expect tab.is_visible(complaint)
}

fn pin_upper(tab: BrowserTab, upper: Int) {
  enter_angles(tab, "{upper}", "5")
  tab.click("Pin this swing")
}

fn dismiss_complaint(tab: BrowserTab) {
  expect tab.is_visible(complaint)
  tab.click("Dismiss")
  expect not tab.is_visible(complaint)
}

// Each pin's number, name and upper angle, in the order of the numbers.
fn listing(tab: BrowserTab) -> List<Text> {
  tab.texts(css(".number")).reversed().map(number => {
    tab.click("Open pin {number}")
    (name, place) = (tab.value("Name"), tab.texts(css("dialog p"))[0])
    tab.click("Close")
    "{number} {name} {place.replace("Released at ", "").replace(", 5°", "")}"
  })
}

// Pin 1, at 10°, is saved. Pin 2, at 20°, isn't, though there's room again now.
fn open_with_unsaved_pin() -> BrowserTab {
  tab = open_page()
  pin_upper(tab, 10)
  tab.set_storage_full(true)
  pin_upper(tab, 20)
  dismiss_complaint(tab)
  tab.set_storage_full(false)
  tab
}

test "once there's room, the next change saves every pin, and keeps another tab's" {
  set_time_limit(120s)
  tab = open_with_unsaved_pin()
  other = open_page()
  pin_upper(other, 30)
  other.close()
  for upper in [40, 50, 60] { pin_upper(tab, upper) }
  shown = listing(tab)
  expect not tab.is_visible(complaint)
  tab.reload()
  expect listing(tab) == shown
  expect shown == [
    "1 Lowland 10°", "2 Lowland 30°", "3 Lowland 20°", "4 Lowland 40°", "5 Lowland 50°",
    "6 Lowland 60°",
  ]
}

test "an unsaved pin gives way to another tab's pin of the same swing" {
  set_time_limit(120s)
  tab = open_with_unsaved_pin()
  other = open_page()
  pin_upper(other, 20)
  name_pin(other, 2, "Heron")
  other.close()
  for upper in [40, 50, 60] { pin_upper(tab, upper) }
  tab.reload()
  expect listing(tab)
    == ["1 Lowland 10°", "2 Heron 20°", "3 Lowland 40°", "4 Lowland 50°", "5 Lowland 60°"]
}

test "each change that isn't saved says so, though the last notice was dismissed" {
  tab = open_page()
  tab.set_storage_full(true)
  for upper in [10, 20] {
    pin_upper(tab, upper)
    dismiss_complaint(tab)
  }

  name_pin(tab, 2, "Heron")
  dismiss_complaint(tab)
  expect listing(tab) == ["1 Lowland 10°", "2 Heron 20°"]
}

test "a name that isn't saved gets one notice, which stays until a later try works" {
  tab = open_page()
  pin_upper(tab, 10)
  tab.set_storage_full(true)
  name_pin(tab, 1, "Heron")
  wait(20s)
  tab.click("Try again")
  expect notices(tab) == "{complaint} Try again F8"
  tab.set_storage_full(false)
  wait(1s)  // Or else the next would be a double click.
  tab.click("Try again")
  expect notices(tab) == ""
  tab.reload()
  expect listing(tab) == ["1 Heron 10°"]
}

test "an Undo of an unsaved removal leaves nothing to save, so the notice goes with no room" {
  tab = open_large_page()
  for upper in [10, 20] { pin_upper(tab, upper) }
  tab.set_storage_full(true)
  remove_pin(tab, 1)
  expect tab.is_visible("Pin 1 removed") and tab.is_visible(complaint)
  tab.click("Undo")
  expect text_of(tab, ".pin") == "1 | 2" and notices(tab) == ""
}

test "an unsaved pin's dialog stays with it when its number is taken, even if the tab slept" {
  tab = open_with_unsaved_pin()
  tab.click("Open pin 2")
  texts: List<Text> = [pin_text(1, "Heron", 10, 5), pin_text(2, "Kite", 30, 5)]
  save_text(tab, :unsent, board_text(texts, 2), is_heard: each(true, false))
  if each(true, false) {
    tab.type("Name", "Swift")
    tab.click("Close")
  } else {
    tab.click("Remove pin")
    expect notices(tab) == "Pin 3 removed Undo" and text_of(tab, ".pins b") == "Kite | Heron"
    tab.click("Undo")
    name_pin(tab, 3, "Swift")
  }

  tab.reload()
  expect listing(tab) == ["1 Heron 10°", "2 Kite 30°", "3 Swift 20°"]
}

// A pin as the explorer knows it. All of these have the same lower angle.
data Seen { number: Int, name: Text, upper: Int }

fn shown_pins(tab: BrowserTab) -> List<Seen> {
  (numbers, names) = (tab.texts(css(".pin")), tab.texts(css(".pins b")).reversed())
  if numbers.is_empty() { return [] }
  markers = tab.bounding_boxes(css(".pin"))
  List.filled_by(numbers.size, i => Seen {
    number: numbers[i].to_int() else panic("a marker has a number"),
    name: names[i],
    upper: (markers[i].x + 10.0 - 224.0).to_int_clamped(),
  })
}

fn stored_pins(tab: BrowserTab) -> List<Seen> {
  text = saved_text(tab) else return []
  sound = undamaged_board(text) else panic("the page saves sound text")
  sound.pins.map(pin => Seen {
    number: pin.number,
    name: pin.name,
    upper: pin.spot.release.upper / 1_000_000_000,
  })
}

test "whatever two tabs do as storage fills and empties, a pin is saved or is said not to be" {
  set_time_limit(240s)
  var rng = random.new(each(1, 2, 3))
  tabs = [open_page(), open_page()]
  for tab in tabs { tab.click("Pause") }

  // The swings that each tab has pinned and nobody has removed since, and the pins that were.
  var wanted = [List<Int>(), List<Int>()], removed = List<Seen>()
  for step in 0..24 {
    (side, upper, is_full) = (rng.below(2), 20 * rng.below(5), rng.below(2) == 0)
    tab = tabs[side]
    (before, stored_before) = (shown_pins(tab), stored_pins(tab))
    for open in tabs { open.set_storage_full(is_full) }
    var name: Text? = "Lowland"
    match before.first_where(pin => pin.upper == upper) {
      none => {
        hover_at(tab, F64(upper), 5.0)
        tab.press("p")
        wanted[side].push(upper)
      }
      some(pin) if rng.below(2) == 0 => {
        name = "{step}"
        name_pin(tab, pin.number, "{step}")
      }
      some(pin) => {
        name = none
        remove_pin(tab, pin.number)
        removed.push(pin)
        for edit uppers in wanted { uppers.retain(other => other != upper) }
      }
    }

    // The change shows, and is the only one. It's saved with all the rest, or the page says not.
    (after, stored) = (shown_pins(tab), stored_pins(tab))
    expect after.first_where(pin => pin.upper == upper)?.name == name
    expect after.filter(pin => pin.upper != upper) == before.filter(pin => pin.upper != upper)
    expect tab.is_visible(complaint) or after == stored
    if not is_full { expect after == stored and not tab.is_visible(complaint) }
    wait(11s)  // Any Undo has gone by then.
    if tab.is_visible(complaint) { dismiss_complaint(tab) }

    // A saved pin keeps its number until it's removed, and no tab has lost a pin of its own.
    for pin in stored_before {
      expect (stored + removed).any(kept => kept.upper == pin.upper and kept.number == pin.number)
    }

    for i, open in tabs {
      shown = shown_pins(open)
      expect wanted[i].all(swing => shown.any(pin => pin.upper == swing))
    }
  }
}
