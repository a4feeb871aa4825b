import json
import test_tabs { BrowserTab, TabStorageArea, css }

import ./crew { Crew }
import ./helpers { NoCrew, angles, open_page, pin_at, remove_pin, text_of }

with test_tabs
with Crew = NoCrew {}

const storage_key = "map-of-every-swing.pins"

// Older builds saved in the first, and this one saves in the second.
const areas: List<TabStorageArea> = [:local, :unsent]

fn pin_text(number: Int, name: Str, upper: Int, lower: Int) -> Text {
  json.fill(
    `{"number":?,"name":?,"spot":{"release":{"upper":?,"lower":?},"span":400000000000}}`,
    number,
    name,
    upper * 1_000_000_000,
    lower * 1_000_000_000,
  )
}

fn board_text(texts: [Text], last_number: Int) -> Text {
  `{"pins":[` + texts.join(",") + `],"last_number":` + "{last_number}" + `}`
}

fn open_with(area: TabStorageArea, text: Str) -> BrowserTab {
  tab = open_page()
  tab.store(area, storage_key, text, is_heard: false)
  tab.reload()
  tab
}

fn is_in_browser(tab: BrowserTab, text: Str) -> Bool {
  areas.any(
    area => tab.stored_keys(area).any(name => (tab.stored(area, name) else "").contains(text))
  )
}

fn notices(tab: BrowserTab) -> Text { text_of(tab, ".toast") }

test "one damaged pin doesn't hide the others, and its text outlasts new pins" {
  damaged = pin_text(2, "Swift", 200, 10)
  texts: List<Text> = [pin_text(1, "Heron", 100, 75), damaged, pin_text(3, "Kite", 150, -60)]
  tab = open_with(areas[each(0..2)], board_text(texts, 3))
  expect text_of(tab, ".pins b") == "Kite | Heron" and text_of(tab, ".number") == "3 | 1"
  expect notices(tab) == "1 saved pin couldn't be read."
  pin_at(tab, -20.0, 30.0)
  tab.reload()
  expect text_of(tab, ".pin") == "1 | 3 | 4" and is_in_browser(tab, damaged)
  tab.click("Replay pin 3")
  expect angles(tab) == ("150", "-60")
}

test "if no pin can be read, it says so, and their text outlasts new pins" {
  text = each(`{"pins":[`, `{"pins":[{"number":1,"name":"Her`)
  tab = open_with(areas[each(0..2)], text)
  expect notices(tab) == "The saved pins couldn't be read." and tab.count(css(".pin")) == 0
  pin_at(tab, -20.0, 30.0)
  tab.reload()
  expect text_of(tab, ".pin") == "1"
  expect areas.any(area => tab.stored_keys(area).any(name => tab.stored(area, name) == text))
}

test "with nothing saved, or nothing damaged, it says nothing" {
  expect notices(open_page()) == ""
  tab = open_with(areas[each(0..2)], board_text([pin_text(1, "Heron", 100, 75)], 1))
  expect notices(tab) == "" and text_of(tab, ".pin") == "1"
}

type Damage = off_map | no_span | quoted_number | not_a_pin | same_number | same_swing | lost_quote

// A pin that can't be read if it comes after pin 1, at 10°, 10°.
fn damaged_text(damage: Damage) -> Text {
  sound = pin_text(7, "Swift", 70, 70)
  match damage {
    :off_map => pin_text(7, "Swift", 70, -181)
    :no_span => sound.replace("span", "spun")
    :quoted_number => sound.replace(":7,", `:"7",`)
    :not_a_pin => `["Swift"]`
    :same_number => pin_text(1, "Swift", 70, 70)
    :same_swing => pin_text(7, "Swift", 10, 10)
    :lost_quote => sound.replace(`Swift"`, "Swift")
  }
}

test "whatever the damage, and wherever it is, the sound pins show and the rest are counted and kept" {
  set_time_limit(120s)
  damage = each(Damage.all)
  for area in areas {
    for places in [[1, 1], [1, 4], [3, 3]] {
      var texts = List.filled_by(3, i => pin_text(i + 1, "Pin {i + 1}", 10 * i + 10, 10))
      for place in places { texts.insert(place, damaged_text(damage)) }
      tab = open_with(area, board_text(texts, 8))
      expect text_of(tab, ".pins b") == "Pin 3 | Pin 2 | Pin 1"
      expect notices(tab).ends_with("2 saved pins couldn't be read.")
      tab.click("Pin this swing")
      remove_pin(tab, 1)
      tab.reload()
      expect text_of(tab, ".pin") == "2 | 3 | 9"
        and text_of(tab, ".pins b") == "Loop | Pin 3 | Pin 2"
      expect is_in_browser(tab, damaged_text(damage))
      for used in areas {
        for name in tab.stored_keys(used) { tab.store(used, name, none) }
      }

      tab.close()
    }
  }
}
