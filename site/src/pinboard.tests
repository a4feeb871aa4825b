import json
import test_tabs { BrowserTab, TabStorageArea, css }

import ./crew { Crew }
import ./helpers { NoCrew, angles, open_page, pin_at, text_of }

with test_tabs
with Crew = NoCrew {}

const storage_key = "map-of-every-swing.pins"

// Older builds saved in the first, and this one saves in the second.
const areas: List<TabStorageArea> = [:local, :unsent]

fn pin_text(number: Int, name: Str, upper: Int, lower: Int) -> Text {
  json.fill(
    `{"number":?,"name":?,"spot":{"release":{"upper":?,"lower":?},"span":400000000000}}`,
    number,
    name,
    upper * 1_000_000_000,
    lower * 1_000_000_000,
  )
}

fn board_text(texts: [Text], last_number: Int) -> Text {
  `{"pins":[` + texts.join(",") + `],"last_number":` + "{last_number}" + `}`
}

fn open_with(area: TabStorageArea, text: Str) -> BrowserTab {
  tab = open_page()
  tab.store(area, storage_key, text, is_heard: false)
  tab.reload()
  tab
}

fn is_in_browser(tab: BrowserTab, text: Str) -> Bool {
  areas.any(
    area => tab.stored_keys(area).any(name => (tab.stored(area, name) else "").contains(text))
  )
}

fn notices(tab: BrowserTab) -> Text { text_of(tab, ".toast") }

test "one damaged pin doesn't hide the others, and its text outlasts new pins" {
  damaged = pin_text(2, "Swift", 200, 10)
  texts: List<Text> = [pin_text(1, "Heron", 100, 75), damaged, pin_text(3, "Kite", 150, -60)]
  tab = open_with(areas[each(0..2)], board_text(texts, 3))
  expect text_of(tab, ".pins b") == "Kite | Heron" and text_of(tab, ".number") == "3 | 1"
  expect notices(tab) == "1 saved pin couldn't be read."
  pin_at(tab, -20.0, 30.0)
  tab.reload()
  expect text_of(tab, ".pin") == "1 | 3 | 4" and is_in_browser(tab, damaged)
  tab.click("Replay pin 3")
  expect angles(tab) == ("150", "-60")
}

test "if no pin can be read, it says so, and their text outlasts new pins" {
  text = each(`{"pins":[`, `{"pins":[{"number":1,"name":"Her`)
  tab = open_with(areas[each(0..2)], text)
  expect notices(tab) == "The saved pins couldn't be read." and tab.count(css(".pin")) == 0
  pin_at(tab, -20.0, 30.0)
  tab.reload()
  expect text_of(tab, ".pin") == "1"
  expect areas.any(area => tab.stored_keys(area).any(name => tab.stored(area, name) == text))
}

test "with nothing saved, or nothing damaged, it says nothing" {
  expect notices(open_page()) == ""
  tab = open_with(areas[each(0..2)], board_text([pin_text(1, "Heron", 100, 75)], 1))
  expect notices(tab) == "" and text_of(tab, ".pin") == "1"
}
