import test_tabs { BrowserTab, css, in_row, wait }

import ./crew { Crew }
import ./helpers {
  NoCrew, angles, board_text, cards, look_at_pin, magnification, open_page, open_with_saved, pin_at,
  pin_text, saved_text, stage_color, text_of, white,
}
import ./rules/release { Release }

with test_tabs
with Crew = NoCrew {}

test "each pin gets a card, with its own figure, and a marker on the map" {
  tab = open_page()
  tab.click("Your figures (0)")
  expect tab.is_visible(css(".collection .hint"))
  tab.click("Known islands")
  pin_at(tab, 100.0, 75.0)
  expect tab.is_disabled("Pinned") and not tab.is_visible(css(".collection .hint"))
  pin_at(tab, 150.0, -60.0)
  pin_at(tab, -20.0, 30.0)
  expect cards(tab)
    == ["Lowland Too low to flip 3", "Tumble Flips at 2.2 s 2", "Island Outlasts the test 1"]
  expect tab.attribute(in_row("Tumble", css(".replay path")), "d")
    == Figure.of(Release.from_degrees(150.0, -60.0)).path
  expect tab.count(in_row("Lowland", css("svg.low"))) == 1 and tab.count(css(".pins svg.low")) == 1
  expect tab.count(in_row("Tumble", css("svg.flips"))) == 1
    and tab.count(css(".pins svg.flips")) == 1
  marker = tab.bounding_box(css(".pin", text: "2"))
  expect (marker.x + 10.0, marker.y + 27.0) == (374.0, 260.0)
}

test "a pin goes back to the zoom at which it was placed" {
  tab = open_page()
  for _ in 0..2 { tab.click("Zoom in") }
  wait(1s)
  pin_at(tab, 40.0, 40.0)
  tab.click("Show all")
  wait(1s)
  tab.click("Replay pin 1")
  wait(1s)
  expect magnification(tab) == "Zoom ×4" and angles(tab) == ("10", "10")
}

test "a pin replays from the start, even if it's the swing that's paused on the stage" {
  tab = open_page()
  pin_at(tab, 150.0, -60.0)
  wait(3s)
  tab.click("Pause")
  tab.click("Replay pin 1")
  wait(1s)
  tab.click("Pause")

  // The separate program of stage.tests has the tip here after a second.
  expect text_of(tab, ".clock") == "1.0 s" and stage_color(tab, 0.763, 1.205) == white
}

test "a known island can be visited, and pinned" {
  tab = open_page()
  expect text_of(tab, ".playing") == "Wings Repeats in 9.0 s"
  tab.click("Visit Tweezers")
  wait(3s)
  expect angles(tab) == ("175.14388674", "9.678172341") and magnification(tab) == "Zoom ×80"
  tab.click("Pin this swing")
  expect cards(tab) == ["Loop Repeats in 4.5 s 1"] and tab.is_visible("Your figures (1)")
  tab.click("Open pin 1")
  expect text_of(tab, "dialog p")
    == "Released at 175.14388674°, 9.678172341° | Outlasts the 30 s test. Repeats every 4.45 s."
}

test "a saved pin that's named Loop, but isn't one, keeps its name and shows the whole test" {
  tab = open_with_saved(:local, board_text([pin_text(1, "Loop", 83.027066338, -64.325474198)], 1))
  expect cards(tab) == ["Loop Outlasts the test 1"]
  path = tab.attribute(css(".pins .replay path"), "d") else panic("a card has a figure")
  expect path.bytes.count(byte => byte == 'L') == 30 * 120
  tab.click("Open pin 1")
  expect text_of(tab, "dialog p")
    == "Released at 83.027066338°, -64.325474198° | Outlasts the 30 s test."
  tab.click("Save as SVG")
  [file] = tab.downloads() else panic("there's one download")
  expect file.text().contains(`d="` + path + `"`)
}

test "the known islands' cards follow the switch" {
  tab = open_page()
  before = text_of(tab, ".tile")
  tab.click("Long test")
  expect tab.texts(css(".tile")) == [
    "Wings Repeats in 9.0 s", "Tweezers Repeats until 38.8 s", "Lotus Repeats until 96.6 s",
    "Mask Repeats in 8.2 s", "Scissors Repeats until 174.9 s", "Moth Repeats until 236.6 s",
  ]
  tab.click("Long test")
  expect text_of(tab, ".tile") == before
}

fn figures(tab: BrowserTab) -> List<(Text?, Text?)> {
  [1, 2].map(place => {
    picture = ".pins li:nth-child({place}) .replay svg"
    (tab.attribute(css(picture), "class"), tab.attribute(css("{picture} path"), "d"))
  })
}

test "old pins are judged afresh by the long test, but keep their names, figures and pictures" {
  set_time_limit(120s)
  tab = open_page()
  pin_at(tab, 58.0, 106.0)
  pin_at(tab, 100.0, 75.0)
  saved = saved_text(tab) else panic("the pins are saved")
  (drawn, lucky, calm) = (figures(tab), look_at_pin(tab, 1), look_at_pin(tab, 2))
  tab.click("Long test")
  expect cards(tab) == ["Island Outlasts 300 s 2", "Island Flips at 34.6 s 1"]
  expect look_at_pin(tab, 1) == ("Flips after 34.62 s.", lucky.1)
  expect look_at_pin(tab, 2) == ("Outlasts the 300 s test.", calm.1)
  tab.click("Replay pin 1")
  expect tab.is_checked("Long test") and figures(tab) == drawn
  expect saved_text(tab) == saved
  tab.click("Long test")
  expect cards(tab) == ["Island Outlasts the test 2", "Island Outlasts the test 1"]
  expect look_at_pin(tab, 1) == lucky
}
