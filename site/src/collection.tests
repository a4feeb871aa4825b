import test_tabs { BrowserTab, css, in_row, wait }

import ./crew { Crew }
import ./helpers {
  NoCrew, angles, board_text, click_at, enter_angles, magnification, open_page, open_with_saved,
  pin_at, pin_text, remove_pin, save_text, saved_text, stage_color, text_of, white,
}
import ./rules/release { Release }
import ./rules/swing { Swing }

with test_tabs
with Crew = NoCrew {}

fn cards(tab: BrowserTab) -> List<Text> { tab.texts(css(".pins li")) }

test "each pin gets a card, with its own figure, and a marker on the map" {
  tab = open_page()
  tab.click("Your figures (0)")
  expect tab.is_visible(css(".collection .hint"))
  tab.click("Known islands")
  pin_at(tab, 100.0, 75.0)
  expect tab.is_disabled("Pinned") and not tab.is_visible(css(".collection .hint"))
  pin_at(tab, 150.0, -60.0)
  pin_at(tab, -20.0, 30.0)
  expect cards(tab)
    == ["Lowland Too low to flip 3", "Tumble Flips at 2.2 s 2", "Island Outlasts the test 1"]
  expect tab.attribute(in_row("Tumble", css(".replay path")), "d")
    == Figure.of(Release.from_degrees(150.0, -60.0)).path
  expect tab.count(in_row("Lowland", css("svg.low"))) == 1 and tab.count(css(".pins svg.low")) == 1
  expect tab.count(in_row("Tumble", css("svg.flips"))) == 1
    and tab.count(css(".pins svg.flips")) == 1
  marker = tab.bounding_box(css(".pin", text: "2"))
  expect (marker.x + 10.0, marker.y + 27.0) == (374.0, 260.0)
}

test "after a reload, a pin has its exact angles and replays the same wild swing" {
  tab = open_page()
  enter_angles(tab, "120.000000001", "119.999999999")
  tab.click("Pin this swing")
  tab.click("Replay")
  wait(25s)
  tab.click("Pause")
  var swing = Swing(Release { upper: 120_000_000_001, lower: 119_999_999_999 })
  for _ in 0..25 * 120 { swing.step() }
  tip = swing.pose.tip()
  before = text_of(tab, ".stage")
  expect stage_color(tab, tip.right, tip.down) == white

  tab.reload()
  tab.click("Replay pin 1")
  wait(25s)
  tab.click("Pause")
  expect angles(tab) == ("120.000000001", "119.999999999")
  expect stage_color(tab, tip.right, tip.down) == white and text_of(tab, ".stage") == before
}

test "a pin from an earlier visit replays the swing that it always has" {
  tab = open_with_saved(
    :local,
    board_text([pin_text(1, "Tumble", 120.000000001, 119.999999999)], 1),
  )
  tab.click("Replay pin 1")
  wait(30s)
  tab.click("Pause")
  expect text_of(tab, ".fate h2") == "Flips after 6.89 s" and text_of(tab, ".clock") == "30.0 s"
  expect stage_color(tab, -0.545932, 0.052223) == white
}

test "an older build's pins are kept beside new ones, and stay gone once they're removed" {
  tab = open_with_saved(:local, board_text([pin_text(1, "Old", 100, 75)], 1))
  other = open_page()
  pin_at(tab, 150.0, -60.0)
  pin_at(other, -20.0, 30.0)
  tab.reload()
  expect text_of(tab, ".pins b") == "Lowland | Tumble | Old" and text_of(tab, ".pin") == "1 | 2 | 3"
  for number in 1..=3 { remove_pin(tab, number) }
  tab.reload()
  expect tab.is_visible("Your figures (0)") and other.is_visible("Your figures (0)")
}

test "a pin goes back to the zoom at which it was placed" {
  tab = open_page()
  for _ in 0..2 { tab.click("Zoom in") }
  wait(1s)
  pin_at(tab, 40.0, 40.0)
  tab.click("Show all")
  wait(1s)
  tab.click("Replay pin 1")
  wait(1s)
  expect magnification(tab) == "Zoom ×4" and angles(tab) == ("10", "10")
}

test "a click on a marker replays its pin, and doesn't choose what's under it" {
  tab = open_page()
  pin_at(tab, 100.0, 75.0)
  click_at(tab, -50.0, 0.0)
  wait(1s)
  click_at(tab, 103.0, 92.0)
  expect angles(tab) == ("100", "75") and text_of(tab, ".clock") == "0.0 s"
}

test "where two markers overlap, a click replays the newer pin, which is on top" {
  tab = open_page()
  pin_at(tab, 100.0, 75.0)
  wait(1s)  // Or else the next would be a double click.
  pin_at(tab, 104.0, 75.0)
  click_at(tab, -50.0, 0.0)
  wait(1s)
  click_at(tab, 101.0, 92.0)
  expect angles(tab) == ("104", "75")
}

test "a pin replays from the start, even if it's the swing that's paused on the stage" {
  tab = open_page()
  pin_at(tab, 150.0, -60.0)
  wait(3s)
  tab.click("Pause")
  tab.click("Replay pin 1")
  wait(1s)
  tab.click("Pause")

  // The separate program of stage.tests has the tip here after a second.
  expect text_of(tab, ".clock") == "1.0 s" and stage_color(tab, 0.763, 1.205) == white
}

test "a removal can be undone" {
  tab = open_page()
  pin_at(tab, 100.0, 75.0)
  pin_at(tab, 150.0, -60.0)
  remove_pin(tab, 1)
  expect text_of(tab, ".pin") == "2"
  tab.click("Undo")
  tab.reload()
  expect text_of(tab, ".pin") == "1 | 2"
}

test "each of two removals has an Undo of its own, which puts the pin back in its place" {
  tab = open_page()
  for upper in [20.0, 60.0, 100.0] { pin_at(tab, upper, 75.0) }
  before = saved_text(tab) else panic("the pins are saved")
  remove_pin(tab, 2)
  remove_pin(tab, 1)
  expect text_of(tab, ".pin") == "3"

  // F8 goes to the newest toast's button.
  tab.press("f8")
  tab.press("enter")
  expect text_of(tab, ".pin") == "1 | 3"
  tab.click("Undo")
  expect saved_text(tab) == before
}

test "two tabs share one board" {
  (first, second) = (open_page(), open_page())
  pin_at(first, 100.0, 75.0)
  pin_at(second, 150.0, -60.0)
  remove_pin(first, 1)
  pin_at(second, -20.0, 30.0)
  first.click("Undo")
  expect text_of(first, ".pin") == "1 | 2 | 3" and text_of(second, ".pin") == "1 | 2 | 3"
}

test "saved pins that are damaged don't stop the page" {
  tab = open_page()
  save_text(tab, each(:local, :unsent), `{"pins":[{"number":1}]}`)
  tab.reload()
  pin_at(tab, 100.0, 75.0)
  expect cards(tab) == ["Island Outlasts the test 1"]
}

test "a known island can be visited, and pinned" {
  tab = open_page()
  expect text_of(tab, ".playing") == "Wings Repeats in 9.0 s"
  tab.click("Visit Tweezers")
  wait(3s)
  expect angles(tab) == ("175.14388674", "9.678172341") and magnification(tab) == "Zoom ×80"
  tab.click("Pin this swing")
  expect cards(tab) == ["Loop Repeats in 4.5 s 1"] and tab.is_visible("Your figures (1)")
  tab.click("Open pin 1")
  expect text_of(tab, "dialog p")
    == "Released at 175.14388674°, 9.678172341° | Outlasts the 30 s test. Repeats every 4.45 s."
}

test "an opened pin gives its angles, and can be named and saved as a picture" {
  tab = open_page()
  pin_at(tab, 100.0, 75.0)
  pin_at(tab, 150.0, -60.0)
  tab.click("Open pin 2")
  expect text_of(tab, "dialog p") == "Released at 150°, -60° | Flips after 2.16 s."
  tab.type("Name", "Big <whip>")
  tab.click("Save as SVG")
  [file] = tab.downloads() else panic("there's one download")
  expect file.name == "swing-2.svg"
  expect file.text().contains(`d="` + Figure.of(Release.from_degrees(150.0, -60.0)).path + `"`)
  tab.press("escape")
  expect tab.count(css("dialog")) == 0
  tab.reload()
  expect text_of(tab, ".pins b") == "Big <whip> | Island"
}

test "a saved pin that's named Loop, but isn't one, keeps its name and shows the whole test" {
  tab = open_with_saved(:local, board_text([pin_text(1, "Loop", 83.027066338, -64.325474198)], 1))
  expect cards(tab) == ["Loop Outlasts the test 1"]
  path = tab.attribute(css(".pins .replay path"), "d") else panic("a card has a figure")
  expect path.bytes.count(byte => byte == 'L') == 30 * 120
  tab.click("Open pin 1")
  expect text_of(tab, "dialog p")
    == "Released at 83.027066338°, -64.325474198° | Outlasts the 30 s test."
  tab.click("Save as SVG")
  [file] = tab.downloads() else panic("there's one download")
  expect file.text().contains(`d="` + path + `"`)
}

test "a pin that another tab removes takes its dialog with it" {
  (first, second) = (open_page(), open_page())
  pin_at(first, 100.0, 75.0)
  first.click("Open pin 1")
  expect first.count(css("dialog")) == 1
  remove_pin(second, 1)
  expect first.count(css("dialog")) == 0
  pin_at(second, 100.0, 75.0)
  expect first.count(css("dialog")) == 0 and text_of(first, ".pin") == "2"
}

test "the angles aren't hidden behind the pendulums when the keyboard goes back to them" {
  tab = open_page()
  tab.resize(1000, 700)
  tab.focus("Visit Moth")
  tab.scroll_by("Visit Moth", 0.0, 1000.0)
  wait(1s)
  tab.focus("Pin this swing")
  tab.press("shift+tab")
  expect tab.is_focused("Lower arm")
  expect not tab.bounding_box("Lower arm").overlaps(tab.bounding_box(css(".stage")))
}

test "each control can be seen when the keyboard reaches it, in each layout" {
  set_time_limit(120s)
  tab = open_page()
  for i in 0..9 { pin_at(tab, 30.0 * F64(i) - 120.0, 20.0) }
  (width, height) = each((1000, 700), (1400, 900), (800, 456), (390, 800))
  tab.resize(width, height)
  tab.focus("Open pin 1")
  var stops = 0
  while not tab.is_focused("4× speed") {
    control = tab.bounding_box(css(":focus"))
    expect not control.overlaps(tab.bounding_box(css(".stage")))
    expect control.y < F64(height) and control.y + control.height > 0.0
    tab.press("shift+tab")
    stops += 1
  }

  expect stops > 18
}

test "the known islands' cards follow the switch" {
  tab = open_page()
  before = text_of(tab, ".tile")
  tab.click("Long test")
  expect tab.texts(css(".tile")) == [
    "Wings Repeats in 9.0 s", "Tweezers Repeats until 38.8 s", "Lotus Repeats until 96.6 s",
    "Mask Repeats in 8.2 s", "Scissors Repeats until 174.9 s", "Moth Repeats until 236.6 s",
  ]
  tab.click("Long test")
  expect text_of(tab, ".tile") == before
}

// What a pin's dialog says of its swing, and the picture that it saves.
fn look_at_pin(tab: BrowserTab, number: Int) -> (Text, Text) {
  tab.click("Open pin {number}")
  words = text_of(tab, "dialog p + p")
  tab.click("Save as SVG")
  tab.click("Close")
  (words, tab.downloads().last()?.text() else panic("there's a download"))
}

fn figures(tab: BrowserTab) -> List<(Text?, Text?)> {
  [1, 2].map(place => {
    picture = ".pins li:nth-child({place}) .replay svg"
    (tab.attribute(css(picture), "class"), tab.attribute(css("{picture} path"), "d"))
  })
}

test "old pins are judged afresh by the long test, but keep their names, figures and pictures" {
  set_time_limit(120s)
  tab = open_page()
  pin_at(tab, 58.0, 106.0)
  pin_at(tab, 100.0, 75.0)
  saved = saved_text(tab) else panic("the pins are saved")
  (drawn, lucky, calm) = (figures(tab), look_at_pin(tab, 1), look_at_pin(tab, 2))
  tab.click("Long test")
  expect cards(tab) == ["Island Outlasts 300 s 2", "Island Flips at 34.6 s 1"]
  expect look_at_pin(tab, 1) == ("Flips after 34.62 s.", lucky.1)
  expect look_at_pin(tab, 2) == ("Outlasts the 300 s test.", calm.1)
  tab.click("Replay pin 1")
  expect tab.is_checked("Long test") and figures(tab) == drawn
  expect saved_text(tab) == saved
  tab.click("Long test")
  expect cards(tab) == ["Island Outlasts the test 2", "Island Outlasts the test 1"]
  expect look_at_pin(tab, 1) == lucky
}

test "a new pin is named Loop only if it's lasting, and keeps its name when the switch is off" {
  set_time_limit(120s)
  tab = open_page()
  pin_at(tab, 58.0, 106.0)
  pin_at(tab, 100.0, 75.0)
  tab.click("Long test")
  for island in ["Wings", "Tweezers", "Lotus"] {
    for button in ["Known islands", "Visit {island}", "Pin this swing"] { tab.click(button) }
  }

  names = "Tumble | Island | Loop | Island | Island"
  expect text_of(tab, ".pins b") == names
  expect look_at_pin(tab, 3).0 == "Outlasts the 300 s test. Repeats every 8.99 s."
  (words, picture) = look_at_pin(tab, 4)
  expect words == "Outlasts the 300 s test. Repeats every 4.45 s, but only until 38.8 s."
  tab.reload()
  expect not tab.is_checked("Long test") and text_of(tab, ".pins b") == names
  expect cards(tab)[0] == "Tumble Repeats in 19.6 s 5" and look_at_pin(tab, 4).1 == picture
}
