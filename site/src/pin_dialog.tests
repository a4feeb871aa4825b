import test_tabs { css, in_row }

import ./crew { Crew }
import ./helpers { NoCrew, enter_angles, open_large_page, open_page, pin_at, remove_pin, text_of }
import ./rules/release { Release }

with test_tabs
with Crew = NoCrew {}

test "an opened pin gives its angles, and can be named and saved as a picture" {
  tab = open_page()
  pin_at(tab, 100.0, 75.0)
  pin_at(tab, 150.0, -60.0)
  tab.click("Open pin 2")
  expect text_of(tab, "dialog p") == "Released at 150°, -60° | Flips after 2.16 s."
  tab.type("Name", "Big <whip>")
  tab.click("Save as SVG")
  [file] = tab.downloads() else panic("there's one download")
  expect file.name == "swing-2.svg"
  expect file.text().contains(`d="` + Figure.of(Release.from_degrees(150.0, -60.0)).path + `"`)
  tab.press("escape")
  expect tab.count(css("dialog")) == 0
  tab.reload()
  expect text_of(tab, ".pins b") == "Big <whip> | Island"
}

test "every saved picture is a gold line on the night, which is finer if the figure is dense" {
  set_time_limit(120s)
  tab = open_large_page()
  for (number, upper, lower, line_width, points) in [
    (1, "99.101771027", "77.207873391", 5, 183),
    (2, "100", "75", 2, 3601),
    (3, "150", "-60", 5, 260),
  ] {
    enter_angles(tab, upper, lower)
    for button in ["Pin this swing", "Open pin {number}", "Save as SVG", "Close"] {
      tab.click(button)
    }

    picture = tab.downloads()[number - 1].text()
    expect picture.contains(`viewBox="0 0 1000 1000"`)
    expect picture.contains(`<rect width="100%" height="100%" fill="#070a14"/>`)
    expect picture.contains(`stroke="#ffbe46" stroke-width="` + "{line_width}\"")
    expect picture.bytes.count(byte => byte is 'M' | 'L') == points
  }

  // The page draws the last in blue.
  expect tab.count(in_row("Tumble", css("svg.flips"))) == 1
}

test "a name keeps its first 40 letters, and may be left empty" {
  tab = open_large_page()
  enter_angles(tab, "100", "75")
  tab.click("Pin this swing")
  figure = tab.attribute(css(".pins .replay path"), "d") else panic("a card has a figure")
  tab.click("Open pin 1")
  tab.type("Name", "abcdefghij".repeat(4) + "klmno")
  tab.reload()
  expect text_of(tab, ".pins b") == "abcdefghij".repeat(4)
  tab.click("Open pin 1")
  tab.type("Name", "")
  tab.reload()
  expect text_of(tab, ".pins li") == "Outlasts the test 1"
  expect tab.attribute(css(".pins .replay path"), "d") == figure
  tab.click("Open pin 1")
  expect tab.value("Name") == "" and tab.attribute("Name", "placeholder") == "Name this figure"
}

test "a pin that another tab removes takes its dialog with it" {
  (first, second) = (open_page(), open_page())
  pin_at(first, 100.0, 75.0)
  first.click("Open pin 1")
  expect first.count(css("dialog")) == 1
  remove_pin(second, 1)
  expect first.count(css("dialog")) == 0
  pin_at(second, 100.0, 75.0)
  expect first.count(css("dialog")) == 0 and text_of(first, ".pin") == "2"
}
