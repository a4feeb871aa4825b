import test_tabs { css, in_row }

import ./crew { Crew }
import ./helpers { NoCrew, enter_angles, open_large_page, text_of }

with test_tabs
with Crew = NoCrew {}

test "every saved picture is a gold line on the night, which is finer if the figure is dense" {
  set_time_limit(120s)
  tab = open_large_page()
  for (number, upper, lower, line_width, points) in [
    (1, "99.101771027", "77.207873391", 5, 183),
    (2, "100", "75", 2, 3601),
    (3, "150", "-60", 5, 260),
  ] {
    enter_angles(tab, upper, lower)
    for button in ["Pin this swing", "Open pin {number}", "Save as SVG", "Close"] {
      tab.click(button)
    }

    picture = tab.downloads()[number - 1].text()
    expect picture.contains(`viewBox="0 0 1000 1000"`)
    expect picture.contains(`<rect width="100%" height="100%" fill="#070a14"/>`)
    expect picture.contains(`stroke="#ffbe46" stroke-width="` + "{line_width}\"")
    expect picture.bytes.count(byte => byte is 'M' | 'L') == points
  }

  // The page draws the last in blue.
  expect tab.count(in_row("Tumble", css("svg.flips"))) == 1
}

test "a name keeps its first 40 letters, and may be left empty" {
  tab = open_large_page()
  enter_angles(tab, "100", "75")
  tab.click("Pin this swing")
  figure = tab.attribute(css(".pins .replay path"), "d") else panic("a card has a figure")
  tab.click("Open pin 1")
  tab.type("Name", "abcdefghij".repeat(4) + "klmno")
  tab.reload()
  expect text_of(tab, ".pins b") == "abcdefghij".repeat(4)
  tab.click("Open pin 1")
  tab.type("Name", "")
  tab.reload()
  expect text_of(tab, ".pins li") == "Outlasts the test 1"
  expect tab.attribute(css(".pins .replay path"), "d") == figure
  tab.click("Open pin 1")
  expect tab.value("Name") == "" and tab.attribute("Name", "placeholder") == "Name this figure"
}
