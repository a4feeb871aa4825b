import test_tabs { css, in_row, role }

import ./crew { Crew }
import ./helpers { NoCrew, map, open_page, text_of }

with test_tabs
with Crew = NoCrew {}

test "the legend has the map's colors, and a logarithmic scale of time" {
  tab = open_page()
  expect tab.attribute(in_row("Outlasts the 30 s test", css("i")), "style")
    == "background-color: rgb(255, 190, 70);"
  expect tab.count(in_row("Too little energy to flip", css("i.hatched"))) == 1

  // The scale runs from 0.3 to 30 seconds, so 3 is in its middle.
  (scale, label) = (tab.bounding_box(css(".scale")), tab.bounding_box(css("small", text: "3 s")))
  expect (label.x + label.width / 2.0).is_near(scale.x + scale.width / 2.0, 0.5)
}

test "the switch starts off, and the legend follows it, by pointer and by keyboard" {
  tab = open_page()
  short =
    "Lower arm flips after 1 s 3 s 10 s 30 s | Outlasts the 30 s test | Too little energy to flip"
  expect not tab.is_checked(role(:switch, "Long test")) and text_of(tab, ".legend li") == short
  tab.click("Long test")
  expect tab.is_checked("Long test")
  expect text_of(tab, ".legend li")
    == short.replace("30 s |", "30 s 300 s |").replace("the 30", "the 300")

  // The switch has the focus now, and the shortcut still works.
  tab.press("t")
  expect not tab.is_checked("Long test") and text_of(tab, ".legend li") == short
  tab.press("space")
  expect tab.is_checked("Long test")
  tab.press_in("Upper arm", "t")
  expect tab.is_checked("Long test")
}

test "the long test's scale turns from the sea to the late shades at 30 s" {
  tab = open_page()
  tab.press("t")
  label = tab.bounding_box(css("small", text: "30 s"))
  first_late = css(".scale i:nth-child(33)")
  expect (label.x + label.width / 2.0).is_near(tab.bounding_box(first_late).x, 0.5)
  shades = [32, 33, 48].map(n => tab.attribute(css(".scale i:nth-child({n})"), "style"))
  expect shades == ["197, 243, 235", "139, 9, 36", "251, 54, 68"].map(
    rgb => some("background-color: rgb({rgb});")
  )
}

test "switching never changes the map's size, at any width" {
  set_time_limit(180s)
  tab = open_page()
  tab.click("Pause")

  // The extra digit is over 6 pixels wide, so these steps would meet any line that it wrapped.
  for (from, to) in [(280, 430), (730, 800), (1060, 1140)] {
    for width in from..to by 6 {
      tab.resize(width, 800)
      before = tab.bounding_box(map)
      tab.press("t")
      expect tab.bounding_box(map) == before
    }
  }
}
