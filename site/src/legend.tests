import test_tabs { css, in_row }

import ./crew { Crew }
import ./helpers { NoCrew, open_page }

with test_tabs
with Crew = NoCrew {}

test "the legend has the map's colors, and a logarithmic scale of time" {
  tab = open_page()
  expect tab.attribute(in_row("Outlasts the 30 s test", css("i")), "style")
    == "background-color: rgb(255, 190, 70);"
  expect tab.count(in_row("Too little energy to flip", css("i.hatched"))) == 1

  // The scale runs from 0.3 to 30 seconds, so 3 is in its middle.
  (scale, label) = (tab.bounding_box(css(".scale")), tab.bounding_box(css("small", text: "3 s")))
  expect (label.x + label.width / 2.0).is_near(scale.x + scale.width / 2.0, 0.5)
}
