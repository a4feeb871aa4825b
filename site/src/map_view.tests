import test_tabs { BrowserTab, css, wait }

import ./crew { Crew }
import ./helpers { NoCrew, finish_map, is_hatched, magnification, map, open_page, solid }
import ./rules/colors { color_of, outlasts_color }

with test_tabs

test "the finished map shows each kind of fate in its place" {
  set_time_limit(120s)
  tab = open_page()
  expect tab.count(css(".progress")) == 1
  finish_map(tab)
  wait(200ms)

  expect is_hatched(tab.color_at(map, 224.0, 200.0)) and is_hatched(tab.color_at(map, 224.0, 60.0))

  // The great island is at 100°, 75°, and the same place below the axis is open sea.
  expect tab.color_at(map, 324.0, 125.0) == solid(outlasts_color)
  expect tab.color_at(map, 124.0, 275.0) == solid(outlasts_color)
  expect tab.color_at(map, 324.0, 275.0).b > 100

  // A separate program has -100°, 170° flipping in step 49. This pixel is within a degree of it.
  corner = tab.color_at(map, 124.0, 30.0)
  expect [47, 48, 49, 50, 51, 52].any(step => corner == solid(color_of(:flips(step))))

  // The map ends at 180°.
  expect tab.color_at(map, 403.0, 200.0).a == 255 and tab.color_at(map, 405.0, 200.0).a == 0
  expect tab.color_at(map, 300.0, 21.0).a == 255 and tab.color_at(map, 300.0, 19.0).a == 0
}

// Where the mark for an angle is, along the bottom ruler and down the left one.
fn marks_for(tab: BrowserTab, label: Str) -> (F64, F64) {
  across = tab.bounding_box(css(".across span", text: label))
  upward = tab.bounding_box(css(".upward span", text: label))
  ((across.x + across.width / 2.0).round(), (upward.y + upward.height / 2.0).round())
}

test "the map and its rulers follow a drag, until it's let go" {
  tab = open_page()
  expect tab.texts(css(".across span")) == ["-180°", "-90°", "0°", "90°", "180°"]
  expect marks_for(tab, "90°") == (314.0, 110.0)
  tab.point_at(map, 200.0, 200.0)
  tab.pointer_down()
  tab.point_at(map, 120.0, 250.0)
  tab.pointer_up()
  tab.point_at(map, 100.0, 100.0)
  expect marks_for(tab, "90°") == (234.0, 160.0)
  wait(500ms)
  expect is_hatched(tab.color_at(map, 144.0, 250.0)) and tab.color_at(map, 330.0, 200.0).a == 0
}

test "a double click zooms in about the pointer, and the buttons go back out"
    with Crew = NoCrew {} {
  tab = open_page()
  tab.point_at(map, 314.0, 110.0)
  tab.double_click(map)
  wait(1s)
  expect magnification(tab) == "Zoom ×4" and marks_for(tab, "90°") == (314.0, 110.0)
  tab.click("Zoom out")
  wait(1s)
  expect magnification(tab) == "Zoom ×2"
  tab.click("Show all")
  wait(1s)
  expect magnification(tab) == "Zoom ×1" and marks_for(tab, "0°") == (224.0, 200.0)
}

test "quick presses of a zoom button add up, and the wheel and the keys zoom too"
    with Crew = NoCrew {} {
  tab = open_page()
  for _ in 0..4 { tab.click("Zoom in") }
  wait(1s)
  expect magnification(tab) == "Zoom ×16"
  tab.scroll_by(map, 0.0, 100.0)
  expect magnification(tab) is not "Zoom ×16" | "Zoom ×1"
  tab.press_in(map, "0")
  expect magnification(tab) == "Zoom ×1"
  tab.press_in(map, "right")
  expect marks_for(tab, "0°") == (179.0, 200.0)
}

test "a pinch zooms, and one that's interrupted leaves nothing held" with Crew = NoCrew {} {
  tab = open_page()
  tab.finger_down(map, 204.0, 200.0, finger: 1)
  tab.finger_down(map, 244.0, 200.0, finger: 2)
  tab.finger_move(map, 324.0, 200.0, finger: 2)
  expect magnification(tab) == "Zoom ×3" and tab.count(css(".dragging")) == 1
  tab.cancel_touch()
  expect magnification(tab) == "Zoom ×3" and tab.count(css(".dragging")) == 0
}
