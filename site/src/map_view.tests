import test_tabs { BrowserTab, TestColor, css, wait }

import ./crew { Crew }
import ./helpers {
  NoCrew, enter_angles, finish_map, is_hatched, is_late_shade, magnification, map, open_page, solid,
  text_of,
}
import ./rules/colors { color_of, outlasts_color }
import ./rules/fate { fate_of, seconds }
import ./rules/release { Release, angle_text }

with test_tabs

test "the finished map shows each kind of fate in its place" {
  set_time_limit(120s)
  tab = open_page()
  expect tab.count(css(".progress")) == 1
  finish_map(tab)
  wait(200ms)

  expect is_hatched(tab.color_at(map, 224.0, 200.0)) and is_hatched(tab.color_at(map, 224.0, 60.0))

  // The great island is at 100°, 75°, and the same place below the axis is open sea.
  expect tab.color_at(map, 324.0, 125.0) == solid(outlasts_color)
  expect tab.color_at(map, 124.0, 275.0) == solid(outlasts_color)
  expect tab.color_at(map, 324.0, 275.0).b > 100

  // A separate program has -100°, 170° flipping in step 49. This pixel is within a degree of it.
  corner = tab.color_at(map, 124.0, 30.0)
  expect [47, 48, 49, 50, 51, 52].any(step => corner == solid(color_of(:flips(step))))

  // The map ends at 180°.
  expect tab.color_at(map, 403.0, 200.0).a == 255 and tab.color_at(map, 405.0, 200.0).a == 0
  expect tab.color_at(map, 300.0, 21.0).a == 255 and tab.color_at(map, 300.0, 19.0).a == 0
}

test "on the finished map, the long test changes the color of the lucky points, and of no others" {
  set_time_limit(240s)
  tab = open_page()
  tab.click("Pause")
  places = [(100.0, 75.0), (-20.0, 30.0), (150.0, -60.0), (-100.0, 170.0), (58.0, 106.0)]
  var pictures = List<List<TestColor>>()
  for _ in 0..3 {
    finish_map(tab)
    wait(200ms)
    pictures.push(places.map(((upper, lower)) => tab.color_at(map, 224.0 + upper, 200.0 - lower)))
    tab.press("t")
  }

  [short, long, back] = pictures else panic("there are three")
  expect short[0] == solid(outlasts_color) and is_hatched(short[1]) and long[..4] == short[..4]
  expect short[4] == solid(outlasts_color) and is_late_shade(long[4]) and back == short
}

// Where the mark for an angle is, along the bottom ruler and down the left one.
fn marks_for(tab: BrowserTab, label: Str) -> (F64, F64) {
  across = tab.bounding_box(css(".across span", text: label))
  upward = tab.bounding_box(css(".upward span", text: label))
  ((across.x + across.width / 2.0).round(), (upward.y + upward.height / 2.0).round())
}

test "the map and its rulers follow a drag, until it's let go" {
  set_time_limit(120s)
  tab = open_page()
  expect tab.texts(css(".across span")) == ["-180°", "-90°", "0°", "90°", "180°"]
  expect marks_for(tab, "90°") == (314.0, 110.0)
  tab.point_at(map, 200.0, 200.0)
  tab.pointer_down()
  tab.point_at(map, 120.0, 250.0)
  tab.pointer_up()
  tab.point_at(map, 100.0, 100.0)
  expect marks_for(tab, "90°") == (234.0, 160.0)
  wait(500ms)
  expect is_hatched(tab.color_at(map, 144.0, 250.0)) and tab.color_at(map, 330.0, 200.0).a == 0
}

test "a double click zooms in about the pointer, and the buttons go back out"
    with Crew = NoCrew {} {
  tab = open_page()
  tab.point_at(map, 314.0, 110.0)
  tab.double_click(map)
  wait(1s)
  expect magnification(tab) == "Zoom ×4" and marks_for(tab, "90°") == (314.0, 110.0)
  tab.click("Zoom out")
  wait(1s)
  expect magnification(tab) == "Zoom ×2"
  tab.click("Show all")
  wait(1s)
  expect magnification(tab) == "Zoom ×1" and marks_for(tab, "0°") == (224.0, 200.0)
}

test "quick presses of a zoom button add up, and the wheel and the keys zoom too"
    with Crew = NoCrew {} {
  tab = open_page()
  for _ in 0..4 { tab.click("Zoom in") }
  wait(1s)
  expect magnification(tab) == "Zoom ×16"
  tab.scroll_by(map, 0.0, 100.0)
  expect magnification(tab) is not "Zoom ×16" | "Zoom ×1"
  tab.press_in(map, "0")
  expect magnification(tab) == "Zoom ×1"
  tab.press_in(map, "right")
  expect marks_for(tab, "0°") == (179.0, 200.0)
}

test "a drag takes over from a glide" with Crew = NoCrew {} {
  tab = open_page()
  tab.click("Visit Lotus")
  wait(400ms)
  tab.point_at(map, 200.0, 200.0)
  tab.pointer_down()
  tab.point_at(map, 120.0, 250.0)
  tab.pointer_up()
  held = magnification(tab)
  wait(3s)
  expect magnification(tab) == held and held is not "Zoom ×1" | "Zoom ×133"
}

test "a pinch zooms, and one that's interrupted leaves nothing held" with Crew = NoCrew {} {
  tab = open_page()
  tab.finger_down(map, 204.0, 200.0, finger: 1)
  tab.finger_down(map, 244.0, 200.0, finger: 2)
  tab.finger_move(map, 324.0, 200.0, finger: 2)
  expect magnification(tab) == "Zoom ×3" and tab.count(css(".dragging")) == 1
  tab.cancel_touch()
  expect magnification(tab) == "Zoom ×3" and tab.count(css(".dragging")) == 0
}

// The map is worked out in Wasm, the readout in JavaScript and this test's answers natively. A
// swing that flips so late would show up a difference in the last bit of any step.
test "in deep chaos, the map and the readout agree on each release" {
  set_time_limit(180s)

  // In this view each point of the map is one pixel, which is 45/1024 of a degree.
  tab = open_page("/?swing=98.4375_109.6875_17578125000")
  wait(2s)
  finish_map(tab)
  wait(200ms)
  var late_flips = 0
  for i in 0..20 {
    (x, y) = (30.5 + 19.0 * F64(i), 370.5 - 17.0 * F64(i))
    release = Release.from_degrees(
      98.4375 + (x - 224.0) * 45.0 / 1024.0,
      109.6875 - (y - 200.0) * 45.0 / 1024.0,
    )
    fate = fate_of(release, :short)
    expect tab.color_at(map, x, y) == solid(color_of(fate))
    if fate is :flips(step) and seconds(step) > 18.0 {
      late_flips += 1
      enter_angles(tab, angle_text(release.upper), angle_text(release.lower))
      expect text_of(tab, ".fate h2") == "Flips after {seconds(step).to_fixed(2)} s"
    }
  }

  expect late_flips >= 2
}
