import test_tabs { BrowserTab, css, open_blank_tab, wait }

import ./helpers { NoCrew, angles, enter_angles, map, open_large_page, open_page, pin_at, text_of }

with test_tabs

test "README.md's example finds a loop, pins it and replays it" with Crew = NoCrew {} {
  tab = open_large_page()
  enter_angles(tab, "100", "75")
  expect text_of(tab, ".fate h2") == "Outlasts the 30 s test"
  tab.click("Find a loop")
  wait(1s)
  expect angles(tab) == ("99.101771027", "77.207873391")
  expect text_of(tab, ".fate p") == "Repeats every 3.03 s, tracing one clean figure."
  tab.click("Pin this swing")
  expect text_of(tab, ".pins li") == "Loop Repeats in 3.0 s 1"
  tab.reload()
  tab.click("Replay pin 1")
  expect angles(tab) == ("99.101771027", "77.207873391")
}

test "on a phone, the map and the pendulums fit the first screen" with Crew = NoCrew {} {
  tab = open_blank_tab()
  tab.add_touch_screen()
  tab.resize(390, 800)
  tab.visit("/")
  expect not tab.overflows_horizontally(css("html"))
  stage = tab.bounding_box(css(".stage"))
  expect tab.bounding_box(css("#map")).height > 350.0 and stage.y + stage.height <= 800.0

  tab.tap("Visit Moth")
  expect angles(tab).0 == "54.351669937" and tab.bounding_box(css("#stage")).y > -1.0
}

fn expect_room_for_map(tab: BrowserTab) {
  box = tab.bounding_box(map)
  expect box.width >= 200.0 and box.height >= 100.0
  expect not tab.overflows_horizontally(css("html, .panel"))
}

test "in a tiny window, a spot can be chosen and pinned, and the pin opened" with Crew = NoCrew {} {
  (width, height) = each((320, 180), (320, 256), (480, 270))
  tab = open_page()
  tab.resize(width, height)
  expect_room_for_map(tab)
  tab.click(map)
  tab.click("Pin this swing")
  tab.click("Open pin 1")
  expect text_of(tab, "dialog p") == "Released at 0°, 0° | Too little energy to flip."
  tab.click("Remove pin")
  tab.click("Undo")
  expect text_of(tab, ".pin") == "1"
  expect_room_for_map(tab)
}

// A pointer has to be able to reach it, and all of it has to be in the window then.
fn expect_in_reach(tab: BrowserTab, control: Str, width: Int, height: Int) {
  tab.hover(control)
  box = tab.bounding_box(control)
  expect box.x > -1.0 and box.x + box.width < F64(width) + 1.0
  expect box.y > -1.0 and box.y + box.height < F64(height) + 1.0
}

// These are on both sides of each size at which the layout changes.
test "any window from 320 by 180 up has room for the map and its buttons" with Crew = NoCrew {} {
  set_time_limit(180s)
  width = each(320, 400, 567, 568, 720, 721, 1280)
  tab = open_page()
  tab.click("Pause")
  for height in [180, 239, 240, 290, 320, 321, 400, 401, 500, 568, 720] {
    tab.resize(width, height)
    expect_room_for_map(tab)
    frame = tab.bounding_box(map)
    for button in tab.bounding_boxes(css(".zoom button")) {
      expect button.y >= frame.y and not button.overlaps(tab.bounding_box(css(".magnification")))
    }
  }
}

test "every control can be reached in the smallest window of each layout" with Crew = NoCrew {} {
  set_time_limit(180s)
  (width, height) = each((320, 180), (320, 320), (568, 240), (721, 180), (721, 240))
  tab = open_page()
  tab.click("Pin this swing")
  tab.resize(width, height)
  for (opener, controls) in [
    ("Pause", "Zoom in,Zoom out,Show all,Play,Replay,4× speed,Upper arm,Lower arm,Copy a link"),
    ("Long test", "Long test"),
    ("Known islands", "Find a loop,Pinned,Visit Wings,Visit Moth"),
    ("How it works", "Close"),
    ("Close", "Your figures (1)"),
    ("Your figures (1)", "Replay pin 1"),
    ("Open pin 1", "Name,Close,Save as SVG"),
    ("Remove pin", "Undo,Dismiss"),
  ] {
    tab.click(opener)
    for control in controls.split(',') { expect_in_reach(tab, control, width, height) }
    expect not tab.overflows_horizontally(css("html, dialog"))
  }
}

test "the angles aren't hidden behind the pendulums when the keyboard goes back to them"
    with Crew = NoCrew {} {
  tab = open_page()
  tab.resize(1000, 700)
  tab.focus("Visit Moth")
  tab.scroll_by("Visit Moth", 0.0, 1000.0)
  wait(1s)
  tab.focus("Pin this swing")
  tab.press("shift+tab")
  expect tab.is_focused("Lower arm")
  expect not tab.bounding_box("Lower arm").overlaps(tab.bounding_box(css(".stage")))
}

test "each control can be seen when the keyboard reaches it, in each layout" with Crew = NoCrew {} {
  set_time_limit(120s)
  tab = open_page()
  for i in 0..9 { pin_at(tab, 30.0 * F64(i) - 120.0, 20.0) }
  (width, height) = each((1000, 700), (1400, 900), (800, 456), (390, 800))
  tab.resize(width, height)
  tab.focus("Open pin 1")
  var stops = 0
  while not tab.is_focused("4× speed") {
    control = tab.bounding_box(css(":focus"))
    expect not control.overlaps(tab.bounding_box(css(".stage")))
    expect control.y < F64(height) and control.y + control.height > 0.0
    tab.press("shift+tab")
    stops += 1
  }

  expect stops > 18
}

test "the switch is in reach, and what the long test says is whole" with Crew = NoCrew {} {
  set_time_limit(180s)
  (width, height) = each((1280, 720), (390, 800), (320, 180), (568, 240), (732, 400))
  tab = open_page()
  tab.click("Visit Moth")
  tab.click("Pause")
  tab.resize(width, height)
  expect_in_reach(tab, "Long test", width, height)
  tab.focus("Play")
  for _ in 0..3 {
    if not tab.is_focused("Long test") { tab.press("shift+tab") }
  }

  tab.press("space")
  expect tab.is_checked("Long test") and text_of(tab, ".fate p").ends_with("until 236.6 s.")
  expect_room_for_map(tab)
  expect not tab.overflows_horizontally(css(".legend, .fate, .tile, .tile small"))
  legend = tab.bounding_box(css(".legend"))
  switch = tab.bounding_box(css(".legend label"))
  for part in tab.bounding_boxes(css(".legend li, .legend small")) {
    expect legend.x <= part.x and part.x + part.width <= legend.x + legend.width
    expect legend.y <= part.y and part.y + part.height <= legend.y + legend.height
    expect not part.overlaps(switch)
  }
}

test "a notice with a long word in it fits the smallest window" with Crew = NoCrew {} {
  tab = open_page()
  tab.resize(320, 180)
  tab.click("Pin this swing")
  tab.click("Open pin 1")
  tab.type("Name", "W".repeat(40))
  for button in ["Remove pin", "Pin this swing", "Undo"] { tab.click(button) }
  expect not tab.overflows_horizontally(css(".toast"))
  for part in [css(".toast"), "Dismiss"] { expect_in_reach(tab, part, 320, 180) }
}

test "every canvas has the screen's own pixels, through any changes of size and density"
    with Crew = NoCrew {} {
  // Nothing is moving, so there's no other reason to paint.
  tab = open_page()
  tab.click("Pause")
  for (width, density) in [(800, 2.0), (800, 1.5), (900, 1.5), (900, 1.0), (800, 3.0), (800, 2.0)] {
    tab.resize(width, 456, pixel_ratio: density)
    wait(500ms)
    expect tab.count(css("canvas")) == 2
    for canvas in [css("#map"), css("#stage")] {
      box = tab.bounding_box(canvas)
      pixels = ["width", "height"].map(side => tab.attribute(canvas, side)?.to_float())
      expect pixels == [box.width, box.height].map(side => some((side.round() * density).round()))
    }
  }
}

test "nothing panics, whatever is pressed" with Crew = NoCrew {} {
  set_time_limit(120s)
  tab = open_page()
  tab.run_random_steps(80)
}
