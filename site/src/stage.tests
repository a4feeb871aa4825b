import test_tabs { css, open_blank_tab, wait }

import ./crew { Crew }
import ./helpers {
  NoCrew, click_at, enter_angles, hover_at, leave_map, open_large_page, open_page, stage_color,
  text_of, white,
}
import ./rules/camera { widest_span }
import ./rules/fate { fate_of }
import ./rules/flock { Flock }
import ./rules/pendulum { Point, Pose }
import ./rules/release { Release }
import ./rules/spot { Spot }
import ./rules/swing { Swing }

with test_tabs
with Crew = NoCrew {}

// The places in these tests are from a separate program, which used the textbook's equations.
test "the white pendulum starts at the cursor's angles, and swings from there" {
  tab = open_page()
  tab.click("Pause")
  hover_at(tab, 150.0, -60.0)
  wait(200ms)
  expect stage_color(tab, 0.5, -0.866) == white and stage_color(tab, -0.366, -0.366) == white
  click_at(tab, 150.0, -60.0)
  tab.click("Play")
  wait(1s)
  tab.click("Pause")
  expect text_of(tab, ".clock") == "1.0 s"
  expect stage_color(tab, 0.763, 1.205) == white and stage_color(tab, -0.366, -0.366) != white

  // Its golden trail goes through where the tip was at half a second.
  trail = stage_color(tab, 0.363, 0.281)
  expect trail.a > 0 and trail.r > trail.g > trail.b and stage_color(tab, -0.363, 0.281).a == 0
}

test "in the chaos they scatter and flip, and in the lowland they stay together" {
  tab = open_page()
  hover_at(tab, 120.0, 120.0)
  expect text_of(tab, ".harmony, .tally") == "All fifteen together | 0 of 15 flipped"
  expect tab.count(css(".dots span")) == 15 and tab.count(css(".dots i")) == 0
  wait(20s)
  samples = Spot { release: Release.from_degrees(120.0, 120.0), span: widest_span }.samples()
  expect samples.count(sample => fate_of(sample, :short) is :flips(step) and step <= 20 * 120) == 14
  expect text_of(tab, ".harmony, .tally") == "Scattered | 14 of 15 flipped"
  expect tab.count(css(".dots i")) == 14
  for sample in samples {
    var swing = Swing(sample)
    for _ in 0..20 * 120 { swing.step() }
    expect stage_color(tab, swing.pose.tip().right, swing.pose.tip().down).a > 128
  }

  hover_at(tab, 5.0, 7.0)
  wait(5s)
  expect text_of(tab, ".harmony, .tally") == "All fifteen together | 0 of 15 flipped"
  expect tab.count(css(".dots .hatched")) == 15
}

test "in the chaos they're together at first, then drift apart, and then are scattered" {
  tab = open_large_page()
  enter_angles(tab, "120", "120")
  tab.click("Replay")
  wait(1s)
  expect text_of(tab, ".harmony, .clock") == "All fifteen together | 1.0 s"
  wait(2s)
  expect text_of(tab, ".harmony, .clock") == "Drifting apart | 3.0 s"
  wait(2s)
  expect text_of(tab, ".harmony, .clock") == "Scattered | 5.0 s"
}

test "each of the fifteen is drawn" {
  tab = open_page()
  hover_at(tab, 120.0, 120.0)
  var flock = Flock(Spot { release: Release.from_degrees(120.0, 120.0), span: widest_span })
  var seen = Set<Int>()
  for _ in 0..20 {
    wait(1s)
    flock.advance(1.0)

    // A tip that's well clear of the others can't be taken for one of them.
    for i, swing in flock.swings {
      tip = swing.pose.tip()
      if seen.has(i) or flock.swings.count(other => is_close(other.pose, tip)) > 1 { continue }
      expect stage_color(tab, tip.right, tip.down).a > 128
      seen.add(i)
    }
  }

  expect seen.size == 15
}

// Whether any part of a pendulum could be drawn over this place.
fn is_close(pose: Pose, place: Point) -> Bool {
  any tenth in 0..=10 {
    share = F64(tenth) / 10.0
    upper = Point { right: share * pose.upper.right, down: share * pose.upper.down }
    lower = Point {
      right: pose.upper.right + share * pose.lower.right,
      down: pose.upper.down + share * pose.lower.down,
    }

    min(upper.distance_to(place), lower.distance_to(place)) < 0.15
  }
}

test "off the map, the pendulums go back to the spot that was clicked" {
  tab = open_page()
  tab.click("Pause")
  click_at(tab, 90.0, 0.0)
  hover_at(tab, -90.0, 0.0)
  wait(200ms)
  expect stage_color(tab, -1.0, 1.0) == white and tab.count(css(".ring")) == 2
  leave_map(tab)
  wait(200ms)
  expect stage_color(tab, 1.0, 1.0) == white and stage_color(tab, -1.0, 1.0).a == 0
  ring = tab.bounding_box(css(".ring"))
  expect (ring.x, ring.y, ring.width) == (310.0, 196.0, 8.0)
}

test "the clock obeys pause, replay and speed, and stands still while the tab is hidden" {
  tab = open_page()
  wait(1s)
  tab.click("Replay")
  wait(2s)
  tab.click("Pause")
  wait(1s)
  expect text_of(tab, ".clock") == "2.0 s"
  tab.click("Replay")
  tab.click("4× speed")
  wait(1s)
  expect text_of(tab, ".clock") == "4.0 s"
  tab.hide()
  wait(1m)
  tab.show()
  wait(100ms)
  expect text_of(tab, ".clock").starts_with("4.")
}

test "for someone who wants less motion, nothing moves until it's asked to" {
  tab = open_blank_tab()
  tab.set_reduced_motion(true)
  tab.visit("/")
  wait(1s)
  expect text_of(tab, ".clock") == "0.0 s" and tab.is_visible("Play")
}

test "no dot turns gold before the chosen test is over" {
  set_time_limit(180s)
  gold = css(`.dots i[style*="255, 190, 70"]`)
  tab = open_page("/?swing=100_75_1562500000&test=300")
  wait(100ms)
  tab.click("Replay")
  wait(31s)
  expect text_of(tab, ".clock") == "31.0 s" and tab.count(css(".dots i")) == 0
  tab.press("t")
  expect tab.count(gold) == 15
  wait(1s)
  tab.press("t")
  expect text_of(tab, ".clock") == "32.0 s" and tab.count(css(".dots i")) == 0
  tab.click("4× speed")
  wait(66_900ms)
  expect text_of(tab, ".clock") == "299.6 s" and tab.count(css(".dots i")) == 0
  wait(200ms)
  expect tab.count(gold) == 15
}
