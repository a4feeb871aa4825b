import test_tabs { css, wait }

import ./crew { Crew }
import ./helpers {
  NoCrew, angles, chosen_pixel, click_at, enter_angles, hover_at, is_gold, leave_map, magnification,
  notices, open_large_page, open_page, text_of,
}

with test_tabs
with Crew = NoCrew {}

test "it gives the angles and the fate under the cursor" {
  tab = open_page()
  hover_at(tab, 150.0, -60.0)
  expect angles(tab) == ("150", "-60") and text_of(tab, ".fate h2") == "Flips after 2.16 s"
  expect tab.attribute(css(".fate i"), "style") == "background-color: rgb(48, 48, 147);"
  hover_at(tab, 100.0, 75.0)
  expect text_of(tab, ".fate")
    == "Outlasts the 30 s test It has the energy, so it might still flip later."
  hover_at(tab, 70.0, 70.0)
  expect text_of(tab, ".fate h2") == "Too little energy to flip"
}

test "typed angles are kept to the last digit, and brought into view" {
  tab = open_page()
  for _ in 0..3 { tab.click("Zoom in") }
  wait(1s)
  enter_angles(tab, "135.000000001", "30")
  expect angles(tab) == ("135.000000001", "30") and text_of(tab, ".fate h2") == "Flips after 1.49 s"
  wait(3s)
  ring = tab.bounding_box(css(".ring"))
  expect (ring.x.round(), ring.y.round()) == (220.0, 196.0)
}

test "an angle that's off the map is refused, and Escape drops a half-typed one" {
  tab = open_page()
  click_at(tab, 150.0, -60.0)
  enter_angles(tab, "181", "-60")
  expect tab.is_visible("An angle is a number of degrees from -180 to 180.")
  tab.type("Upper arm", "12")
  hover_at(tab, 10.0, 10.0)
  expect angles(tab) == ("12", "10")
  tab.press("escape")
  leave_map(tab)
  expect angles(tab) == ("150", "-60")
}

test "a typed angle is rounded to the nearest billionth of a degree, but not onto the map" {
  tab = open_large_page()
  for (typed, kept) in [
    ("1.0000000004", "1"), ("1.0000000006", "1.000000001"), ("179.9999999996", "180"),
  ] {
    enter_angles(tab, typed, "5")
    expect angles(tab) == (kept, "5") and notices(tab) == ""
  }

  enter_angles(tab, "10", "5")
  enter_angles(tab, "180.0000000001", "5")
  expect angles(tab) == ("10", "5")
  expect notices(tab) == "An angle is a number of degrees from -180 to 180."
}

test "a degree sign may only come last" {
  tab = open_page()
  enter_angles(tab, "100", "50")
  for text in ["1°30", "1°2°3", "1.°5", "°45", "45°°"] {
    tab.type("Upper arm", text)
    tab.press("enter")
    expect angles(tab) == ("100", "50")
    expect notices(tab) == "An angle is a number of degrees from -180 to 180."
    tab.click("Dismiss")
    wait(1s)  // Or else the next would be a double click.
  }

  enter_angles(tab, "45°", "−45.5°")
  expect angles(tab) == ("45", "-45.5") and notices(tab) == ""
}

// Starts a glide to Lotus, and types an upper angle this long after. Gives the link to the swing,
// and where it ends up on the map.
fn type_in_glide(upper: Str, delay: Duration) -> (Text?, Text, (F64, F64)) {
  tab = open_page()
  tab.click("Visit Lotus")
  wait(delay)
  tab.type("Upper arm", upper)
  tab.press("enter")
  wait(3s)
  tab.click("Copy a link")
  ending = (tab.copied(), magnification(tab), chosen_pixel(tab))
  tab.close()
  ending
}

test "an angle that's typed during a glide ends up just as if the glide had ended first" {
  set_time_limit(120s)

  // The first is in sight at the end of the glide, and the second only at its start.
  upper = each("118", "100")
  patient = type_in_glide(upper, 3s)
  for delay in [0s, 500ms] { expect type_in_glide(upper, delay) == patient }
}

test "a swing that stops dead, but doesn't repeat for the whole test, is shown like any other" {
  tab = open_page()
  (upper, lower) = each(
    ("83.027066338", "-64.325474198"),  // It leaves its figure after six periods.
    ("47.78523344", "168.280841864"),   // It's back at its start at 12 seconds, but not at 24.
    ("82.849760014", "-66.943832813"),  // It's back at both of its periods, and strays after that.
  )
  enter_angles(tab, upper, lower)
  expect text_of(tab, ".fate")
    == "Outlasts the 30 s test It has the energy, so it might still flip later."
  expect not tab.is_disabled("Find a loop")
  tab.click("Pin this swing")
  expect text_of(tab, ".pins li") == "Island Outlasts the test 1"
}

test "the long test carries on only the swings that outlast the short one" {
  flipped = "That's when its lower arm first goes over the top."
  (outlasts, lucky) = ("Outlasts the 30 s test", "It was only lucky for the first 30 s.")
  low = "Too little energy to flip"
  calm = "Outlasts the 300 s test It has the energy, so it might still flip later."
  tab = open_page()
  for (upper, lower, off, on) in [
    ("-20", "30", low, "{low} It could swing forever and never get over the top."),
    ("150", "-60", "Flips after 2.16 s", "Flips after 2.16 s {flipped}"),
    ("56.248", "120", "Flips after 30.00 s", "Flips after 30.00 s {flipped}"),
    ("49.068", "121.76", outlasts, "Flips after 30.01 s {lucky}"),
    ("58", "106", outlasts, "Flips after 34.62 s {lucky}"),
    ("50.889", "105.876", outlasts, "Flips after 300.00 s {lucky}"),
    ("57.036", "96.057", outlasts, calm),
    ("100", "75", outlasts, calm),
  ] {
    enter_angles(tab, upper, lower)
    before = text_of(tab, ".fate")
    expect text_of(tab, ".fate h2") == off
    tab.click("Long test")
    expect text_of(tab, ".fate") == on
    expect is_gold(tab, ".fate i") == (on == calm)
    expect tab.is_disabled("Find a loop") == on.ends_with(flipped)
    tab.click("Long test")
    expect text_of(tab, ".fate") == before
  }
}

test "a brief loop says when it fails, in place of any other explanation" {
  tab = open_page()
  enter_angles(tab, "58.413741295", "114.082801306")
  expect text_of(tab, ".fate")
    == "Outlasts the 30 s test Repeats every 8.69 s, tracing one clean figure."
  tab.click("Long test")
  expect text_of(tab, ".fate") == "Flips after 70.30 s Repeats every 8.69 s, but only until 60.7 s."
  tab.click("Visit Wings")
  expect text_of(tab, ".fate")
    == "Outlasts the 300 s test Repeats every 8.99 s, tracing one clean figure."
}
