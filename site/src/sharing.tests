import test_tabs { wait }

import ./crew { Crew }
import ./helpers {
  NoCrew, angles, copied_swing, enter_angles, magnification, notices, open_large_page, open_page,
  text_of,
}

with test_tabs
with Crew = NoCrew {}

test "a copied link opens the same swing at the same zoom" {
  tab = open_page()
  tab.click("Zoom in")
  wait(1s)
  enter_angles(tab, "-12.000000001", "64.5")
  tab.click("Copy a link")
  expect notices(tab) == "Copied a link to this swing."
  (_, some(query)) = (tab.copied() else "").cut('?') else panic("the link has a query")
  friend = open_page("/?{query}")
  wait(3s)
  expect angles(friend) == ("-12.000000001", "64.5") and magnification(friend) == "Zoom ×2"
}

test "a damaged link says so" {
  tab = open_page(each("/?swing=12_oops", "/?swing=1%C2%B030_5_9000", "/?swing=5_%C2%B045_9000"))
  expect tab.is_visible("That link doesn't lead to a swing, so here's the whole map.")
  expect magnification(tab) == "Zoom ×1"
}

test "a link can lead to the closest zoom, from which the map only zooms out" {
  tab = open_large_page("/?swing=100_75_8000")
  wait(5s)
  expect magnification(tab) == "Zoom ×50,000,000" and tab.is_disabled("Zoom in")
  tab.click("Zoom out")
  wait(1s)
  expect magnification(tab) == "Zoom ×25,000,000" and tab.is_enabled("Zoom in")
}

test "a link may have any zoom within the map's limits, and is damaged beyond them" {
  refusal = "That link doesn't lead to a swing, so here's the whole map."
  (span, zoom, notice) = each(
    (250_000_000_000, "Zoom ×1.6", ""),
    (7999, "Zoom ×1", refusal),
    (400_000_000_001, "Zoom ×1", refusal),
  )
  tab = open_large_page("/?swing=100_75_{span}")
  wait(2s)
  expect magnification(tab) == zoom and notices(tab) == notice
}

test "a link has the long test for just as long as the switch is on" {
  tab = open_page("/?swing=100_75_1562500000&test=300")
  expect tab.is_checked("Long test") and text_of(tab, ".fate h2") == "Outlasts the 300 s test"
  wait(3s)
  expect copied_swing(tab) == "100_75_1562500000&test=300"
  tab.press("t")
  expect copied_swing(tab) == "100_75_1562500000"
}

test "any other test in a link opens the same swing with the switch off" {
  ending = each("", "&test=7", "&test=30", "&test=", "&test=0300", "&test=3000")
  tab = open_page("/?swing=100_75_1562500000{ending}")
  expect not tab.is_checked("Long test") and angles(tab) == ("100", "75") and notices(tab) == ""
}

test "a link's test holds even if its swing is missing or damaged" {
  expect open_page(each("/?test=300", "/?swing=12_oops&test=300")).is_checked("Long test")
}
