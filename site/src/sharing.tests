import test_tabs { wait }

import ./crew { Crew }
import ./helpers { NoCrew, angles, enter_angles, magnification, notices, open_page }

with test_tabs
with Crew = NoCrew {}

test "a copied link opens the same swing at the same zoom" {
  tab = open_page()
  tab.click("Zoom in")
  wait(1s)
  enter_angles(tab, "-12.000000001", "64.5")
  tab.click("Copy a link")
  expect notices(tab) == "Copied a link to this swing."
  (_, some(query)) = (tab.copied() else "").cut('?') else panic("the link has a query")
  friend = open_page("/?{query}")
  wait(3s)
  expect angles(friend) == ("-12.000000001", "64.5") and magnification(friend) == "Zoom ×2"
}

test "a damaged link says so" {
  tab = open_page("/?swing=12_oops")
  expect tab.is_visible("That link doesn't lead to a swing, so here's the whole map.")
  expect magnification(tab) == "Zoom ×1"
}
