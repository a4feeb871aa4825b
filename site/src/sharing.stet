// Links that lead to one exact swing, and to the test that it was seen under.
import browser
import router
import widgets/toasts

import ./navigation
import ./probe
import ./rules/camera { Camera }
import ./rules/fate { Test }
import ./rules/link { link_text, parse_link }
import ./test_switch

task follow_link {
  if router.query("test") == "{Test.long.seconds}" { test_switch.set(:long) }
  text = router.query("swing") else return
  if parse_link(text) is some(spot) {
    probe.choose_and_restart(spot)
    navigation.fly_to(Camera.over(spot.release, spot.span))
  } else {
    toasts.show("That link doesn't lead to a swing, so here's the whole map.", kind: :warning)
  }
}

pub action copy_link() {
  skip if running

  ending = if test_switch.test == :long { "&test={test_switch.test.seconds}" } else { "" }
  query = "swing={link_text(probe.spot)}{ending}"
  address = "{window.location.origin}{window.location.pathname}?{query}"
  if await Clipboard.write(address) {
    toasts.show("Copied a link to this swing.", kind: :success)
  } else {
    toasts.show(
      "This browser wouldn't copy the link, which is {address}",
      kind: :error,
      duration: 0s,
    )
  }
}
