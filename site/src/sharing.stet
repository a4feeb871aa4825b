// Links that lead to one exact swing.
import browser
import router
import widgets/toasts

import ./navigation
import ./probe
import ./rules/camera { Camera }
import ./rules/link { link_text, parse_link }

task follow_link {
  text = router.query("swing") else return
  if parse_link(text) is some(spot) {
    probe.choose(spot)
    navigation.fly_to(Camera.over(spot.release, spot.span))
  } else {
    toasts.show("That link doesn't lead to a swing, so here's the whole map.", kind: :warning)
  }
}

pub action copy_link() {
  skip if running

  address = "{window.location.origin}{window.location.pathname}?swing={link_text(probe.spot)}"
  if await Clipboard.write(address) {
    toasts.show("Copied a link to this swing.", kind: :success)
  } else {
    toasts.show(
      "This browser wouldn't copy the link, which is {address}",
      kind: :error,
      duration: 0s,
    )
  }
}
