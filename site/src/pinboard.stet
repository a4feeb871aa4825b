// The explorer's pins, and what she can do with them. pin_store.stet keeps them.
import widgets/toasts

import ./pin_store
import ./probe
import ./rules/release { Release }
import ./rules/wording { kind_name, undo_refusal }

pub live pins = pin_store.board.pins

// The pin whose swing is being watched.
pub live playing = pin_store.board.pin_at(probe.spot.release)

pub fn pin_watched_spot() {
  (spot, name) = (probe.spot, kind_name(probe.verdict))
  pin_store.change(board => board.add(spot, name))
  probe.choose_without_restart(spot)
}

pub fn rename(release: Release, name: Str) {
  pin_store.change(board => board.rename(release, name))
}

pub action remove(release: Release) {
  overlap if running

  pin = pin_store.change(board => board.remove(release)) else return
  if not await toasts.show_with_button("Pin {pin.number} removed", "Undo") { return }
  if pin_store.change(board => board.restore(pin)) is some(rival) {
    toasts.show(undo_refusal(pin, rival), kind: :warning, duration: 0s)
  }
}
