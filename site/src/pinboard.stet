// The pins that are kept in this browser.
import storage
import widgets/toasts

import ./probe
import ./rules/camera { Viewport }
import ./rules/pins { Board, Pin }
import ./rules/wording { kind_name }

// Unlike `:local`, the area `:unsent` outlasts a browser that's killed. Pins that an older build
// left in `:local` stand in until the first change, which takes them along.
live from_older_build = storage.slot("map-of-every-swing.pins", Board())
live saved = storage.slot("map-of-every-swing.pins", @from_older_build.value, area: :unsent)

pub live pins = @saved.value.pins

// The pin whose swing is being watched.
pub live playing = @saved.value.pin_at(probe.spot.release)

pub fn pin_watched_spot() {
  (spot, name) = (probe.spot, kind_name(probe.fate, probe.period))
  @saved.change(board => board.add(spot, name))
  probe.keep(spot)
}

pub fn rename(number: Int, name: Str) { @saved.change(board => board.rename(number, name)) }

pub action remove(pin: Pin) {
  overlap if running

  @saved.change(board => board.remove(pin.number))
  if await toasts.show_with_button("Pin {pin.number} removed", "Undo") {
    @saved.change(board => board.restore(pin))
  }
}

// A marker's head is this many pixels above its point, and can be clicked from this far away.
const marker_height = 17.0
const marker_reach = 11.0

// Where markers overlap, the newest is on top.
pub fn marker_at(viewport: Viewport, x: F64, y: F64) -> Pin? {
  @pins.last_where(pin => {
    viewport.pixel_of(pin.spot.release) is some((pin_x, pin_y))
      and (x - pin_x).hypot(y - pin_y + marker_height) <= marker_reach
  })
}
