// The pins that are kept in this browser.
import storage
import widgets/toasts

import ./probe
import ./rules/camera { Viewport }
import ./rules/pins { Board, Pin }
import ./rules/salvage { Salvage, salvage, undamaged_board }
import ./rules/wording { damage_notice, kind_name, undo_refusal }

const storage_key = "map-of-every-swing.pins"

fn as_it_is(text: Str) -> Text? { text }

// Unlike `:local`, the area `:unsent` outlasts a browser that's killed. Pins that an older build
// left in `:local` stand in until the first change, which takes them along.
live older_text =
  storage.slot(storage_key, "", from_text: as_it_is, on.outside_change: report_damage())

live newer_text = storage.slot(
  storage_key,
  "",
  from_text: as_it_is,
  area: :unsent,
  on.outside_change: report_damage(),
)

live readable = (@newer_text.found else @older_text.found).map(text => salvage(text))
  else Salvage {}

// This slot refuses damaged text, and so sets it aside under a key of its own when it next saves.
live saved = storage.slot(storage_key, @readable.board, from_text: undamaged_board, area: :unsent)

// Until then, the pins that can be read stand in, unless the slot holds a change that wasn't saved.
live salvaged = if @saved.is_unreadable and not @saved.has_failed { @readable.board } else { none }
live board = @salvaged else @saved.value

pub live pins = @board.pins

// The pin whose swing is being watched.
pub live playing = @board.pin_at(probe.spot.release)

task check_on_opening { report_damage() }

fn report_damage() {
  if damage_notice(@readable) is some(text) { toasts.show(text, kind: :warning, duration: 0s) }
}

fn change<R: Owned>(make_change: pure fn(edit Board) -> R) -> R {
  // A tab that was asleep may not have heard of some damage yet.
  @older_text.read_again()
  @newer_text.read_again()
  @saved.read_again()
  stand_in = @salvaged
  @saved.change(latest => {
    if stand_in is some(whole) { latest = whole }
    make_change(edit latest)
  })
}

pub fn pin_watched_spot() {
  (spot, name) = (probe.spot, kind_name(probe.verdict))
  change(latest => latest.add(spot, name))
  probe.keep(spot)
}

pub fn rename(number: Int, name: Str) { change(latest => latest.rename(number, name)) }

pub action remove(pin: Pin) {
  overlap if running

  change(latest => latest.remove(pin.number))
  if not await toasts.show_with_button("Pin {pin.number} removed", "Undo") { return }
  if change(latest => latest.restore(pin)) is some(rival) {
    toasts.show(undo_refusal(pin, rival), kind: :warning, duration: 0s)
  }
}

// A marker's head is this many pixels above its point, and can be clicked from this far away.
const marker_height = 17.0
const marker_reach = 11.0

// Where markers overlap, the newest is on top.
pub fn marker_at(viewport: Viewport, x: F64, y: F64) -> Pin? {
  @pins.last_where(pin => {
    viewport.pixel_of(pin.spot.release) is some((pin_x, pin_y))
      and (x - pin_x).hypot(y - pin_y + marker_height) <= marker_reach
  })
}
