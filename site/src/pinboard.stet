// The pins that are kept in this browser.
import storage
import widgets/toasts

import ./probe
import ./rules/camera { Viewport }
import ./rules/pins { Board, Pin, Unsaved }
import ./rules/release { Release }
import ./rules/salvage { Salvage, salvage, undamaged_board }
import ./rules/wording { damage_notice, kind_name, undo_refusal }

const storage_key = "map-of-every-swing.pins"

fn as_it_is(text: Str) -> Text? { text }

// Unlike `:local`, the area `:unsent` outlasts a browser that's killed. Pins that an older build
// left in `:local` stand in until the first change, which takes them along.
live older_text =
  storage.slot(storage_key, "", from_text: as_it_is, on.outside_change: report_damage())

live newer_text = storage.slot(
  storage_key,
  "",
  from_text: as_it_is,
  area: :unsent,
  on.outside_change: report_damage(),
)

live readable = (@newer_text.found else @older_text.found).map(text => salvage(text))
  else Salvage {}

// The pins are written through this slot, which refuses damaged text, and so first sets it aside
// under a key of its own. They aren't read from it, since it stops hearing other tabs once a save
// has failed.
live writer =
  storage.slot(storage_key, Board(), from_text: undamaged_board, area: :unsent, shows_notice: false)

var unsaved: Unsaved? = none
live board = with_changes(@readable.board, @unsaved)

fn with_changes(take saved: Board, changes: Unsaved?) -> Board {
  if changes is some(pending) { saved.merge(pending) }
  saved
}

pub live pins = @board.pins

// The pin whose swing is being watched.
pub live playing = @board.pin_at(probe.spot.release)

task check_on_opening { report_damage() }

fn report_damage() {
  if damage_notice(@readable) is some(text) { toasts.show(text, kind: :warning, duration: 0s) }
}

fn change<R: Owned>(make_change: pure fn(edit Board) -> R) -> R {
  // A tab that was asleep may not have heard of another's pins, or of some damage.
  @older_text.read_again()
  @newer_text.read_again()
  var edited = copy @board
  answer = make_change(edit edited)
  save(edited)
  answer
}

// Only what reads back from the browser counts as saved.
fn save(edited: Board) {
  if edited != @readable.board {
    @writer.set(edited)
    @newer_text.read_again()
  }

  if edited == @readable.board {
    @unsaved = none
    report_unsaved.stop()
  } else {
    @unsaved = Unsaved { before: @readable.board, after: edited }
    report_unsaved()
  }
}

// A slot's own notice doesn't come back once it's dismissed. This one does, at the next change.
action report_unsaved() {
  skip if running

  text = "Your changes couldn't be saved on this device."
  while await toasts.show_with_button(text, "Try again", kind: :error, duration: 0s) {
    change(_ => {})
  }
}

pub fn pin_watched_spot() {
  (spot, name) = (probe.spot, kind_name(probe.verdict))
  change(latest => latest.add(spot, name))
  probe.keep(spot)
}

pub fn rename(release: Release, name: Str) { change(latest => latest.rename(release, name)) }

pub action remove(release: Release) {
  overlap if running

  pin = change(latest => latest.remove(release)) else return
  if not await toasts.show_with_button("Pin {pin.number} removed", "Undo") { return }
  if change(latest => latest.restore(pin)) is some(rival) {
    toasts.show(undo_refusal(pin, rival), kind: :warning, duration: 0s)
  }
}

// A marker's head is this many pixels above its point, and can be clicked from this far away.
const marker_height = 17.0
const marker_reach = 11.0

// Where markers overlap, the newest is on top.
pub fn marker_at(viewport: Viewport, x: F64, y: F64) -> Pin? {
  @pins.last_where(pin => {
    viewport.pixel_of(pin.spot.release) is some((pin_x, pin_y))
      and (x - pin_x).hypot(y - pin_y + marker_height) <= marker_reach
  })
}
