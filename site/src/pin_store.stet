// Keeps the pins in this browser, and the same in every tab.
//
// What's shown is what the browser has saved, with any changes that it wouldn't take merged in. A
// change edits that board and saves all of it, and whatever doesn't read back is kept as unsaved.
import storage
import widgets/toasts

import ./rules/pins { Board, Unsaved }
import ./rules/salvage { Salvage, salvage, undamaged_board }
import ./rules/wording { damage_notice }

// Three slots share this key. Two read it, as plain text, so that the sound pins can be salvaged
// from damaged text, which a slot of Boards would refuse whole. The third writes it.
const storage_key = "map-of-every-swing.pins"

fn as_it_is(text: Str) -> Text? { text }

// Older builds saved in the area `:local`. Their pins stand in until this build first saves, which
// takes them along.
live older_build_reader =
  storage.slot(storage_key, "", from_text: as_it_is, on.outside_change: report_damage())

// This build saves in `:unsent`, which unlike `:local` outlasts a browser that's killed.
live reader = storage.slot(
  storage_key,
  "",
  from_text: as_it_is,
  area: :unsent,
  on.outside_change: report_damage(),
)

// Since this slot does refuse damaged text, it sets that aside under a key of its own before it
// writes over it. It can't be the reader too, as it stops hearing other tabs once a save has
// failed.
live writer =
  storage.slot(storage_key, Board(), from_text: undamaged_board, area: :unsent, shows_notice: false)

// The saved pins that can be read, and how many can't.
live saved = (@reader.found else @older_build_reader.found).map(text => salvage(text))
  else Salvage {}

// These are kept as changes, and not as a whole board, so that other tabs' pins go on showing and
// are never saved over.
var unsaved: Unsaved? = none

pub live board = merged(@saved.board, @unsaved)

fn merged(take base: Board, changes: Unsaved?) -> Board {
  if changes is some(pending) { base.merge(pending) }
  base
}

// The one way to change the pins. The change shows whether or not it can be saved.
pub fn change<R: Owned>(make_change: pure fn(edit Board) -> R) -> R {
  var edited = latest_board()
  answer = make_change(edit edited)
  save(edited)
  answer
}

// A tab that was asleep may not have heard of another's pins, or of some damage.
fn latest_board() -> Board {
  @older_build_reader.read_again()
  @reader.read_again()
  @board
}

// Only what reads back from the browser counts as saved.
fn save(wanted: Board) {
  if wanted != @saved.board {
    @writer.set(wanted)
    @reader.read_again()
  }

  if wanted == @saved.board {
    @unsaved = none
    report_unsaved.stop()
  } else {
    @unsaved = Unsaved { before: @saved.board, after: wanted }
    report_unsaved()
  }
}

// A slot's own notice doesn't come back once it's dismissed. This one does, at the next change.
action report_unsaved() {
  skip if running

  text = "Your changes couldn't be saved on this device."
  while await toasts.show_with_button(text, "Try again", kind: :error, duration: 0s) {
    // The board that failed isn't the one to try, since another tab may have saved meanwhile.
    save(latest_board())
  }
}

task check_on_opening { report_damage() }

fn report_damage() {
  if damage_notice(@saved) is some(text) { toasts.show(text, kind: :warning, duration: 0s) }
}
