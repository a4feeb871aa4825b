// How the page puts a swing's outcome into words.
import ./fate { Fate, Test, seconds }
import ./pins { Pin }
import ./salvage { Salvage }

pub fn headline(fate: Fate) -> Text {
  match fate {
    :too_low => "Too little energy to flip"
    :outlasts => "Outlasts the {Test.short.seconds} s test"
    :flips(step) => "Flips after {seconds(step).to_fixed(2)} s"
  }
}

pub fn period_text(period: F64) -> Text { "Repeats every {period.to_fixed(2)} s" }

pub fn explanation(fate: Fate, period: F64?) -> Text {
  if period is some(time) { return "{period_text(time)}, tracing one clean figure." }
  match fate {
    :too_low => "It could swing forever and never get over the top."
    :outlasts => "It has the energy, so it might still flip later."
    :flips(_) => "That's when its lower arm first goes over the top."
  }
}

// The same in a few words, for under a figure.
pub fn caption(fate: Fate, period: F64?) -> Text {
  if period is some(time) { return "Repeats in {time.to_fixed(1)} s" }
  match fate {
    :too_low => "Too low to flip"
    :outlasts => "Outlasts the test"
    :flips(step) => "Flips at {seconds(step).to_fixed(1)} s"
  }
}

// What a new pin is called.
pub table kind_name(fate: Fate, period: F64?) -> Literal {
  _         | some(_) => "Loop"
  :too_low  | _       => "Lowland"
  :outlasts | _       => "Island"
  :flips(_) | _       => "Tumble"
}

// There's none if nothing was damaged.
pub fn damage_notice(found: Salvage) -> Text? {
  claim (result is none) == (found.unread == 0 and not found.is_broken)

  unread = "{found.unread.with_noun("saved pin", "saved pins")} couldn't be read."
  if not found.is_broken {
    return if found.unread == 0 { none } else { unread }
  }

  if found.board.pins.is_empty() { return "The saved pins couldn't be read." }
  if found.unread == 0 {
    "The saved pins are damaged, so some may be missing."
  } else {
    "At least {unread}"
  }
}

// Why a removal couldn't be undone. Only a board that was started afresh uses a number again.
pub fn undo_refusal(removed: Pin, rival: Pin) -> Text {
  name = if removed.name.is_blank() { "Pin {removed.number}" } else { "\"{removed.name}\"" }
  swing = if rival.spot.release == removed.spot.release { "that" } else { "another" }
  "{name} wasn't put back, since {swing} swing is now pin {rival.number}."
}

expect headline(:flips(259)) == "Flips after 2.16 s"
