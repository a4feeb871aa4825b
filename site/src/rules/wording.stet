// How the page puts a swing's outcome into words.
import ./fate { Fate, Test, is_lucky, seconds }
import ./lasting { Repetition, is_lasting }
import ./pins { Pin }
import ./salvage { Salvage }
import ./verdict { Verdict }

pub fn headline(fate: Fate, test: Test) -> Text {
  match fate {
    :too_low => "Too little energy to flip"
    :outlasts => "Outlasts the {test.seconds} s test"
    :flips(step) => "Flips after {seconds(step).to_fixed(2)} s"
  }
}

pub fn repetition_text(repetition: Repetition) -> Text {
  period = "Repeats every {repetition.period.to_fixed(2)} s"
  if repetition.until is some(step) {
    "{period}, but only until {rough_time(step)}"
  } else {
    period
  }
}

fn rough_time(step: Int) -> Text { "{seconds(step).to_fixed(1)} s" }

pub fn explanation(verdict: Verdict) -> Text {
  if verdict.repetition is some(found) {
    ending = if found.until is none { ", tracing one clean figure." } else { "." }
    return repetition_text(found) + ending
  }

  match verdict.fate {
    :too_low => "It could swing forever and never get over the top."
    :outlasts => "It has the energy, so it might still flip later."
    :flips(_) if is_lucky(verdict.fate) => "It was only lucky for the first {Test.short.seconds} s."
    :flips(_) => "That's when its lower arm first goes over the top."
  }
}

// The same in a few words, for under a figure.
pub fn caption(verdict: Verdict) -> Text {
  if verdict.repetition is some(found) {
    if found.until is some(step) { return "Repeats until {rough_time(step)}" }
    return "Repeats in {found.period.to_fixed(1)} s"
  }

  match verdict.fate {
    :too_low => "Too low to flip"
    :outlasts if verdict.test == :long => "Outlasts {verdict.test.seconds} s"
    :outlasts => "Outlasts the test"
    :flips(step) => "Flips at {rough_time(step)}"
  }
}

// What a new pin is called.
pub fn kind_name(verdict: Verdict) -> Literal {
  if is_lasting(verdict.repetition) { return "Loop" }
  match verdict.fate {
    :too_low => "Lowland"
    :outlasts => "Island"
    :flips(_) => "Tumble"
  }
}

// There's none if nothing was damaged.
pub fn damage_notice(found: Salvage) -> Text? {
  claim (result is none) == (found.unread == 0 and not found.is_broken)

  unread = "{found.unread.with_noun("saved pin", "saved pins")} couldn't be read."
  if not found.is_broken {
    return if found.unread == 0 { none } else { unread }
  }

  if found.board.pins.is_empty() { return "The saved pins couldn't be read." }
  if found.unread == 0 {
    "The saved pins are damaged, so some may be missing."
  } else {
    "At least {unread}"
  }
}

// Why a removal couldn't be undone. A number is only used again if its pin was never saved, or the
// board was started afresh.
pub fn undo_refusal(removed: Pin, rival: Pin) -> Text {
  name = if removed.name.is_blank() { "Pin {removed.number}" } else { "\"{removed.name}\"" }
  swing = if rival.spot.release == removed.spot.release { "that" } else { "another" }
  "{name} wasn't put back, since {swing} swing is now pin {rival.number}."
}

expect headline(:flips(259), :short) == "Flips after 2.16 s"
