// The explorer's pins.
import json { Json }

import ./release { Release }
import ./spot { Spot }

pub data Pin { key number: Int, name: Text, spot: Spot }
pub Pin is Json

// No two pins have the same number or the same release, and a number is never used again.
pub type Board { pub readonly pins: List<Pin> = [], last_number: Int = 0 }
  claim every pin in @pins { pin.number <= @last_number }
  // allow(slow-guard): Pins are placed by hand, so there are few of them.
  claim every i, a in @pins {
    every j, b in @pins { i == j or are_distinct(a, b) }
  }
  claim every method { @last_number >= old @last_number }

  // The order isn't asked of a saved board, whose pins are shown as they come.
  claim every method {
    if is_in_order(old @pins) { is_in_order(@pins) }
  }

pub Board is Json { is_saved = true }

fn are_distinct(a: Pin, b: Pin) -> Bool {
  a.number != b.number and a.spot.release != b.spot.release
}

spec fn is_in_order(pins: [Pin]) -> Bool {
  every later in 0..pins.size {
    every earlier in 0..later { pins[earlier].number < pins[later].number }
  }
}

pub fn Board.new() -> Board { Board {} }

// Takes the pins in turn, and leaves out any that has the number or the release of one that's in.
pub fn Board.of(found: [Pin], last_number: Int) -> Board {
  claim every pin in result.pins { found.has(pin) }
  claim every i, pin in found {
    result.pins.has(pin)
      or any earlier in found[..i] { result.pins.has(earlier) and not are_distinct(earlier, pin) }
  }

  claim result.last_number >= last_number

  var pins = List<Pin>(), highest = last_number
  for at, pin in found {
    invariant every i in 0..at {
      pins.has(found[i])
        or any earlier in found[..i] { pins.has(earlier) and not are_distinct(earlier, found[i]) }
    }

    highest = max(highest, pin.number)
    if pins.all(kept => are_distinct(kept, pin)) { pins.push(pin) }
  }

  Board { pins, last_number: highest }
}

pub fn Board.pin_at(self, release: Release) -> Pin? {
  claim if result is some(found) {
    @pins.has(found) and found.spot.release == release
  } else {
    every pin in @pins { pin.spot.release != release }
  }

  @pins.first_where(pin => pin.spot.release == release)
}

// Does nothing if the release has a pin already.
pub fn Board.add(edit self, spot: Spot, name: Str) {
  spec is_taken = any pin in old @pins { pin.spot.release == spot.release }
  claim if is_taken {
    identical(self, old self)
  } else {
    @pins.size == old @pins.size + 1
      and @pins[..@pins.size - 1] == old @pins
      and @pins[@pins.size - 1] == Pin { number: old @last_number + 1, name, spot }
  }

  if @pins.any(pin => pin.spot.release == spot.release) { return }
  @last_number += 1
  @pins.push(Pin { number: @last_number, name, spot })
}

// A pin is found by its swing, since an unsaved one's number may go to another tab's pin.
pub fn Board.rename(edit self, release: Release, name: Str) {
  claim @pins.size == old @pins.size
  claim every i, pin in old @pins {
    @pins[i] == if pin.spot.release == release { Pin { ..pin, name } } else { pin }
  }

  at = @pins.find_where(pin => pin.spot.release == release) else return
  @pins[at].name = name
}

// Returns the pin that it removed, which is what an Undo needs.
pub fn Board.remove(edit self, release: Release) -> ignorable Pin? {
  claim @pins == (old @pins).filter(pin => pin.spot.release != release)
  claim result == (old self).pin_at(release)

  at = try @pins.find_where(pin => pin.spot.release == release)
  @pins.remove(at)
}

// Puts a pin that was removed back in its place, or else returns the pin that's in its way.
pub fn Board.restore(edit self, removed: Pin) -> Pin? {
  claim if result is some(rival) {
    @pins.has(rival) and not are_distinct(rival, removed) and identical(self, old self)
  } else {
    @pins.has(removed)
  }

  // It goes back unless a pin is in its way. Nothing else is added, and the rest keep their order.
  claim if every pin in old @pins { are_distinct(pin, removed) } {
    any at in 0..@pins.size { @pins[at] == removed and @pins.without(at) == old @pins }
  } else {
    identical(self, old self)
  }

  if @pin_at(removed.spot.release) is some(rival) { return rival }
  if @pins.first_where(pin => pin.number == removed.number) is some(rival) { return rival }
  @last_number = max(@last_number, removed.number)
  @pins.insert(@pins.find_where(pin => pin.number > removed.number) else @pins.size, removed)
  none
}

// Undoing a removal gives back the very same pins, in the same order.
pub fn is_undone_exactly(board: Board, at: Int) -> Bool {
  proved require 0 <= at < board.pins.size and is_in_order(board.pins)
  claim result

  var edited = copy board
  edited.remove(board.pins[at].spot.release)
  _ = edited.restore(board.pins[at])
  edited.pins == board.pins
}

// Changes that couldn't be saved: the board as it was saved then, and what it should have become.
pub data Unsaved { before: Board, after: Board }

// The same pin, whatever it's called.
fn is_same(a: Pin, b: Pin) -> Bool { a.number == b.number and a.spot == b.spot }

fn Unsaved.is_new(self, pin: Pin) -> Bool { not @before.pins.any(saved => is_same(saved, pin)) }

// Makes those changes to this board, which another tab may have changed meanwhile. Where the two
// clash, that tab's change is the later one, and stands.
pub fn Board.merge(edit self, unsaved: Unsaved) {
  // No saved pin is lost or changed, unless this tab changed that very pin.
  claim every pin in old @pins {
    if not unsaved.before.pins.has(pin) or unsaved.after.pins.has(pin) { @pins.has(pin) }
  }

  // One that it only renamed has its new name, and its old number.
  claim every pin in old @pins {
    every edited in unsaved.after.pins {
      if unsaved.before.pins.has(pin) and is_same(edited, pin) { @pins.has(edited) }
    }
  }

  // An unsaved pin's swing is pinned. It has its own spot and name, unless a saved pin had that
  // swing.
  claim every pin in unsaved.after.pins {
    if unsaved.is_new(pin) {
      has_swing(@pins, pin) and (has_alike(@pins, pin) or has_swing(old @pins, pin))
    }
  }

  // It has its own number too, if no saved pin has had that.
  claim every pin in unsaved.after.pins {
    if unsaved.is_new(pin) and pin.number > old @last_number and not has_swing(old @pins, pin) {
      @pins.has(pin)
    }
  }

  // There's no pin but the other tab's and this one's, so one that it removed stays removed.
  claim every pin in @pins {
    ((old @pins).has(pin) and not unsaved.before.pins.has(pin))
      or has_alike(unsaved.after.pins, pin)
  }

  @redo_edits(unsaved)
  @redo_pinning(unsaved)
}

spec fn has_swing(pins: [Pin], pin: Pin) -> Bool {
  any other in pins { other.spot.release == pin.spot.release }
}

spec fn has_alike(pins: [Pin], pin: Pin) -> Bool {
  any other in pins { other.spot == pin.spot and other.name == pin.name }
}

fn Board.redo_edits(edit self, unsaved: Unsaved) {
  for at, pin in unsaved.before.pins {
    spec done = unsaved.before.pins[..at]

    invariant every saved in old @pins {
      if not done.has(saved) { @pins.has(saved) }
    }

    invariant every saved in old @pins {
      every edited in unsaved.after.pins {
        if done.has(saved) and is_same(edited, saved) { @pins.has(edited) }
      }
    }

    invariant every kept in @pins {
      any saved in old @pins { is_same(saved, kept) }
    }

    invariant every kept in @pins {
      ((old @pins).has(kept) and not done.has(kept)) or unsaved.after.pins.has(kept)
    }

    if not @pins.has(pin) { continue }
    match unsaved.after.pins.first_where(kept => is_same(kept, pin)) {
      some(kept) => @rename(pin.spot.release, kept.name)
      none => @remove(pin.spot.release)
    }
  }
}

fn Board.redo_pinning(edit self, unsaved: Unsaved) {
  // A number is taken even if its pin has gone again. New ones come after those of both boards.
  last_taken = @last_number
  @last_number = max(@last_number, unsaved.after.last_number)
  for at, pin in unsaved.after.pins {
    spec done = unsaved.after.pins[..at]

    invariant @last_number >= unsaved.after.last_number
    invariant every saved in old @pins { @pins.has(saved) }
    invariant every kept in @pins {
      (old @pins).has(kept)
        or done.has(kept)
        or (has_alike(done, kept) and kept.number > unsaved.after.last_number)
    }

    invariant every added in done {
      if unsaved.is_new(added) and not has_swing(old @pins, added) {
        has_alike(@pins, added) and (added.number <= last_taken or @pins.has(added))
      }
    }

    if not unsaved.is_new(pin) { continue }
    is_taken = unsaved.before.last_number < pin.number <= last_taken
    if is_taken or @restore(pin) is not none { @add(pin.spot, pin.name) }
  }
}

// Saving changes no digit of a pin's angles.
pub proof fn is_saved_exactly(spot: Spot) { claim json.try_decode<Spot>(json.encode(spot)) == spot }
