// The explorer's pins.
import json { Json }

import ./release { Release }
import ./spot { Spot }

pub data Pin { key number: Int, name: Text, spot: Spot }
pub Pin is Json

// No two pins have the same number or the same release, and a number is never used again.
pub type Board { pub readonly pins: List<Pin> = [], last_number: Int = 0 }
  claim every pin in @pins { pin.number <= @last_number }
  // allow(slow-guard): Pins are placed by hand, so there are few of them.
  claim every i, a in @pins {
    every j, b in @pins { i == j or are_distinct(a, b) }
  }

pub Board is Json

fn are_distinct(a: Pin, b: Pin) -> Bool {
  a.number != b.number and a.spot.release != b.spot.release
}

pub fn Board.new() -> Board { Board {} }

pub fn Board.pin_at(self, release: Release) -> Pin? {
  @pins.first_where(pin => pin.spot.release == release)
}

// Does nothing if the release has a pin already.
pub fn Board.add(edit self, spot: Spot, name: Str) {
  spec is_taken = any pin in old @pins { pin.spot.release == spot.release }
  claim if is_taken {
    identical(self, old self)
  } else {
    @pins.size == old @pins.size + 1
      and @pins[..@pins.size - 1] == old @pins
      and @pins[@pins.size - 1].spot == spot
  }

  if @pins.any(pin => pin.spot.release == spot.release) { return }
  @last_number += 1
  @pins.push(Pin { number: @last_number, name, spot })
}

pub fn Board.rename(edit self, number: Int, name: Str) {
  claim @pins.size == old @pins.size
  claim every i, pin in old @pins {
    @pins[i] == if pin.number == number { Pin { ..pin, name } } else { pin }
  }

  at = @pins.find_where(pin => pin.number == number) else return
  @pins[at].name = name
}

pub fn Board.remove(edit self, number: Int) {
  claim every pin in old @pins { @pins.has(pin) == (pin.number != number) }
  claim every pin in @pins { (old @pins).has(pin) }

  at = @pins.find_where(pin => pin.number == number) else return
  _ = @pins.remove(at)
}

// Puts a pin that was removed back in its place, unless its release has been pinned again since.
pub fn Board.restore(edit self, removed: Pin) {
  claim every pin in old @pins { @pins.has(pin) }
  claim if every pin in old @pins { are_distinct(pin, removed) } { @pins.has(removed) }

  if not @pins.all(pin => are_distinct(pin, removed)) { return }
  @last_number = max(@last_number, removed.number)
  @pins.insert(@pins.find_where(pin => pin.number > removed.number) else @pins.size, removed)
}

// Saving changes no digit of a pin's angles.
pub proof fn is_saved_exactly(spot: Spot) { claim json.try_decode<Spot>(json.encode(spot)) == spot }
