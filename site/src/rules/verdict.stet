// All that a test finds out about one swing.
import ./fate { Fate, Test, fate_of, is_lucky }
import ./lasting { Repetition, is_lasting, repetition_of }
import ./release { Release }

// It carries its test with it, so that it can't be worded as the other's.
pub type Verdict {
  pub readonly release: Release,
  pub readonly test: Test,
  pub readonly fate: Fate,
  pub readonly repetition: Repetition?,
}
  claim @fate == fate_of(@release, @test)
  claim identical(@repetition, repetition_of(@release, @test))

pub fn Verdict.of(release: Release, test: Test) -> Verdict {
  claim result.release == release and result.test == test

  // A lasting loop has just been swung for the whole test, which is too slow to do twice a frame.
  repetition = repetition_of(release, test)
  fate = fate_of(release, if is_lasting(repetition) { :short } else { test })
  Verdict { release, test, fate, repetition }
}

// The same swing's verdict in a test, which may be the one that it has had.
pub fn Verdict.under(self, test: Test) -> Verdict {
  claim result.release == @release and result.test == test

  if test == @test { self } else { Verdict.of(@release, test) }
}

pub fn Verdict.is_worth_a_search(self) -> Bool {
  spec is_done = @repetition is some(found) and found.until is none
  claim result == (fate_of(@release, :short) is not :flips(_) and not is_done)

  (@fate is not :flips(_) or is_lucky(@fate)) and not is_lasting(@repetition)
}
