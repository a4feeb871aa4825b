// Which test the map, the readout and the cards go by.
import ./finder
import ./rules/fate { Test }

pub var test = Test.short

pub fn set(choice: Test) {
  // A search that's under way would answer for the other test.
  finder.find_loop.stop()
  @test = choice
}

pub fn toggle() { set(@test.other()) }
