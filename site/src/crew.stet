// The workers that survey tiles. They're behind a port, so that a test can do without them.
import browser
import worker

import ./rules/patch { Patch }
import ./rules/tile { Tile }

const most_workers = 8

pub port Crew {
  size() -> Int
  survey(tile: Tile) within forever -> done(Patch)
}

pub data OtherCores {}

pub OtherCores is Crew {
  // One core is left for the page itself.
  fn size(self) -> Int {
    (navigator.hardware_concurrency - 1.0).to_int_clamped(1, most_workers)
  }

  fn survey(self, tile: Tile) -> Crew.survey {
    if await worker.run(() => patch.survey(tile)) is some(found) { return :done(found) }

    // If a worker can't be started, the page does the work itself, between frames.
    _ = await Window.next_frame()
    :done(patch.survey(tile))
  }
}
