// The workers that survey tiles. They're behind a port, so that a test can do without them.
import browser
import worker

import ./rules/batch { lane_count }
import ./rules/fate { Fate }
import ./rules/patch { Patch }
import ./rules/tile { Tile }

const most_workers = 8

pub port Crew {
  size() -> Int
  survey(tile: Tile) within forever -> done(Patch)
}

pub data OtherCores {}

pub OtherCores is Crew {
  // One core is left for the page itself.
  fn size(self) -> Int {
    (navigator.hardware_concurrency - 1.0).to_int_clamped(1, most_workers)
  }

  fn survey(self, tile: Tile) -> Crew.survey {
    if await worker.run(() => patch.survey(tile)) is some(found) { return :done(found) }

    // If a worker can't be started, the page does the work itself, between frames.
    _ = await Window.next_frame()
    :done(if tile.test == :long { await survey_in_parts(tile) } else { patch.survey(tile) })
  }
}

// A tile can take a second under the long test, so this lets a frame through every few
// milliseconds.
fn survey_in_parts(tile: Tile) -> Patch {
  var fates = List<Fate>(), resumed = Clock.monotonic()
  for part in patch.releases_to_survey(tile).chunks(lane_count) {
    if Clock.monotonic() - resumed > 4ms {
      _ = await Window.next_frame()
      resumed = Clock.monotonic()
    }

    fates.append(patch.survey_part(part, tile.test))
  }

  patch.patch_of(fates)
}
