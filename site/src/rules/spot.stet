// A spot is what's under the cursor: one exact release, and a small circle of others round it.
import json { Json }

import ./camera { Span, Viewport }
import ./release { Angle, Release, half_turn }

pub const flock_size = 15

// The span is that of the closest view that it's been seen in, and sets the size of the circle.
pub data Spot { release: Release, span: Span }
pub Spot is Json

// The circle's radius.
pub fn Spot.reach(self) -> Int { @span / 100 }

// What a chosen spot becomes when the map comes to rest at this view.
pub fn Spot.narrowed(self, viewport: Viewport) -> Spot {
  claim result.release == @release and result.span <= @span
  claim if viewport.pixel_of(@release) is none {
    result == self
  } else {
    result.span == min(@span, viewport.camera.whole_span())
  }

  span = viewport.camera.whole_span()
  if span < @span and viewport.pixel_of(@release) is not none {
    Spot { ..self, span }
  } else {
    self
  }
}

// In hundredths of the reach.
data Offset { across: Int, upward: Int }
  where -100 <= across <= 100
    and -100 <= upward <= 100
    and across * across + upward * upward <= 10_000

// The middle, a ring of five and a ring of nine.
const offsets: [Offset; flock_size] = [
  Offset { across: 0, upward: 0 },
  Offset { across: 50, upward: 0 },
  Offset { across: 15, upward: 48 },
  Offset { across: -40, upward: 29 },
  Offset { across: -40, upward: -29 },
  Offset { across: 15, upward: -48 },
  Offset { across: 93, upward: 34 },
  Offset { across: 49, upward: 86 },
  Offset { across: -17, upward: 97 },
  Offset { across: -76, upward: 64 },
  Offset { across: -99, upward: 0 },
  Offset { across: -76, upward: -64 },
  Offset { across: -17, upward: -97 },
  Offset { across: 49, upward: -86 },
  Offset { across: 93, upward: -34 },
]

pub fn Spot.samples(self) -> List<Release> {
  claim result.size == 15 and result[0] == @release
  claim every sample in result {
    (sample.upper - @release.upper).abs() <= @span / 100
      and (sample.lower - @release.lower).abs() <= @span / 100
  }

  // They all differ, unless the map's edge cuts the circle.
  claim if max(@release.upper.abs(), @release.lower.abs()) + @span / 100 <= half_turn {
    every later in 0..15 {
      every earlier in 0..later { result[earlier] != result[later] }
    }
  }

  offsets.map(offset => Release {
    upper: shifted(@release.upper, offset.across, @reach()),
    lower: shifted(@release.lower, offset.upward, @reach()),
  })
}

fn shifted(angle: Angle, hundredths: Int, reach: Int) -> Angle {
  require -100 <= hundredths <= 100, 0 <= reach <= half_turn
  claim (result - angle).abs() <= reach
  claim if hundredths == 0 { result == angle }
  claim if angle.abs() + reach <= half_turn { result == angle + hundredths * reach / 100 }

  (angle + hundredths * reach / 100).clamp(-half_turn, half_turn)
}
