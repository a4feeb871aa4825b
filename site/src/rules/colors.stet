// The map's colors. Flips are a sea, which is darkest where they come soonest, and the releases
// that outlast the test are its golden islands. The flips that only the long test sees are red.
import ./fate { Fate, Test, fate_of, is_lucky, long_test_carries_on, seconds }
import ./release { Release }

pub data Color { red: u8, green: u8, blue: u8 }

pub const too_low_color = Color { red: 48, green: 52, blue: 58 }
pub const outlasts_color = Color { red: 255, green: 190, blue: 70 }

// An island that only the short test has reached. It's no fate's color.
pub const undecided_color = Color { red: 150, green: 146, blue: 138 }

pub fn color_of(fate: Fate) -> Color {
  // No other fate can be taken for either of the two that don't flip.
  claim (result == too_low_color) == (fate is :too_low)
  claim (result == outlasts_color) == (fate is :outlasts)

  // Nor can a late flip be taken for an early one.
  claim is_lucky(fate) == (result.red > 128 and result.green < 80 and result.blue <= 70)

  match fate {
    :too_low => too_low_color
    :outlasts => outlasts_color
    :flips(step) if is_lucky(fate) => late_color(share_of_late_scale(seconds(step)))
    :flips(step) => sea_color(share_of_scale(seconds(step), :short))
  }
}

// Whether it's gold or red. The islands are all that the two tests can disagree on.
pub fn Color.is_island(self) -> Bool { @red > 128 and @blue <= 70 }

// What the other test's islands look like under this one.
pub table borrowed_island_color(test: Test) -> Color {
  :short => outlasts_color
  :long  => undecided_color
}

// What one test found may be shown under the other, once its islands are given that color.
pub proof fn borrowed_colors_are_true(release: Release) {
  spec short = color_of(fate_of(release, :short))
  spec long = color_of(fate_of(release, :long))

  // The islands have the same outlines, and everything else has the same color.
  claim short.is_island() == (fate_of(release, :short) is :outlasts)
  claim long.is_island() == short.is_island()
  claim if not short.is_island() { long == short }

  // The long test settles the short one's answer, and the short one never gives gold or red.
  claim if long.is_island() { borrowed_island_color(:short) == short }
  claim not borrowed_island_color(:long).is_island()

  // The two fates differ only if the short test is outlasted.
  long_test_carries_on(release)
}

// The scale of flip times is logarithmic, and any that are sooner than this share its first color.
const soonest_seconds = 0.3

// How far along a test's scale a time is, from 0 to 1.
pub fn share_of_scale(time: F64, test: Test) -> F64 {
  share_between(soonest_seconds, F64(test.seconds), time)
}

// The color of the flips that are this far along a test's scale.
pub fn scale_color(share: F64, test: Test) -> Color {
  sea_end = share_of_scale(F64(Test.short.seconds), test)
  if share <= sea_end {
    sea_color(share / sea_end)
  } else {
    late_color((share - sea_end) / (1.0 - sea_end))
  }
}

fn share_of_late_scale(time: F64) -> F64 {
  share_between(F64(Test.short.seconds), F64(Test.long.seconds), time)
}

fn share_between(first: F64, last: F64, time: F64) -> F64 {
  ((time / first).ln() / (last / first).ln()).clamp(0.0, 1.0)
}

// Every color of the sea has more blue in it than the other two fates have.
type SeaColor = Color where it.blue > 70

const sea: List<SeaColor> = [
  Color { red: 8, green: 10, blue: 72 },
  Color { red: 32, green: 16, blue: 96 },
  Color { red: 70, green: 30, blue: 132 },
  Color { red: 32, green: 62, blue: 160 },
  Color { red: 16, green: 120, blue: 184 },
  Color { red: 44, green: 186, blue: 190 },
  Color { red: 214, green: 250, blue: 240 },
]

fn sea_color(share: F64) -> SeaColor {
  position = (share * F64((sea.size - 1) * 256)).to_int_clamped(0, (sea.size - 1) * 256 - 1)
  blend(sea[position / 256], sea[position / 256 + 1], position % 256)
}

const first_late_color = Color { red: 136, green: 8, blue: 36 }
const last_late_color = Color { red: 255, green: 56, blue: 70 }

fn late_color(share: F64) -> Color {
  blend(first_late_color, last_late_color, (share * 256.0).to_int_clamped(0, 256))
}

fn blend(from: Color, to: Color, weight: Int) -> Color {
  Color {
    red: mix(from.red, to.red, weight),
    green: mix(from.green, to.green, weight),
    blue: mix(from.blue, to.blue, weight),
  }
}

fn mix(from: u8, to: u8, weight: Int) -> u8 {
  require 0 <= weight <= 256
  claim min(from, to) <= result <= max(from, to)

  u8((Int(from) * (256 - weight) + Int(to) * weight) / 256)
}

pub fn Color.css(self) -> Text { "rgb({@red} {@green} {@blue})" }
