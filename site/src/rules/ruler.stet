// The marks along the map's two axes.
import ./release { Angle, degree, half_turn, nearest_angle }

// Round angles from `low` to `high`, which are at least `least_gap` apart.
pub fn marks(low: F64, high: F64, least_gap: F64) -> List<Angle> {
  gap = round_gap(least_gap)
  first = nearest_angle(low).ceil_div(gap)
  last = nearest_angle(high).floor_div(gap)
  var angles = List<Angle>()
  for i in first..=last { angles.push(i * gap) }
  angles
}

fn round_gap(least: F64) -> Int {
  for digits in 0..10 {
    for gap in [1, 2, 5].map(first => first * 10.pow(digits)) {
      if F64(gap) >= least { return gap }
    }
  }

  [10, 15, 30, 45, 90].map(n => n * degree).first_where(gap => F64(gap) >= least) else half_turn
}

expect marks(-200e9, 200e9, 50e9) == [-180, -90, 0, 90, 180].map(n => n * degree)
expect marks(-1.3e9, 0.2e9, 0.3e9) == [-1_000_000_000, -500_000_000, 0]
expect marks(10_150.0, 10_620.0, 101.0) == [10_200, 10_400, 10_600]
