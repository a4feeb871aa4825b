import ./swing { Swing }

test "small swings in the two modes repeat when theory says" {
  // The periods are 2π / √(g (2 ∓ √2)).
  expect period_of(Release.from_degrees(0.1, 0.141421356)) is some(slow)
    and slow.is_near(2.621, 0.001)
  expect period_of(Release.from_degrees(0.1, -0.141421356)) is some(fast)
    and fast.is_near(1.0857, 0.001)
}

expect period_of(Release.from_degrees(100.0, 75.0)) is none
expect period_of(Release.from_degrees(0.0, 0.0)) is none

// The furthest that the stage shows the tip from its start, at any whole period of the test.
pub fn worst_return(release: Release, period: F64) -> F64 {
  var swing = Swing(release), worst = 0.0
  start = swing.pose.tip()
  while swing.steps < 3600 {
    swing.step()
    time = F64(swing.steps) / 120.0
    nearest_return = (time / period).round() * period
    if 0.0 < nearest_return <= 30.0 and (time - nearest_return).abs() <= 1.0 / 240.0 {
      worst = max(worst, swing.pose.tip().distance_to(start))
    }
  }

  worst
}

// The furthest that the stage shows the tip from where it was at the same point of the first lap.
pub fn worst_stray(release: Release, period: F64) -> F64 {
  var swing = Swing(release), seen = List<Point>(), worst = 0.0
  while swing.steps <= 3600 {
    seen.push(swing.pose.tip())
    laps = (F64(swing.steps) / 120.0 / period).floor()
    first_lap_step = (F64(swing.steps) - laps * period * 120.0).round().to_int_clamped()
    worst = max(worst, swing.pose.tip().distance_to(seen[first_lap_step]))
    swing.step()
  }

  worst
}

test "a loop may miss its start by a little under 5 cm, but not by a little over" {
  under = Release { upper: 14_407_045_378, lower: 92_388_101_178 }
  expect period_of(under) is some(period) and 0.045 < worst_return(under, period) <= 0.05
  over = Release { upper: 16_996_115_352, lower: 96_314_139_048 }
  expect 0.05 < worst_return(over, 2.74446) < 0.052 and worst_stray(over, 2.74446) <= 0.2
  expect period_of(over) is none
}

// The slowest that the arms get within a step of this time, as a share of their top speed until
// then. It tries 2,000 moments in each step.
fn slowest_near(release: Release, time: F64) -> F64 {
  var swing = Swing(release), top = 0.0, slowest = F64.infinity()
  while F64(swing.steps) < time * 120.0 + 1.0 {
    before = swing.pose
    swing.step()
    top = max(top, swing.pose.upper.spin.hypot(swing.pose.lower.spin))
    if F64(swing.steps) < time * 120.0 - 1.0 { continue }
    for moment in 0..2000 {
      share = F64(moment) / 2000.0
      upper = before.upper.spin * (1.0 - share) + swing.pose.upper.spin * share
      lower = before.lower.spin * (1.0 - share) + swing.pose.lower.spin * share
      slowest = min(slowest, upper.hypot(lower))
    }
  }

  slowest / top
}

test "a stop may keep a little under a ten-thousandth of the top speed, but not a little over" {
  // These are on either side of a loop that stops dead at 1.5156 seconds.
  (under, over) = each((77.2209, 77.2218), (77.1948, 77.194))
  calmer = Release.from_degrees(99.101771027, under)
  expect 0.000095 < slowest_near(calmer, 1.5156) < 0.0001
  expect period_of(calmer) is some(period) and period.is_near(3.0311, 0.0001)

  // This one comes back just as well, but its first stop isn't until twice that time.
  livelier = Release.from_degrees(99.101771027, over)
  expect 0.0001 < slowest_near(livelier, 1.5156) < 0.000105
  expect worst_return(livelier, 3.0311) <= 0.05 and worst_stray(livelier, 3.0311) <= 0.2
  longer = period_of(livelier) else panic("it does stop later")
  expect longer.is_near(6.062, 0.001) and slowest_near(livelier, longer / 2.0) < 0.0001
}

test "a period goes by the first stop, and so can be a multiple of the one that shows" {
  (lower, period) = each((77.22, "3.03"), (77.3, "21.22"))
  expect period_of(Release.from_degrees(99.1, lower))?.to_fixed(2) == period
}

test "small swings near the slow mode are loops only if they stop at half of their period" {
  // They're too small to break either distance, so the stop alone decides.
  releases = List.filled_by(31, i => Release.from_degrees(1.0, 1.4126 + F64(i) * 0.0001))
  for release in releases {
    if period_of(release) is some(period) { expect slowest_near(release, period / 2.0) < 0.0001 }
  }

  expect releases.count(release => period_of(release) is not none) == 11
}

test "a swing that goes astray after its last whole period isn't a loop" {
  (release, period) = each(
    (Release { upper: 82_849_760_014, lower: -66_943_832_813 }, 10.5233),
    (Release { upper: 18_969_160_091, lower: -166_961_879_859 }, 17.3168),
  )
  expect worst_return(release, period) <= 0.05 and worst_stray(release, period) > 2.0
  expect period_of(release) is none
}
