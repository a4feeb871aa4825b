import ./release { degree }

fn spot_at(upper: F64, lower: F64, span: Int) -> Spot {
  Spot { release: Release.from_degrees(upper, lower), span: span * degree }
}

test "small swings in the two modes repeat when theory says" {
  // The periods are 2π / √(g (2 ∓ √2)).
  expect period_of(Release.from_degrees(0.1, 0.141421356)) is some(slow)
    and slow.is_near(2.621, 0.001)
  expect period_of(Release.from_degrees(0.1, -0.141421356)) is some(fast)
    and fast.is_near(1.0857, 0.001)
}

expect period_of(Release.from_degrees(100.0, 75.0)) is none
expect period_of(Release.from_degrees(0.0, 0.0)) is none

fn tip_after(release: Release, time: F64) -> Point {
  var pose = Pose.at_rest(release)
  for _ in 0..(time * 120.0).round().to_int_clamped() { pose = pose.next() }
  pose.tip()
}

test "a loop that's found brings the tip back to its start" {
  spot = each(spot_at(100.0, 75.0, 100), spot_at(100.0, 75.0, 10), spot_at(175.0, 9.8, 10))
  found = find_loop(spot, :short) else panic("there's a loop near here")
  period = period_of(found) else panic("a loop has a period")
  expect tip_after(found, period).distance_to(tip_after(found, 0.0)) < 0.002
  expect tip_after(found, period / 2.0).distance_to(tip_after(found, 0.0)) > 0.1
}

// The furthest that the stage shows the tip from its start, at any whole period of the test.
fn worst_return(release: Release, period: F64) -> F64 {
  var swing = Swing(release), worst = 0.0
  start = swing.pose.tip()
  while swing.steps < 3600 {
    swing.step()
    time = F64(swing.steps) / 120.0
    nearest_return = (time / period).round() * period
    if 0.0 < nearest_return <= 30.0 and (time - nearest_return).abs() <= 1.0 / 240.0 {
      worst = max(worst, swing.pose.tip().distance_to(start))
    }
  }

  worst
}

// The furthest that the stage shows the tip from where it was at the same point of the first lap.
fn worst_stray(release: Release, period: F64) -> F64 {
  var swing = Swing(release), seen = List<Point>(), worst = 0.0
  while swing.steps <= 3600 {
    seen.push(swing.pose.tip())
    laps = (F64(swing.steps) / 120.0 / period).floor()
    first_lap_step = (F64(swing.steps) - laps * period * 120.0).round().to_int_clamped()
    worst = max(worst, swing.pose.tip().distance_to(seen[first_lap_step]))
    swing.step()
  }

  worst
}

test "a loop may miss its start by a little under 5 cm, but not by a little over" {
  under = Release { upper: 14_407_045_378, lower: 92_388_101_178 }
  expect period_of(under) is some(period) and 0.045 < worst_return(under, period) <= 0.05
  over = Release { upper: 16_996_115_352, lower: 96_314_139_048 }
  expect 0.05 < worst_return(over, 2.74446) < 0.052 and worst_stray(over, 2.74446) <= 0.2
  expect period_of(over) is none
}

// The slowest that the arms get within a step of this time, as a share of their top speed until
// then. It tries 2,000 moments in each step.
fn slowest_near(release: Release, time: F64) -> F64 {
  var swing = Swing(release), top = 0.0, slowest = F64.infinity()
  while F64(swing.steps) < time * 120.0 + 1.0 {
    before = swing.pose
    swing.step()
    top = max(top, swing.pose.upper.spin.hypot(swing.pose.lower.spin))
    if F64(swing.steps) < time * 120.0 - 1.0 { continue }
    for moment in 0..2000 {
      share = F64(moment) / 2000.0
      upper = before.upper.spin * (1.0 - share) + swing.pose.upper.spin * share
      lower = before.lower.spin * (1.0 - share) + swing.pose.lower.spin * share
      slowest = min(slowest, upper.hypot(lower))
    }
  }

  slowest / top
}

test "a stop may keep a little under a ten-thousandth of the top speed, but not a little over" {
  // These are on either side of a loop that stops dead at 1.5156 seconds.
  (under, over) = each((77.2209, 77.2218), (77.1948, 77.194))
  calmer = Release.from_degrees(99.101771027, under)
  expect 0.000095 < slowest_near(calmer, 1.5156) < 0.0001
  expect period_of(calmer) is some(period) and period.is_near(3.0311, 0.0001)

  // This one comes back just as well, but its first stop isn't until twice that time.
  livelier = Release.from_degrees(99.101771027, over)
  expect 0.0001 < slowest_near(livelier, 1.5156) < 0.000105
  expect worst_return(livelier, 3.0311) <= 0.05 and worst_stray(livelier, 3.0311) <= 0.2
  longer = period_of(livelier) else panic("it does stop later")
  expect longer.is_near(6.062, 0.001) and slowest_near(livelier, longer / 2.0) < 0.0001
}

test "a period goes by the first stop, and so can be a multiple of the one that shows" {
  (lower, period) = each((77.22, "3.03"), (77.3, "21.22"))
  expect period_of(Release.from_degrees(99.1, lower))?.to_fixed(2) == period
}

test "small swings near the slow mode are loops only if they stop at half of their period" {
  // They're too small to break either distance, so the stop alone decides.
  releases = List.filled_by(31, i => Release.from_degrees(1.0, 1.4126 + F64(i) * 0.0001))
  for release in releases {
    if period_of(release) is some(period) { expect slowest_near(release, period / 2.0) < 0.0001 }
  }

  expect releases.count(release => period_of(release) is not none) == 11
}

test "a swing that goes astray after its last whole period isn't a loop" {
  (release, period) = each(
    (Release { upper: 82_849_760_014, lower: -66_943_832_813 }, 10.5233),
    (Release { upper: 18_969_160_091, lower: -166_961_879_859 }, 17.3168),
  )
  expect worst_return(release, period) <= 0.05 and worst_stray(release, period) > 2.0
  expect period_of(release) is none
}

test "a search passes over a swing that only seems to repeat, and goes on to one that does" {
  // The first stop that it comes to has a period of 2.94 seconds, and misses its start by 1.6 m.
  found = find_loop(spot_at(55.0, 121.0, 400), :short) else panic("there's a loop near here")
  period = period_of(found) else panic("a loop has a period")
  expect worst_return(found, period) <= 0.05 and worst_stray(found, period) <= 0.2
}

// Each line of starts crosses the lowland, its golden shore and the sea.
test "wherever a search starts, what it finds repeats for the whole test" {
  (upper, span) = (F64(each(10, 40, 70, 100)), each(400, 10))
  var loops = 0
  for lower in -170..=170 by 20 {
    start = spot_at(upper, F64(lower), span)
    if fate_of(start.release, :short) is :flips(_) { continue }
    found = find_loop(start, :short) else continue
    period = period_of(found) else panic("a loop has a period")
    expect worst_return(found, period) <= 0.05 and worst_stray(found, period) <= 0.2
    loops += 1
  }

  expect loops > 0
}

test "a wide search finds the island's simplest loop, and a second search stays there" {
  spot = spot_at(100.0, 75.0, 100)
  found = find_loop(spot, :short) else panic("there's a loop near here")
  expect period_of(found) is some(period) and 3.0 < period < 3.1
  expect find_loop(Spot { ..spot, release: found }, :short) == found
}

test "a search of the whole map keeps finding the same loops" {
  (upper, lower, found) = each(
    (4.0, 178.0, Release { upper: 6_019_450_410, lower: 176_629_562_782 }),
    (31.0, 136.0, Release { upper: 31_125_465_408, lower: 136_296_551_368 }),
    (58.0, 94.0, Release { upper: 58_687_672_746, lower: 98_736_714_392 }),
    (112.0, 91.0, Release { upper: 114_171_310_589, lower: 85_187_372_654 }),
  )
  expect find_loop(spot_at(upper, lower, 400), :short) == found
}

test "there's no loop in the open sea, or at rest" {
  expect find_loop(each(spot_at(150.0, -60.0, 10), spot_at(0.0, 0.0, 10)), :short) is none
}

// Replays a loop for 300 seconds, and gives the first step at which it fails, and how.
fn first_failure(release: Release, period: F64) -> (Int, Text)? {
  var swing = Swing(release), seen: List<Point> = [swing.pose.tip()]
  while swing.steps < 36_000 {
    swing.step()
    (tip, time) = (swing.pose.tip(), F64(swing.steps) / 120.0)
    seen.push(tip)
    if swing.first_flip is not none { return (swing.steps, "flips") }
    first_lap_step = (F64(swing.steps) - (time / period).floor() * period * 120.0).round()
    if tip.distance_to(seen[first_lap_step.to_int_clamped()]) > 0.2 {
      return (swing.steps, "strays")
    }

    nearest_return = (time / period).round() * period
    is_back = 0.0 < nearest_return <= 300.0 and (time - nearest_return).abs() <= 1.0 / 240.0
    if is_back and tip.distance_to(seen[0]) > 0.05 { return (swing.steps, "misses its start") }
  }

  none
}

test "a brief loop keeps its period, and is dated to the first step at which it fails" {
  (upper, lower, time) =
    each((58.413741295, 114.082801306, "60.7"), (58.29006822, 105.473927857, "60.3"))
  release = Release.from_degrees(upper, lower)
  period = period_of(release) else panic("it's a loop in the short test")
  (step, _) = first_failure(release, period) else panic("it fails in the long test")
  expect repetition_of(release, :short) == Repetition { period, until: none }
  expect repetition_of(release, :long) == Repetition { period, until: step }
  expect seconds(step).to_fixed(1) == time
}

test "loops from all over the map last, or fail, just where a replay does" {
  var endings = Set<Text>()
  for i in 0..120 {
    start = spot_at(F64(i % 10) * 13.0 + 5.0, F64(i / 10) * 29.0 - 160.0, 400)
    if fate_of(start.release, :short) is :flips(_) { continue }
    found = find_loop(start, :short) else continue
    Repetition { period, until } = repetition_of(found, :long) else panic("it's a loop")
    failure = first_failure(found, period)
    expect until == failure?.0
    endings.add(failure?.1 else "lasts")
  }

  expect endings.has("lasts") and endings.has("strays") and endings.has("misses its start")
}

expect repetition_of(Release.from_degrees(100.0, 75.0), :long) is none

test "a search under the long test passes over the brief loop that the short one finds" {
  spot = spot_at(58.0, 106.0, 400)
  expect find_loop(spot, :short) == Release.from_degrees(58.29006822, 105.473927857)
  expect find_loop(spot, :long) == Release.from_degrees(84.338103426, 71.949819168)
  expect find_loop(Spot { ..spot, span: 1_000_000 }, :long) is none
}

test "it goes to a lasting loop in the lowland only from inside the lowland" {
  low = Release.from_degrees(44.283561169, -54.821045539)
  expect is_lasting(repetition_of(low, :long)) and fate_of(low, :long) == :too_low
  expect find_loop(spot_at(86.0, -51.0, 400), :long).map(has_energy_to_flip) != false
  expect find_loop(spot_at(44.0, -55.0, 100), :long).map(has_energy_to_flip) == false
}

test "wherever a long search starts, what it finds lasts, and is no lower than the shore" {
  upper = F64(each(40, 58, 76, 86, 100))
  var loops = 0
  for lower in -171..=171 by 12 {
    start = spot_at(upper, F64(lower), 400)
    if fate_of(start.release, :short) is :flips(_) { continue }
    found = find_loop(start, :long) else continue
    period = period_of(found) else panic("a loop has a period")
    expect first_failure(found, period) is none
    expect has_energy_to_flip(found) or not has_energy_to_flip(start.release)
    loops += 1
  }

  expect loops > 0
}
