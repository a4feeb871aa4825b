import ./fate { fate_of }
import ./lasting { first_failure }
import ./loops { worst_return, worst_stray }
import ./pendulum { Point, Pose }
import ./release { degree }

pub fn spot_at(upper: F64, lower: F64, span: Int) -> Spot {
  Spot { release: Release.from_degrees(upper, lower), span: span * degree }
}

fn tip_after(release: Release, time: F64) -> Point {
  var pose = Pose.at_rest(release)
  for _ in 0..(time * 120.0).round().to_int_clamped() { pose = pose.next() }
  pose.tip()
}

test "a loop that's found brings the tip back to its start" {
  spot = each(spot_at(100.0, 75.0, 100), spot_at(100.0, 75.0, 10), spot_at(175.0, 9.8, 10))
  found = find_loop(spot, :short) else panic("there's a loop near here")
  period = period_of(found) else panic("a loop has a period")
  expect tip_after(found, period).distance_to(tip_after(found, 0.0)) < 0.002
  expect tip_after(found, period / 2.0).distance_to(tip_after(found, 0.0)) > 0.1
}

test "a search passes over a swing that only seems to repeat, and goes on to one that does" {
  // The first stop that it comes to has a period of 2.94 seconds, and misses its start by 1.6 m.
  found = find_loop(spot_at(55.0, 121.0, 400), :short) else panic("there's a loop near here")
  period = period_of(found) else panic("a loop has a period")
  expect worst_return(found, period) <= 0.05 and worst_stray(found, period) <= 0.2
}

// Each line of starts crosses the lowland, its golden shore and the sea.
test "wherever a search starts, what it finds repeats for the whole test" {
  (upper, span) = (F64(each(10, 40, 70, 100)), each(400, 10))
  var loops = 0
  for lower in -170..=170 by 20 {
    start = spot_at(upper, F64(lower), span)
    if fate_of(start.release, :short) is :flips(_) { continue }
    found = find_loop(start, :short) else continue
    period = period_of(found) else panic("a loop has a period")
    expect worst_return(found, period) <= 0.05 and worst_stray(found, period) <= 0.2
    loops += 1
  }

  expect loops > 0
}

test "a wide search finds the island's simplest loop, and a second search stays there" {
  spot = spot_at(100.0, 75.0, 100)
  found = find_loop(spot, :short) else panic("there's a loop near here")
  expect period_of(found) is some(period) and 3.0 < period < 3.1
  expect find_loop(Spot { ..spot, release: found }, :short) == found
}

test "a search of the whole map keeps finding the same loops" {
  (upper, lower, found) = each(
    (4.0, 178.0, Release { upper: 6_019_450_410, lower: 176_629_562_782 }),
    (31.0, 136.0, Release { upper: 31_125_465_408, lower: 136_296_551_368 }),
    (58.0, 94.0, Release { upper: 58_687_672_746, lower: 98_736_714_392 }),
    (112.0, 91.0, Release { upper: 114_171_310_589, lower: 85_187_372_654 }),
  )
  expect find_loop(spot_at(upper, lower, 400), :short) == found
}

test "there's no loop in the open sea, or at rest" {
  expect find_loop(each(spot_at(150.0, -60.0, 10), spot_at(0.0, 0.0, 10)), :short) is none
}

test "a search under the long test passes over the brief loop that the short one finds" {
  spot = spot_at(58.0, 106.0, 400)
  expect find_loop(spot, :short) == Release.from_degrees(58.29006822, 105.473927857)
  expect find_loop(spot, :long) == Release.from_degrees(84.338103426, 71.949819168)
  expect find_loop(Spot { ..spot, span: 1_000_000 }, :long) is none
}

test "it goes to a lasting loop in the lowland only from inside the lowland" {
  low = Release.from_degrees(44.283561169, -54.821045539)
  expect is_lasting(repetition_of(low, :long)) and fate_of(low, :long) == :too_low
  expect find_loop(spot_at(86.0, -51.0, 400), :long).map(has_energy_to_flip) != false
  expect find_loop(spot_at(44.0, -55.0, 100), :long).map(has_energy_to_flip) == false
}

test "wherever a long search starts, what it finds lasts, and is no lower than the shore" {
  upper = F64(each(40, 58, 76, 86, 100))
  var loops = 0
  for lower in -171..=171 by 12 {
    start = spot_at(upper, F64(lower), 400)
    if fate_of(start.release, :short) is :flips(_) { continue }
    found = find_loop(start, :long) else continue
    period = period_of(found) else panic("a loop has a period")
    expect first_failure(found, period) is none
    expect has_energy_to_flip(found) or not has_energy_to_flip(start.release)
    loops += 1
  }

  expect loops > 0
}
