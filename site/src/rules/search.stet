// The search for a loop near a spot. It only proposes swings, each of which then has to pass as a
// loop that lasts the test.
import ./fate { Test, has_energy_to_flip, seconds, short_steps }
import ./lasting { is_first_lapse, is_lasting, repetition_of }
import ./loops { Lull, lulls, period_of, still }
import ./release { Release, nearest_angle }
import ./spot { Spot }

// A search widens through these many of a spot's reaches. The last is about a third of the view.
const search_reaches = [4, 12, 36]

// Looks near a spot for a loop that lasts the test, and passes over swings that only seem to
// repeat.
pub fn find_loop(spot: Spot, test: Test) -> Release? {
  claim if result is some(found) {
    period_of(found) is not none and gap(found, spot.release) <= 36 * spot.reach()
  }

  // Under the long test it never fails in 300 seconds, and isn't too low unless the spot is.
  claim if result is some(found) and test == :long {
    period_of(found) is some(period)
      and is_first_lapse(found, period, none)
      and (has_energy_to_flip(found) or not has_energy_to_flip(spot.release))
  }

  for reaches in search_reaches {
    if loop_within(spot, test, reaches * spot.reach()) is some(found) { return found }
  }

  none
}

// Prefers the loop that repeats soonest.
fn loop_within(spot: Spot, test: Test, distance: Int) -> Release? {
  claim if result is some(found) {
    is_answer(spot, test, found) and gap(found, spot.release) <= distance
  }

  for lull in lulls(spot.release, short_steps / 2) {
    found = home_in(spot, lull, distance) else continue
    if gap(found, spot.release) <= distance and is_answer(spot, test, found) { return found }
  }

  none
}

fn is_answer(spot: Spot, test: Test, found: Release) -> Bool {
  // Under the long test, a search that starts outside the lowland has to end outside it.
  if test == :long and is_in_lowland(found) and not is_in_lowland(spot.release) { return false }
  is_lasting(repetition_of(found, test))
}

fn is_in_lowland(release: Release) -> Bool { not has_energy_to_flip(release) }

fn gap(a: Release, b: Release) -> Int { max((a.upper - b.upper).abs(), (a.lower - b.lower).abs()) }

// Moves the release by Newton's method, until a lull becomes a stop.
fn home_in(spot: Spot, first_lull: Lull, distance: Int) -> Release? {
  var release = spot.release, lull = first_lull
  nudge = F64(max(spot.reach() / 1000, 10))
  for _ in 0..10 {
    if lull.miss.abs() < still / 20.0 { return release }
    across = ((try same_lull(moved(release, nudge, 0.0), lull)).miss - lull.miss) / nudge
    upward = ((try same_lull(moved(release, 0.0, nudge), lull)).miss - lull.miss) / nudge
    stride = -lull.miss / (across * across + upward * upward)
    release = moved(release, stride * across, stride * upward)
    if gap(release, spot.release) > distance { return none }
    lull = try same_lull(release, lull)
  }

  none
}

// The lull that a nearby release has at about the same time.
fn same_lull(release: Release, lull: Lull) -> Lull? {
  steps = ((lull.seconds + 0.25) / seconds(1)).to_int_clamped(0, short_steps)
  lulls(release, steps).min_by(other => (other.seconds - lull.seconds).abs())
}

fn moved(release: Release, across: F64, upward: F64) -> Release {
  Release {
    upper: nearest_angle(F64(release.upper) + across),
    lower: nearest_angle(F64(release.lower) + upward),
  }
}
