// Swings that repeat. If both arms ever stop at the same instant, the pendulum has to retrace its
// path to the start, and then do it all again. Its tip draws one clean figure. But no stop is quite
// exact, and the error can grow with each lap, so a loop also has to show in its replay that it
// repeats.
import ./fate {
  Step, Test, fate_of, flips_at, has_energy_to_flip, long_steps, pose_after, seconds, short_steps,
}
import ./pendulum { Point, Pose, steps_per_second }
import ./release { Release, nearest_angle }
import ./spot { Spot }
import ./swing { Swing, tips }

// How many seconds the swing takes to repeat, if it's a loop in the short test. Nothing else
// decides what a loop is.
pub fn period_of(release: Release) -> F64? {
  claim if result is some(period) { comes_back(release, period) }
  claim if result is some(period) { never_strays(release, period) }
  claim if result is not none { fate_of(release, :short) is not :flips(_) }

  // Its period is twice the time to its first stop, which comes in the first half of the test.
  spec stop = first_stop(release, 15 * 120)
  claim if result is some(period) { stop is some(time) and identical(period, 2.0 * time) }

  // No swing is refused for any other reason.
  claim if stop is some(time) and fate_of(release, :short) is not :flips(_) {
    (result is not none) == (comes_back(release, 2.0 * time) and never_strays(release, 2.0 * time))
  }

  if fate_of(release, :short) is :flips(_) { return none }
  rest = try first_still(lulls(release, short_steps / 2))
  period = 2.0 * rest.seconds
  if repeats(release, period) { period } else { none }
}

// In meters, how far a loop's tip may be from its start at a whole period, and from its first lap
// at any time. Whole periods aren't enough, since up to half of the test comes after the last of
// them.
const widest_return = 0.05
const widest_stray = 0.2

fn repeats(release: Release, period: F64) -> Bool {
  claim result == (comes_back(release, period) and never_strays(release, period))

  path = tips(release, short_steps)
  for lap in 1..=short_steps {
    time = F64(lap) * period
    if not (time <= F64(Test.short.seconds)) { continue }
    if not (tip_at(path, time).distance_to(tip_at(path, 0.0)) <= widest_return) { return false }
  }

  for step, tip in path {
    first_lap = tip_at(path, seconds(step).floor_mod(period))
    if not (tip.distance_to(first_lap) <= widest_stray) { return false }
  }

  true
}

fn tip_at(path: [Point], time: F64) -> Point {
  path[(time * F64(steps_per_second)).round().to_int_clamped(0, short_steps)]
}

// At each whole period within the test, the tip is within 5 cm of its start. A period is longer
// than a step, so there are fewer laps than steps.
spec fn comes_back(release: Release, period: F64) -> Bool {
  every lap in 1..=short_steps {
    time = F64(lap) * period
    if time <= 30.0 {
      replayed_tip(release, time).distance_to(replayed_tip(release, 0.0)) <= 0.05
    }
  }
}

// At no moment of the test is the tip over 20 cm from where it was at that point of the first lap.
spec fn never_strays(release: Release, period: F64) -> Bool {
  every step in 0..=short_steps {
    first_lap = replayed_tip(release, seconds(step).floor_mod(period))
    pose_after(release, step).tip().distance_to(first_lap) <= 0.2
  }
}

// Where a replay has the tip, at its nearest step to a time in the test.
spec fn replayed_tip(release: Release, time: F64) -> Point {
  pose_after(release, (time * 120.0).round().to_int_clamped(0, short_steps)).tip()
}

// The time at which the arms first stop within this many steps, if they do. In one step their two
// spins go along a line, and they stop if it passes zero by under a ten-thousandth of their top
// speed so far.
spec fn first_stop(release: Release, steps: Int) -> F64? {
  decreases steps

  if steps <= 0 { return none }
  if first_stop(release, steps - 1) is some(time) { return time }
  (before, after) = (pose_after(release, steps - 1), pose_after(release, steps))
  (x, y) = (before.upper.spin, before.lower.spin)
  (dx, dy) = (after.upper.spin - x, after.lower.spin - y)
  share = -(x * dx + y * dy) / (dx * dx + dy * dy)
  distance = (x * dy - y * dx) / dx.hypot(dy)
  is_stop = 0.0 < share <= 1.0 and (distance / top_speed(release, steps)).abs() < 0.0001
  if is_stop { seconds(steps - 1) + share * seconds(1) } else { none }
}

// The fastest that the arms have been at the start of any of this many steps.
spec fn top_speed(release: Release, steps: Int) -> F64 {
  decreases steps

  if steps <= 0 { return 0.0 }
  pose = pose_after(release, steps - 1)
  max(top_speed(release, steps - 1), pose.upper.spin.hypot(pose.lower.spin))
}

// A loop's period, and the step of a test at which it stops repeating. One that has such a step is
// brief, and any other lasts the test.
pub data Repetition { period: F64, until: Step? }

pub fn repetition_of(release: Release, test: Test) -> Repetition? {
  claim identical(result?.period, period_of(release))
  claim if result is some(found) {
    if test == :short {
      found.until is none
    } else {
      is_first_lapse(release, found.period, found.until)
    }
  }

  period = try period_of(release)
  Repetition { period, until: if test == :long { first_lapse(release, period) } else { none } }
}

pub fn is_lasting(repetition: Repetition?) -> Bool {
  repetition is some(found) and found.until is none
}

fn first_lapse(release: Release, period: F64) -> Step? {
  claim is_first_lapse(release, period, result)

  (start, returns) = (tips(release, short_steps), return_steps(period))
  var swing = Swing(release)
  for step in 1..=long_steps {
    invariant swing.release == release and swing.steps == step - 1 and swing.first_flip is none
    invariant every earlier in 1..step { not lapses_at(release, period, earlier) }

    swing.step()
    tip = swing.pose.tip()
    is_repeating = swing.first_flip is none
      and tip.distance_to(tip_at(start, seconds(step).floor_mod(period))) <= widest_stray
      and (not returns[step] or tip.distance_to(tip_at(start, 0.0)) <= widest_return)
    prove is_repeating == not lapses_at(release, period, step)
    if not is_repeating { return step }
  }

  none
}

// For each step of the long test, whether it's the nearest to a whole period.
fn return_steps(period: F64) -> List<Bool> {
  claim result.size == long_steps + 1
  claim every step in 0..=long_steps { result[step] == is_return(period, step) }

  var returns = List.filled(long_steps + 1, false)
  for lap in 1..=long_steps {
    invariant every step in 0..=long_steps {
      returns[step] == any earlier in 1..lap { lap_ends_at(period, earlier, step) }
    }

    time = F64(lap) * period
    if time <= F64(Test.long.seconds) {
      returns[(time * F64(steps_per_second)).round().to_int_clamped(0, long_steps)] = true
    }
  }

  returns
}

// Whether this is the first step in 300 seconds at which a loop fails, or none if it never does.
spec fn is_first_lapse(release: Release, period: F64, lapse: Step?) -> Bool {
  if lapse is some(step) {
    lapses_at(release, period, step)
      and every earlier in 1..step { not lapses_at(release, period, earlier) }
  } else {
    every step in 1..=300 * 120 { not lapses_at(release, period, step) }
  }
}

// It flips, or is over 20 cm from its first lap, or over 5 cm from its start at a whole period.
spec fn lapses_at(release: Release, period: F64, step: Int) -> Bool {
  tip = pose_after(release, step).tip()
  flips_at(release, step)
    or not (tip.distance_to(replayed_tip(release, seconds(step).floor_mod(period))) <= 0.2)
    or (is_return(period, step) and not (tip.distance_to(replayed_tip(release, 0.0)) <= 0.05))
}

spec fn is_return(period: F64, step: Int) -> Bool {
  any lap in 1..=long_steps { lap_ends_at(period, lap, step) }
}

spec fn lap_ends_at(period: F64, lap: Int, step: Int) -> Bool {
  time = F64(lap) * period
  time <= 300.0 and (time * 120.0).round().to_int_clamped(0, long_steps) == step
}

// A search widens through these many of a spot's reaches. The last is about a third of the view.
const search_reaches = [4, 12, 36]

// Looks near a spot for a loop that lasts the test, and passes over swings that only seem to
// repeat.
pub fn find_loop(spot: Spot, test: Test) -> Release? {
  claim if result is some(found) {
    period_of(found) is not none and gap(found, spot.release) <= 36 * spot.reach()
  }

  // Under the long test it never fails in 300 seconds, and isn't too low unless the spot is.
  claim if result is some(found) and test == :long {
    period_of(found) is some(period)
      and is_first_lapse(found, period, none)
      and (has_energy_to_flip(found) or not has_energy_to_flip(spot.release))
  }

  for reaches in search_reaches {
    if loop_within(spot, test, reaches * spot.reach()) is some(found) { return found }
  }

  none
}

// Prefers the loop that repeats soonest.
fn loop_within(spot: Spot, test: Test, distance: Int) -> Release? {
  claim if result is some(found) {
    is_answer(spot, test, found) and gap(found, spot.release) <= distance
  }

  for lull in lulls(spot.release, short_steps / 2) {
    found = home_in(spot, lull, distance) else continue
    if gap(found, spot.release) <= distance and is_answer(spot, test, found) { return found }
  }

  none
}

fn is_answer(spot: Spot, test: Test, found: Release) -> Bool {
  sinks = has_energy_to_flip(spot.release) and not has_energy_to_flip(found)
  not (test == :long and sinks) and is_lasting(repetition_of(found, test))
}

fn gap(a: Release, b: Release) -> Int { max((a.upper - b.upper).abs(), (a.lower - b.lower).abs()) }

// A moment at which the arms are as slow as they get for a while. Take their two spins as a point
// that moves on a plane. The miss is how far to one side of zero it passes, as a share of the
// furthest that it has been.
data Lull { seconds: F64, miss: F64 }

// A lull that misses by less than this counts as a stop.
const still = 1e-4

fn first_still(found: [Lull]) -> Lull? { found.first_where(lull => lull.miss.abs() < still) }

fn lulls(release: Release, steps: Int) -> List<Lull> {
  claim identical(first_still(result)?.seconds, first_stop(release, steps))

  var found = List<Lull>(), pose = Pose.at_rest(release), fastest = 0.0
  for step in 0..steps {
    invariant identical(pose, pose_after(release, step))
    invariant identical(fastest, top_speed(release, step))
    invariant identical(first_still(found)?.seconds, first_stop(release, step))

    (x, y) = (pose.upper.spin, pose.lower.spin)
    pose = pose.next()
    (dx, dy) = (pose.upper.spin - x, pose.lower.spin - y)
    fastest = max(fastest, x.hypot(y))
    nearest_at = -(x * dx + y * dy) / (dx * dx + dy * dy)
    if 0.0 < nearest_at <= 1.0 {
      miss = (x * dy - y * dx) / dx.hypot(dy) / fastest
      found.push(Lull { seconds: seconds(step) + nearest_at * seconds(1), miss })
    }
  }

  found
}

// Moves the release by Newton's method, until a lull becomes a stop.
fn home_in(spot: Spot, first_lull: Lull, distance: Int) -> Release? {
  var release = spot.release, lull = first_lull
  nudge = F64(max(spot.reach() / 1000, 10))
  for _ in 0..10 {
    if lull.miss.abs() < still / 20.0 { return release }
    across = ((try same_lull(moved(release, nudge, 0.0), lull)).miss - lull.miss) / nudge
    upward = ((try same_lull(moved(release, 0.0, nudge), lull)).miss - lull.miss) / nudge
    stride = -lull.miss / (across * across + upward * upward)
    release = moved(release, stride * across, stride * upward)
    if gap(release, spot.release) > distance { return none }
    lull = try same_lull(release, lull)
  }

  none
}

// The lull that a nearby release has at about the same time.
fn same_lull(release: Release, lull: Lull) -> Lull? {
  steps = ((lull.seconds + 0.25) / seconds(1)).to_int_clamped(0, short_steps)
  lulls(release, steps).min_by(other => (other.seconds - lull.seconds).abs())
}

fn moved(release: Release, across: F64, upward: F64) -> Release {
  Release {
    upper: nearest_angle(F64(release.upper) + across),
    lower: nearest_angle(F64(release.lower) + upward),
  }
}
