// Swings that repeat. If both arms ever stop at the same instant, the pendulum has to retrace its
// path to the start, and then do it all again. Its tip draws one clean figure. But no stop is quite
// exact, and the error can grow with each lap, so a loop also has to show in its replay that it
// repeats.
import ./fate { Test, fate_of, pose_after, seconds, short_steps }
import ./pendulum { Point, Pose, steps_per_second }
import ./release { Release }
import ./swing { tips }

// How many seconds the swing takes to repeat, if it's a loop in the short test. Nothing else
// decides what a loop is.
pub fn period_of(release: Release) -> F64? {
  claim if result is not none { fate_of(release, :short) is not :flips(_) }

  // Its period is twice the time to its first stop, which comes in the first half of the test.
  spec stop = first_stop(release, 15 * 120)
  claim if result is some(period) { stop is some(time) and identical(period, 2.0 * time) }

  // A swing that has such a stop, and no flip, is a loop exactly when it keeps both distances.
  claim if stop is some(time) and fate_of(release, :short) is not :flips(_) {
    (result is not none) == (comes_back(release, 2.0 * time) and never_strays(release, 2.0 * time))
  }

  if fate_of(release, :short) is :flips(_) { return none }
  rest = try first_still(lulls(release, short_steps / 2))
  period = 2.0 * rest.seconds
  if repeats(release, period) { period } else { none }
}

// A moment at which the arms are as slow as they get for a while. Take their two spins as a point
// that moves on a plane. The miss is how far to one side of zero it passes, as a share of the
// furthest that it has been.
pub data Lull { seconds: F64, miss: F64 }

// A lull that misses by less than this counts as a stop.
pub const still = 1e-4

fn first_still(found: [Lull]) -> Lull? { found.first_where(lull => lull.miss.abs() < still) }

pub fn lulls(release: Release, steps: Int) -> List<Lull> {
  claim identical(first_still(result)?.seconds, first_stop(release, steps))

  var found = List<Lull>(), pose = Pose.at_rest(release), fastest = 0.0
  for step in 0..steps {
    invariant identical(pose, pose_after(release, step))
    invariant identical(fastest, top_speed(release, step))
    invariant identical(first_still(found)?.seconds, first_stop(release, step))

    (x, y) = (pose.upper.spin, pose.lower.spin)
    pose = pose.next()
    (dx, dy) = (pose.upper.spin - x, pose.lower.spin - y)
    fastest = max(fastest, x.hypot(y))
    nearest_at = -(x * dx + y * dy) / (dx * dx + dy * dy)
    if 0.0 < nearest_at <= 1.0 {
      miss = (x * dy - y * dx) / dx.hypot(dy) / fastest
      found.push(Lull { seconds: seconds(step) + nearest_at * seconds(1), miss })
    }
  }

  found
}

// In meters, how far a loop's tip may be from its start at a whole period, and from its first lap
// at any time. Whole periods aren't enough, since up to half of the test comes after the last of
// them.
const widest_return = 0.05
const widest_stray = 0.2

// In these two, `path` has the tip at each step of the short test, and so has all of a first lap.
pub fn is_near_start(tip: Point, path: [Point]) -> Bool {
  tip.distance_to(tip_at(path, 0.0)) <= widest_return
}

pub fn is_near_first_lap(tip: Point, step: Int, period: F64, path: [Point]) -> Bool {
  tip.distance_to(tip_at(path, seconds(step).floor_mod(period))) <= widest_stray
}

// This only has to say whether the swing keeps both distances, so it can check one and then the
// other. `first_lapse`, in lasting.stet, has to say when it first doesn't.
fn repeats(release: Release, period: F64) -> Bool {
  claim result == (comes_back(release, period) and never_strays(release, period))

  path = tips(release, short_steps)
  for lap in 1..=short_steps {
    time = F64(lap) * period
    if not (time <= F64(Test.short.seconds)) { continue }
    if not is_near_start(tip_at(path, time), path) { return false }
  }

  for step, tip in path {
    if not is_near_first_lap(tip, step, period, path) { return false }
  }

  true
}

fn tip_at(path: [Point], time: F64) -> Point {
  path[(time * F64(steps_per_second)).round().to_int_clamped(0, short_steps)]
}

// At each whole period within the test, the tip is within 5 cm of its start. A period is longer
// than a step, so there are fewer laps than steps.
spec fn comes_back(release: Release, period: F64) -> Bool {
  every lap in 1..=short_steps {
    time = F64(lap) * period
    if time <= 30.0 {
      replayed_tip(release, time).distance_to(replayed_tip(release, 0.0)) <= 0.05
    }
  }
}

// At no moment of the test is the tip over 20 cm from where it was at that point of the first lap.
spec fn never_strays(release: Release, period: F64) -> Bool {
  every step in 0..=short_steps {
    first_lap = replayed_tip(release, seconds(step).floor_mod(period))
    pose_after(release, step).tip().distance_to(first_lap) <= 0.2
  }
}

// Where a replay has the tip, at its nearest step to a time in the test.
pub spec fn replayed_tip(release: Release, time: F64) -> Point {
  pose_after(release, (time * 120.0).round().to_int_clamped(0, short_steps)).tip()
}

// The time at which the arms first stop within this many steps, if they do. In one step their two
// spins go along a line, and they stop if it passes zero by under a ten-thousandth of their top
// speed so far.
spec fn first_stop(release: Release, steps: Int) -> F64? {
  decreases steps

  if steps <= 0 { return none }
  if first_stop(release, steps - 1) is some(time) { return time }
  (before, after) = (pose_after(release, steps - 1), pose_after(release, steps))
  (x, y) = (before.upper.spin, before.lower.spin)
  (dx, dy) = (after.upper.spin - x, after.lower.spin - y)
  share = -(x * dx + y * dy) / (dx * dx + dy * dy)
  distance = (x * dy - y * dx) / dx.hypot(dy)
  is_stop = 0.0 < share <= 1.0 and (distance / top_speed(release, steps)).abs() < 0.0001
  if is_stop { seconds(steps - 1) + share * seconds(1) } else { none }
}

// The fastest that the arms have been at the start of any of this many steps.
spec fn top_speed(release: Release, steps: Int) -> F64 {
  decreases steps

  if steps <= 0 { return 0.0 }
  pose = pose_after(release, steps - 1)
  max(top_speed(release, steps - 1), pose.upper.spin.hypot(pose.lower.spin))
}
