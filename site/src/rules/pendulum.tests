fn after(release: Release, steps: Int) -> Pose {
  var pose = Pose.at_rest(release)
  for _ in 0..steps { pose = pose.next() }
  pose
}

// In joules, for weights of one kilogram. It's 0 at rest and 58.86 with both arms straight up.
fn energy(pose: Pose) -> F64 {
  (upper, lower) = (pose.upper, pose.lower)
  tip_across = upper.down * upper.spin + lower.down * lower.spin
  tip_up = upper.right * upper.spin + lower.right * lower.spin
  motion = (upper.spin.powi(2) + tip_across.powi(2) + tip_up.powi(2)) / 2.0
  motion + 9.81 * (3.0 - pose.elbow().down - pose.tip().down)
}

// The textbook's equations, in angles. The state is both angles and then both spins.
fn textbook_rates(state: [F64]) -> List<F64> {
  [a, b, a_spin, b_spin] = state else panic("a state has four numbers")
  divisor = 3.0 - (2.0 * (a - b)).cos()
  a_pull = -3.0 * 9.81 * a.sin()
    - 9.81 * (a - 2.0 * b).sin()
    - 2.0 * (a - b).sin() * (b_spin.powi(2) + a_spin.powi(2) * (a - b).cos())
  b_pull = 2.0 * (a - b).sin()
    * (2.0 * a_spin.powi(2) + 2.0 * 9.81 * a.cos() + b_spin.powi(2) * (a - b).cos())
  [a_spin, b_spin, a_pull / divisor, b_pull / divisor]
}

// Both angles after one second, by the midpoint method in very small steps.
fn textbook_angles(release: Release) -> (F64, F64) {
  var state: List<F64> = [radians(release.upper), radians(release.lower), 0.0, 0.0]
  for _ in 0..4000 {
    early = textbook_rates(state)
    middle = textbook_rates(List.filled_by(4, i => state[i] + early[i] / 8000.0))
    state = List.filled_by(4, i => state[i] + middle[i] / 4000.0)
  }

  (state[0], state[1])
}

test "the first second agrees with the textbook's equations" (release: Release) {
  (upper, lower) = textbook_angles(release)
  tip = Point { right: upper.sin() + lower.sin(), down: upper.cos() + lower.cos() }
  expect after(release, steps_per_second).tip().distance_to(tip) < 0.002
}

test "half a minute keeps the energy and the arms' lengths" (release: Release) {
  pose = after(release, 30 * steps_per_second)
  start = energy(Pose.at_rest(release))
  expect energy(pose).is_near(start, 0.005 * start + 1e-9)
  expect pose.elbow().distance_to(Point { right: 0.0, down: 0.0 }).is_near(1.0, 1e-6)
  expect pose.elbow().distance_to(pose.tip()).is_near(1.0, 1e-6)
}

test "a small swing in the slow mode comes back after 2.621 seconds" {
  // The period is 2π / √(g (2 − √2)), when the lower angle is √2 times the upper one.
  release = Release.from_degrees(1.0, 1.41421356)
  start = Pose.at_rest(release).tip()
  expect after(release, 157).tip().right.is_near(-start.right, 1e-5)
  expect after(release, 315).tip().right.is_near(start.right, 1e-5)
}

test "passing over the top is a flip, from either side, and passing underneath isn't" {
  side = each(1.0, -1.0)
  pose_at =
    [179.0, -179.0, 1.0, -1.0].map(lower => Pose.at_rest(Release.from_degrees(0.0, side * lower)))
  expect is_flip(pose_at[0], pose_at[1])
  expect not is_flip(pose_at[0], pose_at[0])
  expect not is_flip(pose_at[2], pose_at[3])
}

// A saved pin holds only its angles. This swing is wild enough to show any change to the
// arithmetic.
test "a wild swing ends the test where it always has" {
  tip = after(Release { upper: 120_000_000_001, lower: 119_999_999_999 }, 30 * steps_per_second)
    .tip()
  expect (tip.right.to_fixed(6), tip.down.to_fixed(6)) == ("-0.545932", "0.052223")
}
