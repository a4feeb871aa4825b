import math { pi }

fn fate_at(upper: F64, lower: F64) -> Fate { fate_of(Release.from_degrees(upper, lower), :short) }

test "the energy runs out where 2 cos(upper) + cos(lower) is 1" {
  // With the arms in line, that's at acos(1/3), or 70.5288°.
  expect fate_at(70.528, 70.528) == :too_low and fate_at(70.529, 70.529) != :too_low
  expect fate_at(-89.999, 0.0) == :too_low and fate_at(-90.001, 0.0) != :too_low
  expect fate_at(0.0, 179.9) == :too_low and fate_at(1.0, 179.9) != :too_low
}

test "a release with just enough energy outlasts the test, and isn't called too low" {
  expect fate_at(71.0, 71.0) == :outlasts
}

// With exactly enough energy to stand upright, the lower arm would take forever to get there.
test "a release that's exactly on the shore is too low, unless it starts upright" {
  expect fate_at(90.0, 0.0) == :too_low and fate_at(60.0, 90.0) == :too_low
  expect fate_at(0.0, 180.0) == :outlasts
}

// With the upper arm straight down, any lean of the lower arm leaves it short of the top.
test "a release at the very tip of the lowland is too low" {
  expect fate_at(0.0, each(179.999999, -179.999999, 179.999999999)) == :too_low
}

fn expect_no_flip(release: Release) {
  var pose = Pose.at_rest(release)
  for _ in 0..long_steps {
    expect not is_flip(pose, pose.next())
    pose = pose.next()
  }
}

test "a release that's too low doesn't flip in the long test's time" (release: Release) {
  if fate_of(release, :short) == :too_low { expect_no_flip(release) }
}

test "nor does one that's only just too low" {
  upper = F64(each(0..90))
  lower = (1.0 - 2.0 * upper.to_radians().cos()).acos().to_degrees() - 0.0001
  expect fate_at(upper, lower) == :too_low
  expect_no_flip(Release.from_degrees(upper, lower))
}

// Here the least push would do it.
test "nor does one whose lower arm starts a hair from upright" {
  hair = 10.pow(each(0..10))
  for share in [-70, -35, 0, 35, 70] {
    release = Release { upper: hair * share / 100, lower: 180_000_000_000 - hair }
    expect fate_of(release, :short) == :too_low
    expect_no_flip(release)
  }
}

test "a release and its mirror image have the same fate" (release: Release) {
  expect fate_of(release, :short)
    == fate_of(Release { upper: -release.upper, lower: -release.lower }, :short)
}

test "180° and -180° are each a hair short of upright, on their own side" {
  (lower, nearby, time) = each((180.0, 179.999999999, "1.58"), (-180.0, -179.999999999, "0.01"))
  expect fate_at(30.0, lower) is :flips(step) and seconds(step).to_fixed(2) == time
  expect fate_at(30.0, lower) == fate_at(30.0, nearby)
}

// The times are from a separate program, which used the textbook's equations and steps of 0.1 ms.
test "a flip is dated to the step in which it happens" {
  (upper, lower, time) = each(
    (-100.0, 170.0, 0.4003),
    (135.0, 30.0, 1.4890),
    (90.0, -90.0, 1.4599),
    (150.0, -60.0, 2.1529),
    (160.0, 20.0, 2.9687),
    (120.0, 120.0, 6.8907),
  )
  expect fate_at(upper, lower) is :flips(step) and seconds(step - 1) < time <= seconds(step)
}

// How far a weight is above its lowest place, on an arm at this angle. It's the series for
// 1 - cos, which keeps its digits however small the angle is.
fn lift_at(angle: Int) -> F64 {
  turn = F64(angle) / 180e9 * pi
  var term = -1.0, total = 0.0
  for n in 2..40 by 2 {
    term *= -turn * turn / F64(n * (n - 1))
    total += term
  }

  total
}

// The greatest upper angle that doesn't pay for the climb of a lower arm that's this far from
// upright. The upper arm lifts both weights.
fn shore_for(lean: Int) -> Int {
  var inside = 0, outside = 91_000_000_000
  while outside - inside > 1 {
    middle = (inside + outside) / 2
    if 2.0 * lift_at(middle) < lift_at(lean) { inside = middle } else { outside = middle }
  }

  inside
}

test "all along the shore, and at every scale, the energy runs out where it should" (share: u32) {
  // Each run goes from the tip to the widest place, and tries all four quarters of the map.
  for halvings in 0..38 {
    lean = max((180_000_000_000 - Int(share) * 20) >> halvings, 1)
    shore = shore_for(lean)
    for (across, upward) in [(1, 1), (1, -1), (-1, 1), (-1, -1)] {
      lower = upward * (180_000_000_000 - lean)

      // The shore itself may be within rounding of a whole billionth.
      expect not has_energy_to_flip(Release { upper: across * max(shore - 1, 0), lower })
      expect has_energy_to_flip(Release { upper: across * (shore + 2), lower })
    }
  }
}
