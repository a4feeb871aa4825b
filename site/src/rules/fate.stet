// The test that each point of the map is put to, and what can come of it.
import ./pendulum { Pose, is_flip, stepped, steps_per_second }
import ./release { Release }

pub const test_seconds = 30
pub const test_steps = test_seconds * steps_per_second

pub type Step = Int where 1 <= it <= test_steps

pub type Fate =
  | too_low   // It hasn't the energy to flip, however long it swings.
  | outlasts  // It has the energy, but it didn't flip during the test.
  | flips(Step)

// The heights of the two weights above the pivot, added up. At rest, that's all of the energy.
pub fn height(pose: Pose) -> F64 { -2.0 * pose.upper.down - pose.lower.down }

// The cheapest way over the top is with the upper arm hanging straight down.
const lowest_flip = -1.0

pub fn has_energy_to_flip(release: Release) -> Bool { height(Pose.at_rest(release)) >= lowest_flip }

// No pose with the lower arm upright is lower than that.
pub proof fn every_flip_is_that_high(pose: Pose) {
  require pose.lower.down == -1.0, -1.0 <= pose.upper.down <= 1.0
  claim height(pose) >= lowest_flip
}

// The swing that belongs to a release. The map and the replays are both held to this.
pub spec fn pose_after(release: Release, steps: Int) -> Pose {
  decreases steps

  if steps <= 0 { Pose.at_rest(release) } else { stepped(pose_after(release, steps - 1)) }
}

pub spec fn flips_at(release: Release, step: Int) -> Bool {
  is_flip(pose_after(release, step - 1), pose_after(release, step))
}

pub spec fn has_no_flip_before(release: Release, step: Int) -> Bool {
  every earlier in 1..step { not flips_at(release, earlier) }
}

pub fn fate_of(release: Release) -> Fate {
  claim (result is :too_low) == not has_energy_to_flip(release)
  claim if result is :flips(step) {
    flips_at(release, step) and has_no_flip_before(release, step)
  }

  claim if result is :outlasts { has_no_flip_before(release, test_steps + 1) }

  if not has_energy_to_flip(release) { return :too_low }
  var pose = Pose.at_rest(release)
  for step in 1..=test_steps {
    invariant identical(pose, pose_after(release, step - 1)) and has_no_flip_before(release, step)

    next = pose.next()
    if is_flip(pose, next) { return :flips(step) }
    pose = next
  }

  :outlasts
}

pub fn seconds(steps: Int) -> F64 { F64(steps) / F64(steps_per_second) }
