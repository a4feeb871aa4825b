// The test that each point of the map is put to, and what can come of it.
import ./pendulum { Pose, is_flip, stepped, steps_per_second }
import ./release { Angle, Release, half_turn, radians }

pub const test_seconds = 30
pub const test_steps = test_seconds * steps_per_second

pub type Step = Int where 1 <= it <= test_steps

pub type Fate =
  | too_low   // It hasn't the energy to flip, however long it swings.
  | outlasts  // It has the energy, but it didn't flip during the test.
  | flips(Step)

// The cheapest way over the top is with the upper arm hanging straight down. So what the two
// weights lose as that arm comes down has to pay for the lower one's climb to upright.
pub fn has_energy_to_flip(release: Release) -> Bool {
  // No release with the lower arm upright is too low, wherever its upper arm is.
  claim if release.lower.abs() == half_turn { result }

  lean = half_turn - release.lower.abs()
  lean == 0 or 2.0 * rise(release.upper) > rise(lean)
}

// How far the end of an arm rises as it turns this far from straight down, or in its last turn to
// straight up. That's 1 - cos, but a cosine would round away the smallest angles on the map.
fn rise(angle: Angle) -> F64 {
  half_chord = (radians(angle) / 2.0).sin()
  2.0 * half_chord * half_chord
}

// The swing that belongs to a release. The map and the replays are both held to this.
pub spec fn pose_after(release: Release, steps: Int) -> Pose {
  decreases steps

  if steps <= 0 { Pose.at_rest(release) } else { stepped(pose_after(release, steps - 1)) }
}

pub spec fn flips_at(release: Release, step: Int) -> Bool {
  is_flip(pose_after(release, step - 1), pose_after(release, step))
}

pub spec fn has_no_flip_before(release: Release, step: Int) -> Bool {
  every earlier in 1..step { not flips_at(release, earlier) }
}

pub fn fate_of(release: Release) -> Fate {
  claim (result is :too_low) == not has_energy_to_flip(release)
  claim if result is :flips(step) {
    flips_at(release, step) and has_no_flip_before(release, step)
  }

  claim if result is :outlasts { has_no_flip_before(release, test_steps + 1) }

  if not has_energy_to_flip(release) { return :too_low }
  var pose = Pose.at_rest(release)
  for step in 1..=test_steps {
    invariant identical(pose, pose_after(release, step - 1)) and has_no_flip_before(release, step)

    next = pose.next()
    if is_flip(pose, next) { return :flips(step) }
    pose = next
  }

  :outlasts
}

pub fn seconds(steps: Int) -> F64 { F64(steps) / F64(steps_per_second) }
