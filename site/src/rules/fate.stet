// The test that each point of the map is put to, and what can come of it.
import ./pendulum { Pose, is_flip, stepped, steps_per_second }
import ./release { Angle, Release, half_turn, radians }

pub table Test | seconds: Int {
  short        | 30
  long         | 300
}

pub fn Test.steps(self) -> Size {
  claim result == if self == :long { 36_000 } else { 3600 }

  @seconds * steps_per_second
}

pub fn Test.other(self) -> Test {
  if self == :short { :long } else { :short }
}

pub const short_steps = Test.short.steps()
pub const long_steps = Test.long.steps()

pub type Step = Int where 1 <= it <= long_steps

pub type Fate =
  | too_low   // It hasn't the energy to flip, however long it swings.
  | outlasts  // It has the energy, but it didn't flip during the test.
  | flips(Step)

// The cheapest way over the top is with the upper arm hanging straight down. So what the two
// weights lose as that arm comes down has to pay for the lower one's climb to upright.
pub fn has_energy_to_flip(release: Release) -> Bool {
  // No release with the lower arm upright is too low, wherever its upper arm is.
  claim if release.lower.abs() == half_turn { result }

  lean = half_turn - release.lower.abs()
  lean == 0 or 2.0 * rise(release.upper) > rise(lean)
}

// How far the end of an arm rises as it turns this far from straight down, or in its last turn to
// straight up. That's 1 - cos, but a cosine would round away the smallest angles on the map.
fn rise(angle: Angle) -> F64 {
  half_chord = (radians(angle) / 2.0).sin()
  2.0 * half_chord * half_chord
}

// The swing that belongs to a release. The map and the replays are both held to this.
pub spec fn pose_after(release: Release, steps: Int) -> Pose {
  decreases steps

  if steps <= 0 { Pose.at_rest(release) } else { stepped(pose_after(release, steps - 1)) }
}

pub spec fn flips_at(release: Release, step: Int) -> Bool {
  is_flip(pose_after(release, step - 1), pose_after(release, step))
}

pub spec fn has_no_flip_before(release: Release, step: Int) -> Bool {
  every earlier in 1..step { not flips_at(release, earlier) }
}

pub fn fate_of(release: Release, test: Test) -> Fate {
  claim (result is :too_low) == not has_energy_to_flip(release)
  claim if result is :flips(step) {
    step <= test.steps() and flips_at(release, step) and has_no_flip_before(release, step)
  }

  claim if result is :outlasts { has_no_flip_before(release, test.steps() + 1) }

  if not has_energy_to_flip(release) { return :too_low }
  var pose = Pose.at_rest(release)
  for step in 1..=test.steps() {
    invariant identical(pose, pose_after(release, step - 1)) and has_no_flip_before(release, step)

    next = pose.next()
    if is_flip(pose, next) { return :flips(step) }
    pose = next
  }

  :outlasts
}

// The long test only carries the same swing on.
pub proof fn long_test_carries_on(release: Release) {
  spec short = fate_of(release, :short)
  spec long = fate_of(release, :long)
  claim if short is :outlasts { long is :outlasts or is_lucky(long) } else { long == short }
  claim not is_lucky(short)
}

// Whether it's a flip that comes too late for the short test to see.
pub fn is_lucky(fate: Fate) -> Bool {
  claim result == (fate is :flips(step) and step > 30 * 120)

  fate is :flips(step) and step > short_steps
}

pub fn seconds(steps: Int) -> F64 { F64(steps) / F64(steps_per_second) }
