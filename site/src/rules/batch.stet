// Finds the fates of many releases at once. It gives what `fate_of` gives, in under half the time,
// since the processor can swing the pendulums side by side in lanes.
import ./fate {
  Fate, Step, Test, fate_of, flips_at, has_energy_to_flip, has_no_flip_before, pose_after,
}
import ./pendulum { Arm, Pose, is_flip, stepped }
import ./release { Release }

pub fn fates_of(releases: [Release], test: Test) -> List<Fate> {
  claim result.size == releases.size
  claim every i, release in releases { result[i] == fate_of(release, test) }

  flips = first_flips(releases, test)
  var fates = List<Fate>()
  for i, release in releases {
    invariant fates.size == i and every j in 0..i { fates[j] == fate_of(releases[j], test) }

    fates.push(fate_given(release, test, flips[i]))
  }

  fates
}

fn fate_given(release: Release, test: Test, flip: Step?) -> Fate {
  proved require if has_energy_to_flip(release) { is_outcome(release, test, flip) }
  claim result == fate_of(release, test)

  if not has_energy_to_flip(release) { return :too_low }
  if flip is some(step) { :flips(step) } else { :outlasts }
}

pub const lane_count = 16

// The lanes take this many steps between looks at which have finished.
const stride = 24
expect Test.all.all(test => test.steps() % stride == 0)

// Which release a lane is testing, and how many steps it has taken.
data Trial { index: Int, steps: Int = 0 }

// As soon as a lane is free it takes the next release, so that a slow one holds up no others.
fn first_flips(releases: [Release], test: Test) -> List<Step?> {
  claim result.size == releases.size
  claim every i, release in releases {
    if has_energy_to_flip(release) { is_outcome(release, test, result[i]) }
  }

  var flips = List.filled<Step?>(releases.size, none)
  var waiting = worth_testing(releases)
  var trials = List.filled<Trial?>(lane_count, none)
  var lanes = Lanes {}
  while not waiting.is_empty() or trials.any(trial => trial is not none) {
    // No release is dropped, and each busy lane is on its own release's swing.
    invariant is_none_lost(releases, test, flips, waiting, trials)
    invariant every lane in 0..lane_count {
      is_on_track(releases, test, trials[lane], lanes.pose(lane))
    }

    for lane in 0..lane_count {
      invariant is_none_lost(releases, test, flips, waiting, trials)
      invariant every other in 0..lane_count {
        is_on_track(releases, test, trials[other], lanes.pose(other))
      }

      if trials[lane] is none and waiting.pop() is some(index) {
        lanes.set(lane, Pose.at_rest(releases[index]))
        trials[lane] = Trial { index }
      }
    }

    spec before = lanes
    for lane, step in lanes.take_stride() {
      invariant is_none_lost(releases, test, flips, waiting, trials)

      // The trials that have been looked at have caught up with their lanes, and the rest are a
      // stride behind.
      invariant every other in 0..lane {
        is_on_track(releases, test, trials[other], lanes.pose(other))
      }

      invariant every other in lane..lane_count {
        is_on_track(releases, test, trials[other], before.pose(other))
      }

      trial = trials[lane] else continue
      proof swing_goes_on(releases[trial.index], trial.steps, stride)
      if step > 0 { flips[trial.index] = trial.steps + step }
      steps = trial.steps + stride
      trials[lane] = if step > 0 or steps == test.steps() { none } else { Trial { ..trial, steps } }
    }
  }

  flips
}

// The positions of the releases that have the energy to flip.
fn worth_testing(releases: [Release]) -> List<Int> {
  claim every index in result { 0 <= index < releases.size }
  claim every i, release in releases {
    if has_energy_to_flip(release) { result.has(i) }
  }

  var indexes = List<Int>()
  for i, release in releases {
    // None so far has been missed.
    invariant every j in 0..i {
      if has_energy_to_flip(releases[j]) { indexes.has(j) }
    }

    if has_energy_to_flip(release) { indexes.push(i) }
  }

  indexes
}

// Each of a pose's numbers has a row of its own, which is what vector instructions need.
type Row = [F64; lane_count]

data Arms {
  right: Row = [0.0; lane_count],
  down: Row = [1.0; lane_count],
  spin: Row = [0.0; lane_count],
}

data Lanes { upper: Arms = Arms {}, lower: Arms = Arms {} }

// Returns the step of this stride in which each lane first flipped, or 0 if it didn't.
simd fn Lanes.take_stride(edit self) -> [Int; lane_count] {
  claim every lane in 0..lane_count {
    identical(@pose(lane), later((old self).pose(lane), stride))
      and result[lane] == flip_within((old self).pose(lane), stride)
  }

  var flipped_in = [0; lane_count]
  for step in 1..=stride {
    for lane in 0..lane_count {
      // The lanes before this one have taken the step, and the rest haven't yet.
      invariant every other in 0..lane_count {
        steps = if other < lane { step } else { step - 1 }
        identical(@pose(other), later((old self).pose(other), steps))
          and flipped_in[other] == flip_within((old self).pose(other), steps)
      }

      pose = @pose(lane)
      next = pose.next_inline()
      prove identical(next, stepped(pose))
      @set(lane, next)
      is_first_flip = is_flip(pose, next) and flipped_in[lane] == 0
      flipped_in[lane] = if is_first_flip { step } else { flipped_in[lane] }
    }
  }

  flipped_in
}

inline fn Lanes.pose(self, lane: Int) -> Pose {
  Pose { upper: @upper.get(lane), lower: @lower.get(lane) }
}

inline fn Lanes.set(edit self, lane: Int, pose: Pose) {
  @upper.set(lane, pose.upper)
  @lower.set(lane, pose.lower)
}

inline fn Arms.get(self, lane: Int) -> Arm {
  Arm { right: @right[lane], down: @down[lane], spin: @spin[lane] }
}

inline fn Arms.set(edit self, lane: Int, arm: Arm) {
  @right[lane] = arm.right
  @down[lane] = arm.down
  @spin[lane] = arm.spin
}

// The rest is only for the proof.

// Whether this is the release's first flip, or none if it has no flip in the test.
spec fn is_outcome(release: Release, test: Test, flip: Step?) -> Bool {
  if flip is some(step) {
    step <= test.steps() and flips_at(release, step) and has_no_flip_before(release, step)
  } else {
    has_no_flip_before(release, test.steps() + 1)
  }
}

// Each release has its outcome, or else it has none yet and is waiting or in a lane.
spec fn is_none_lost(
  releases: [Release],
  test: Test,
  flips: [Step?],
  waiting: [Int],
  trials: [Trial?],
) -> Bool {
  flips.size == releases.size and every i, release in releases {
    not has_energy_to_flip(release)
      or is_outcome(release, test, flips[i])
      or (flips[i] is none and (waiting.has(i) or any trial in trials { trial?.index == i }))
  }
}

// A lane that's in use is a whole number of strides into its release's swing, with no flip so far.
spec fn is_on_track(releases: [Release], test: Test, trial: Trial?, pose: Pose) -> Bool {
  Trial { index, steps } = trial else return true
  0 <= index < releases.size
    and 0 <= steps < test.steps()
    and steps % stride == 0
    and identical(pose, pose_after(releases[index], steps))
    and has_no_flip_before(releases[index], steps + 1)
}

spec fn later(pose: Pose, steps: Int) -> Pose {
  decreases steps

  if steps <= 0 { pose } else { stepped(later(pose, steps - 1)) }
}

// The first of this many steps in which a pose flips, or 0 if it doesn't.
spec fn flip_within(pose: Pose, steps: Int) -> Int {
  decreases steps

  if steps <= 0 { return 0 }
  earlier = flip_within(pose, steps - 1)
  if earlier == 0 and is_flip(later(pose, steps - 1), later(pose, steps)) { steps } else { earlier }
}

// A lane that goes on from partway through a release's swing stays on that swing.
proof fn swing_goes_on(release: Release, done: Int, steps: Int) {
  require done >= 0, steps >= 0, has_no_flip_before(release, done + 1)

  spec flip = flip_within(pose_after(release, done), steps)
  claim identical(later(pose_after(release, done), steps), pose_after(release, done + steps))
  claim 0 <= flip <= steps
  claim if flip > 0 {
    flips_at(release, done + flip) and has_no_flip_before(release, done + flip)
  } else {
    has_no_flip_before(release, done + steps + 1)
  }

  decreases steps

  if steps > 0 { swing_goes_on(release, done, steps - 1) }
}
