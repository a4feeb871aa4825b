// Finds the fates of many releases at once. It gives what `fate_of` gives, in under half the time,
// since the processor can swing the pendulums side by side in lanes.
import ./fate { Fate, Step, has_energy_to_flip, test_steps }
import ./pendulum { Arm, Pose, is_flip }
import ./release { Release }

pub fn fates_of(releases: [Release]) -> List<Fate> {
  claim result.size == releases.size
  claim every i, release in releases { (result[i] is :too_low) == not has_energy_to_flip(release) }

  flips = first_flips(releases)
  var fates = List<Fate>()
  for i, release in releases {
    invariant fates.size == i
    invariant every j in 0..i {
      (fates[j] is :too_low) == not has_energy_to_flip(releases[j])
    }

    fates.push(
      if not has_energy_to_flip(release) {
        :too_low
      } else if flips[i] is some(step) {
        :flips(step)
      } else {
        :outlasts
      }
    )
  }

  fates
}

const lane_count = 16

// The lanes take this many steps between looks at which have finished.
const stride = 24
expect test_steps % stride == 0

// Which release a lane is testing, and how many steps it has taken.
data Trial { index: Int, steps: Int = 0 }

// As soon as a lane is free it takes the next release, so that a slow one holds up no others.
fn first_flips(releases: [Release]) -> List<Step?> {
  var flips = List.filled<Step?>(releases.size, none)
  var waiting = List.filled_by(releases.size, i => i).filter(i => has_energy_to_flip(releases[i]))
  var trials = List.filled<Trial?>(lane_count, none)
  var lanes = Lanes {}
  while not waiting.is_empty() or trials.any(trial => trial is not none) {
    for lane in 0..lane_count {
      if trials[lane] is none and waiting.pop() is some(index) {
        lanes.set(lane, Pose.at_rest(releases[index]))
        trials[lane] = Trial { index }
      }
    }

    for lane, step in lanes.take_stride() {
      trial = trials[lane] else continue
      if step > 0 { flips[trial.index] = trial.steps + step }
      steps = trial.steps + stride
      trials[lane] = if step > 0 or steps == test_steps { none } else { Trial { ..trial, steps } }
    }
  }

  flips
}

// Each of a pose's numbers has a row of its own, which is what vector instructions need.
type Row = [F64; lane_count]

data Arms {
  right: Row = [0.0; lane_count],
  down: Row = [1.0; lane_count],
  spin: Row = [0.0; lane_count],
}

data Lanes { upper: Arms = Arms {}, lower: Arms = Arms {} }

// Returns the step of this stride in which each lane first flipped, or 0 if it didn't.
simd fn Lanes.take_stride(edit self) -> [Int; lane_count] {
  var flipped_in = [0; lane_count]
  for step in 1..=stride {
    for lane in 0..lane_count {
      pose = Pose { upper: @upper.get(lane), lower: @lower.get(lane) }
      next = pose.next_inline()
      @set(lane, next)
      is_first_flip = is_flip(pose, next) and flipped_in[lane] == 0
      flipped_in[lane] = if is_first_flip { step } else { flipped_in[lane] }
    }
  }

  flipped_in
}

inline fn Lanes.set(edit self, lane: Int, pose: Pose) {
  @upper.set(lane, pose.upper)
  @lower.set(lane, pose.lower)
}

inline fn Arms.get(self, lane: Int) -> Arm {
  Arm { right: @right[lane], down: @down[lane], spin: @spin[lane] }
}

inline fn Arms.set(edit self, lane: Int, arm: Arm) {
  @right[lane] = arm.right
  @down[lane] = arm.down
  @spin[lane] = arm.spin
}
