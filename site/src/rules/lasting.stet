// How long a loop goes on repeating. Each lasts the short test, but some fail in the long one.
import ./fate { Step, Test, flips_at, long_steps, pose_after, seconds, short_steps }
import ./loops { is_near_first_lap, is_near_start, period_of, replayed_tip }
import ./pendulum { steps_per_second }
import ./release { Release }
import ./swing { Swing, tips }

// A loop's period, and the step of a test at which it stops repeating. One that has such a step is
// brief, and any other lasts the test.
pub data Repetition { period: F64, until: Step? }

pub fn repetition_of(release: Release, test: Test) -> Repetition? {
  claim identical(result?.period, period_of(release))
  claim if result is some(found) {
    if test == :short {
      found.until is none
    } else {
      is_first_lapse(release, found.period, found.until)
    }
  }

  period = try period_of(release)
  Repetition { period, until: if test == :long { first_lapse(release, period) } else { none } }
}

pub fn is_lasting(repetition: Repetition?) -> Bool {
  repetition is some(found) and found.until is none
}

// It checks the same two distances as `repeats` does, in loops.stet. But it needs the first step
// that fails, so it checks both at each step as it swings, and can stop there.
fn first_lapse(release: Release, period: F64) -> Step? {
  claim is_first_lapse(release, period, result)

  (short_path, returns) = (tips(release, short_steps), return_steps(period))
  var swing = Swing(release)
  for step in 1..=long_steps {
    invariant swing.release == release and swing.steps == step - 1 and swing.first_flip is none
    invariant every earlier in 1..step { not lapses_at(release, period, earlier) }

    swing.step()
    tip = swing.pose.tip()
    is_repeating = swing.first_flip is none
      and is_near_first_lap(tip, step, period, short_path)
      and (not returns[step] or is_near_start(tip, short_path))
    prove is_repeating == not lapses_at(release, period, step)
    if not is_repeating { return step }
  }

  none
}

// For each step of the long test, whether it's the nearest to a whole period.
fn return_steps(period: F64) -> List<Bool> {
  claim result.size == long_steps + 1
  claim every step in 0..=long_steps { result[step] == is_return(period, step) }

  var returns = List.filled(long_steps + 1, false)
  for lap in 1..=long_steps {
    invariant every step in 0..=long_steps {
      returns[step] == any earlier in 1..lap { lap_ends_at(period, earlier, step) }
    }

    time = F64(lap) * period
    if time <= F64(Test.long.seconds) {
      returns[(time * F64(steps_per_second)).round().to_int_clamped(0, long_steps)] = true
    }
  }

  returns
}

// Whether this is the first step in 300 seconds at which a loop fails, or none if it never does.
pub spec fn is_first_lapse(release: Release, period: F64, lapse: Step?) -> Bool {
  if lapse is some(step) {
    lapses_at(release, period, step)
      and every earlier in 1..step { not lapses_at(release, period, earlier) }
  } else {
    every step in 1..=300 * 120 { not lapses_at(release, period, step) }
  }
}

// It flips, or is over 20 cm from its first lap, or over 5 cm from its start at a whole period.
spec fn lapses_at(release: Release, period: F64, step: Int) -> Bool {
  tip = pose_after(release, step).tip()
  flips_at(release, step)
    or not (tip.distance_to(replayed_tip(release, seconds(step).floor_mod(period))) <= 0.2)
    or (is_return(period, step) and not (tip.distance_to(replayed_tip(release, 0.0)) <= 0.05))
}

spec fn is_return(period: F64, step: Int) -> Bool {
  any lap in 1..=long_steps { lap_ends_at(period, lap, step) }
}

spec fn lap_ends_at(period: F64, lap: Int, step: Int) -> Bool {
  time = F64(lap) * period
  time <= 300.0 and (time * 120.0).round().to_int_clamped(0, long_steps) == step
}
