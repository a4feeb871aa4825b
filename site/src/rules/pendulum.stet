// How a double pendulum moves. It has two arms of one meter, equal weights at their ends, and no
// friction. The map, the replays and the figures all move it by the same step.
import ./release { Angle, Release, radians }

pub const steps_per_second = 120

const gravity = 9.81
const step_seconds = 1.0 / F64(steps_per_second)

// An arm is kept as the direction that it points in, and not as an angle, so that a step needs no
// sines. That's several times faster. Its spin is in radians a second.
pub data Arm { right: F64, down: F64, spin: F64 }

pub data Pose { upper: Arm, lower: Arm }

// A place in meters from the pivot.
pub data Point { right: F64, down: F64 }

fn Arm.at_rest(angle: Angle) -> Arm {
  Arm { right: radians(angle).sin(), down: radians(angle).cos(), spin: 0.0 }
}

pub fn Pose.at_rest(release: Release) -> Pose {
  Pose { upper: Arm.at_rest(release.upper), lower: Arm.at_rest(release.lower) }
}

pub fn Pose.elbow(self) -> Point { Point { right: @upper.right, down: @upper.down } }

pub fn Pose.tip(self) -> Point {
  Point { right: @upper.right + @lower.right, down: @upper.down + @lower.down }
}

pub fn Point.distance_to(self, other: Point) -> F64 {
  (@right - other.right).hypot(@down - other.down)
}

// The pose one step later.
pub fn Pose.next(self) -> Pose {
  claim identical(result, stepped(self))

  @next_inline()
}

// Proofs only need to know that a step always gives the same answer, so this hides its arithmetic.
pub spec fn stepped(pose: Pose) -> Pose {
  opaque

  pose.next_inline()
}

// The step itself, by the classic Runge-Kutta method. A loop needs it inline to be vectorized.
pub inline fn Pose.next_inline(self) -> Pose {
  first = @rates()
  second = @plus(first, step_seconds / 2.0).rates()
  third = @plus(second, step_seconds / 2.0).rates()
  fourth = @plus(third, step_seconds).rates()
  total = first.plus(second, 2.0).plus(third, 2.0).plus(fourth, 1.0)
  moved = @plus(total, step_seconds / 6.0)
  Pose { upper: moved.upper.at_full_length(), lower: moved.lower.at_full_length() }
}

// Whether the lower arm went over the top between two poses that are a step apart.
pub inline fn is_flip(before: Pose, after: Pose) -> Bool {
  after.lower.down < 0.0 and (before.lower.right < 0.0) != (after.lower.right < 0.0)
}

// How fast each of the pose's six numbers is changing, from Lagrange's equations.
inline fn Pose.rates(self) -> Pose {
  bend_sine = @upper.right * @lower.down - @upper.down * @lower.right
  bend_cosine = @upper.down * @lower.down + @upper.right * @lower.right
  upper_torque = -@lower.spin * @lower.spin * bend_sine - 2.0 * gravity * @upper.right
  lower_torque = @upper.spin * @upper.spin * bend_sine - gravity * @lower.right
  ease = 1.0 / (2.0 - bend_cosine * bend_cosine)
  Pose {
    upper: @upper.rates((upper_torque - bend_cosine * lower_torque) * ease),
    lower: @lower.rates((2.0 * lower_torque - bend_cosine * upper_torque) * ease),
  }
}

inline fn Arm.rates(self, acceleration: F64) -> Arm {
  Arm { right: @down * @spin, down: -@right * @spin, spin: acceleration }
}

inline fn Pose.plus(self, rates: Pose, time: F64) -> Pose {
  Pose { upper: @upper.plus(rates.upper, time), lower: @lower.plus(rates.lower, time) }
}

inline fn Arm.plus(self, rates: Arm, time: F64) -> Arm {
  Arm {
    right: @right + rates.right * time,
    down: @down + rates.down * time,
    spin: @spin + rates.spin * time,
  }
}

// A step stretches an arm very slightly. One round of Newton's method takes that out.
inline fn Arm.at_full_length(self) -> Arm {
  shrink = 1.5 - 0.5 * (@right * @right + @down * @down)
  Arm { right: @right * shrink, down: @down * shrink, spin: @spin }
}
