// One pendulum in the middle of its swing.
import ./fate { Fate, Test, fate_of, flips_at, has_energy_to_flip, has_no_flip_before, pose_after }
import ./pendulum { Point, Pose, is_flip }
import ./release { Release }

// Its pose follows from its release and its count of steps, and from nothing else. So a replay is
// the same swing to the last bit, however it's paused, hurried or cut into frames.
pub type Swing {
  pub readonly release: Release,
  pub readonly steps: Int,
  pub readonly pose: Pose,
  pub readonly first_flip: Int?,
}
  claim @steps >= 0 and identical(@pose, pose_after(@release, @steps))
  claim if @first_flip is some(step) {
    1 <= step <= @steps and flips_at(@release, step) and has_no_flip_before(@release, step)
  } else {
    has_no_flip_before(@release, @steps + 1)
  }

pub fn Swing.new(release: Release) -> Swing {
  claim result.release == release and result.steps == 0

  Swing { release, steps: 0, pose: Pose.at_rest(release), first_flip: none }
}

pub fn Swing.step(edit self) {
  claim @release == old @release and @steps == old @steps + 1

  next = @pose.next()
  @steps += 1
  if @first_flip is none and is_flip(@pose, next) { @first_flip = @steps }
  @pose = next
}

// The swing's fate in a test, once it has gone far enough to show it.
pub fn Swing.fate_so_far(self, test: Test) -> Fate? {
  claim if result is some(fate) { fate == fate_of(@release, test) }
  claim if @steps >= test.steps() { result is not none }

  if not has_energy_to_flip(@release) { return :too_low }
  if @first_flip is some(step) and step <= test.steps() { return :flips(step) }
  if @steps >= test.steps() { :outlasts } else { none }
}

// Where the tip is at the start, and after each of this many steps.
pub fn tips(release: Release, steps: Size) -> List<Point> {
  claim result.size == steps + 1
  claim every step, tip in result { identical(tip, pose_after(release, step).tip()) }

  var swing = Swing(release)
  var points: List<Point> = [swing.pose.tip()]
  for _ in 0..steps {
    swing.step()
    points.push(swing.pose.tip())
  }

  points
}
