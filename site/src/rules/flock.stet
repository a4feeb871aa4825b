// The fifteen pendulums of a spot, swinging side by side.
import ./fate { short_steps }
import ./pendulum { Point, steps_per_second }
import ./spot { Spot, flock_size }
import ./swing { Swing }

// They're all at the same moment of their swings, and the first is the spot's own release.
pub type Flock {
  pub readonly swings: List<Swing>,
  pub readonly trail: Deque<Point> = Deque(),  // Where the first one's tip has been lately.
  widest_spread: F64 = 0.0,  // The furthest that any tip has been from the first, in meters.
  steps_owed: F64 = 0.0,  // The part of a step that was left over from the last frame.
}
  claim @swings.size == flock_size
  claim every swing in @swings { swing.steps == @swings[0].steps }

pub fn Flock.new(spot: Spot) -> Flock {
  claim result.lead().release == spot.release and result.lead().steps == 0
  claim every i, sample in spot.samples() { result.swings[i].release == sample }

  Flock { swings: spot.samples().map(sample => Swing(sample)) }
}

pub fn Flock.lead(self) -> read Swing { @swings[0] }

// The time only decides how many steps are taken, and never how long they are.
pub fn Flock.advance(edit self, seconds: F64) {
  claim every i in 0..flock_size { @swings[i].release == old @swings[i].release }

  @steps_owed += seconds * F64(steps_per_second)
  steps = @steps_owed.to_int_clamped(0, short_steps)
  @steps_owed -= F64(steps)
  for _ in 0..steps { @step() }
}

fn Flock.step(edit self) {
  claim every i in 0..flock_size { @swings[i].release == old @swings[i].release }

  for edit swing in @swings { swing.step() }
  tip = @lead().pose.tip()
  @trail.push_back(tip)
  if @trail.size > short_steps { _ = @trail.pop_front() }
  for swing in @swings {
    @widest_spread = max(@widest_spread, swing.pose.tip().distance_to(tip))
  }
}

pub table Harmony | label: Str {
  together        | "All fifteen together"
  drifting        | "Drifting apart"
  scattered       | "Scattered"
}

// This goes by the widest that they've been, so it doesn't flicker as they pass each other.
pub fn Flock.harmony(self) -> Harmony {
  if @widest_spread < 0.5 {
    :together
  } else if @widest_spread < 2.0 {
    :drifting
  } else {
    :scattered
  }
}

pub fn Flock.flipped_count(self) -> Int { @swings.count(swing => swing.first_flip is not none) }
