// The fifteen pendulums in motion. probe.stet says which spot they come from.
import ./navigation
import ./rules/flock { Flock }
import ./rules/landmarks { landmarks }
import ./rules/spot { Spot }

pub var flock = Flock(landmarks[0].spot)
pub var is_paused = navigation.prefers_stillness()
pub var is_fast = false

// If they're paused, they stay so.
pub fn restart_at(spot: Spot) { @flock = Flock(spot) }

pub fn resume() { @is_paused = false }

pub fn toggle_pause() { @is_paused = not @is_paused }

pub fn toggle_speed() { @is_fast = not @is_fast }

task swing {
  run while not @is_paused

  var last_frame = await Window.next_frame()
  loop {
    now = await Window.next_frame()

    // A hidden tab gets no frames, so a long gap counts as a short one.
    seconds = min(now - last_frame, 120.0) / 1000.0
    last_frame = now
    @flock.advance(if @is_fast { 4.0 * seconds } else { seconds })
  }
}
