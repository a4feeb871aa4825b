// Which spot of the map is being watched: the one under the cursor, or else the chosen one.
import ./cursor
import ./navigation
import ./playback
import ./rules/camera { Camera }
import ./rules/landmarks { landmarks }
import ./rules/release { Release }
import ./rules/spot { Spot }
import ./rules/verdict { Verdict }
import ./test_switch

pub var chosen = landmarks[0].spot

// How often another spot has been chosen. One that only narrows is still the same choice.
pub var choices = 0

pub live spot = cursor.hovered else @chosen
pub live verdict = Verdict.of(@spot.release, test_switch.test)

// For the spot that's being watched already, whose swing goes on.
pub fn choose_without_restart(choice: Spot) {
  if choice != @chosen { @choices += 1 }
  @chosen = choice
}

// The choice is shown from its start, even if the cursor is resting on the map.
pub fn choose_and_restart(choice: Spot) {
  choose_without_restart(choice)
  cursor.park()
  playback.restart_at(choice)
}

// For typed angles, which have no zoom of their own. The map moves only if they're out of view.
pub fn choose_at_map_zoom(release: Release) {
  choose_and_restart(Spot { release, span: navigation.settled.whole_span() })
  navigation.bring_into_view(release)
}

// For a pin or a known island. The map goes back to it as it was seen, and its swing plays even if
// the last was paused.
pub fn choose_at_own_zoom(choice: Spot) {
  choose_and_restart(choice)
  playback.resume()
  navigation.fly_to(Camera.over(choice.release, choice.span))
}

pub fn replay() {
  playback.restart_at(@spot)
  playback.resume()
}

task narrow_chosen {
  restart on navigation.at_rest, @chosen

  if navigation.at_rest is some(viewport) { @chosen = @chosen.narrowed(viewport) }
}

task follow_spot {
  restart on @spot

  playback.restart_at(@spot)
}
