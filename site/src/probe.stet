// Which spot of the map is being watched, under which test, and its pendulums.
import worker
import widgets/toasts

import ./navigation
import ./rules/camera { Camera }
import ./rules/fate { Test }
import ./rules/flock { Flock }
import ./rules/landmarks { landmarks }
import ./rules/release { Release }
import ./rules/search { find_loop }
import ./rules/spot { Spot }
import ./rules/verdict { Verdict }

pub var test = Test.short

// The spot that was last clicked. It's the one to watch whenever the cursor is off the map.
pub var chosen = landmarks[0].spot

// How often another spot has been chosen. One that only narrows is still the same choice.
var choices = 0

// In pixels from the map's top left corner.
var cursor: (F64, F64)? = none

// Where the cursor was at the last choice. It has to move this far, or zoom the map, before it's
// followed again, so that an unsteady hand doesn't undo a click.
var parked_at: (F64, F64)? = none
const parking_radius = 6.0

pub live hovered = if @parked_at is none and @cursor is some((x, y)) { spot_at(x, y) } else { none }
pub live spot = @hovered else @chosen
pub live verdict = Verdict.of(@spot.release, @test)
pub live can_close_loop = @verdict.is_worth_a_search()

pub var flock = Flock(landmarks[0].spot)
pub var is_paused = navigation.prefers_stillness()
pub var is_fast = false

pub fn spot_at(x: F64, y: F64) -> Spot? {
  viewport = try navigation.viewport
  Spot { release: try viewport.release_at(x, y), span: viewport.camera.whole_span() }
}

pub fn point_at(x: F64, y: F64) {
  @cursor = (x, y)
  if @parked_at is some((from_x, from_y)) and (x - from_x).hypot(y - from_y) >= parking_radius {
    follow_cursor()
  }
}

pub fn follow_cursor() { @parked_at = none }

pub fn stop_pointing() {
  @parked_at = none
  @cursor = none
}

// A choice is shown even if the cursor is resting on the map.
pub fn choose(choice: Spot) {
  keep(choice)
  @parked_at = @cursor
  @flock = Flock(choice)
}

// Chooses an exact release, and brings it into view.
pub fn go_to(release: Release) {
  choose(Spot { release, span: navigation.settled.whole_span() })
  navigation.bring_into_view(release)
}

// A search that's under way would answer for the other test.
pub fn choose_test(choice: Test) {
  close_loop.stop()
  @test = choice
}

pub fn toggle_test() { choose_test(@test.other()) }

// Moves to a nearby release whose swing repeats.
pub action close_loop() {
  skip if running

  (start, is_from_chosen, choices_before) = (@spot, @spot == @chosen, @choices)
  its_test = @test
  found = await worker.run(() => find_loop(start, its_test)) else find_loop(start, its_test)
  if @choices != choices_before { return }
  if found is some(release) {
    // The chosen spot may have narrowed meanwhile.
    choose(Spot { release, span: if is_from_chosen { @chosen.span } else { start.span } })
    navigation.bring_into_view(release)
  } else {
    wanted = if its_test == :long { "lasting loop" } else { "loop" }
    toasts.show("No {wanted} closes near here. Try deeper inside an island.")
  }
}

// Makes the watched spot the chosen one, and lets its swing go on.
pub fn keep(watched: Spot) {
  if watched != @chosen { @choices += 1 }
  @chosen = watched
}

// Goes back to a spot as it was seen, and plays its swing from the start.
pub fn visit(place: Spot) {
  choose(place)
  @is_paused = false
  navigation.fly_to(Camera.over(place.release, place.span))
}

pub fn replay() {
  @flock = Flock(@spot)
  @is_paused = false
}

pub fn toggle_pause() { @is_paused = not @is_paused }

pub fn toggle_speed() { @is_fast = not @is_fast }

task narrow_chosen {
  restart on navigation.at_rest, @chosen

  if navigation.at_rest is some(viewport) { @chosen = @chosen.narrowed(viewport) }
}

task follow_spot {
  restart on @spot

  @flock = Flock(@spot)
}

task swing {
  run while not @is_paused

  var last_frame = await Window.next_frame()
  loop {
    now = await Window.next_frame()

    // A hidden tab gets no frames, so a long gap counts as a short one.
    seconds = min(now - last_frame, 120.0) / 1000.0
    last_frame = now
    @flock.advance(if @is_fast { 4.0 * seconds } else { seconds })
  }
}
