// What the pointer and the keys do on the map.
import extra/gestures

import ./cursor
import ./markers { marker_at }
import ./navigation
import ./pinboard
import ./probe
import ./rules/pins { Pin }

var pointers = gestures.Pointers.new()
var taps = gestures.Taps.new()

// The marker that the last single tap was on. By a double tap's second, the map has moved off it.
var tapped: Pin? = none

// A tap on a new marker isn't the second half of the one that chose its spot.
task start_taps_afresh {
  restart on pinboard.pins.size

  @taps = gestures.Taps.new()
}

pub fn press(event: PointerEvent) {
  if event.button == 0 { @pointers.press(event) }
}

pub fn move(event: PointerEvent) {
  // A finger has no cursor, so it chooses by tapping.
  if not event.touch { cursor.move_to(event.x, event.y) }
  if @pointers.move(event) is some(motion) { navigation.drag(motion) }
}

pub fn lift(event: PointerEvent) {
  is_tap = @pointers.lift(event)
  if @pointers.count() == 0 { navigation.let_go() }
  if not is_tap { return }
  viewport = navigation.viewport else return
  is_double = @taps.is_double(event)
  if not is_double { @tapped = marker_at(viewport, event.x, event.y) }
  if @tapped is some(pin) {
    probe.choose_at_own_zoom(pin.spot)
  } else if is_double {
    cursor.unpark()
    navigation.zoom_at(event.x, event.y, 4.0)
  } else {
    choose_at(event.x, event.y)
  }
}

fn choose_at(x: F64, y: F64) {
  if cursor.spot_at(x, y) is some(spot) { probe.choose_and_restart(spot) }
}

pub fn cancel(event: PointerEvent) {
  @pointers.cancel(event)
  if @pointers.count() == 0 { navigation.let_go() }
}

pub fn leave() {
  cursor.leave()
  navigation.roll.stop()
}

pub fn turn_wheel(event: PointerEvent) {
  event.prevent_default()
  cursor.move_to(event.x, event.y)
  cursor.unpark()
  navigation.roll(gestures.wheel(event, always_zooms: true))
}

// For someone who's using the arrow keys, the middle of the frame is the cursor.
pub fn press_key(event: KeyEvent) {
  frame = navigation.viewport?.frame else return
  motion = gestures.key(event, frame.width, frame.height) else return
  event.prevent_default()
  navigation.follow(motion)
  if motion.scale == 1.0 { choose_at(frame.width / 2.0, frame.height / 2.0) }
}
