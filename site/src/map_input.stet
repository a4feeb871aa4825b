// What the pointer and the keys do on the map.
import extra/gestures

import ./navigation

var pointers = gestures.Pointers.new()
var taps = gestures.Taps.new()

pub var is_dragging = false

pub fn press(event: PointerEvent) {
  if event.button == 0 { @pointers.press(event) }
}

pub fn move(event: PointerEvent) {
  if @pointers.move(event) is some(motion) {
    @is_dragging = true
    navigation.follow(motion)
  }
}

pub fn lift(event: PointerEvent) {
  is_tap = @pointers.lift(event)
  if @pointers.count() == 0 { @is_dragging = false }
  if is_tap and @taps.is_double(event) { navigation.zoom_at(event.x, event.y, 4.0) }
}

pub fn cancel(event: PointerEvent) {
  @pointers.cancel(event)
  if @pointers.count() == 0 { @is_dragging = false }
}

pub fn turn_wheel(event: PointerEvent) {
  event.prevent_default()
  navigation.follow(gestures.wheel(event, always_zooms: true))
}

pub fn press_key(event: KeyEvent) {
  frame = navigation.viewport?.frame else return
  motion = gestures.key(event, frame.width, frame.height) else return
  event.prevent_default()
  navigation.follow(motion)
}
