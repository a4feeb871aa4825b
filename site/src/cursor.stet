// Where the cursor is on the map, and the spot that it points at.
import ./navigation
import ./rules/spot { Spot }

// In pixels from the map's top left corner.
var position: (F64, F64)? = none

// Where the cursor was at the last choice. It has to move this far, or zoom the map, before it's
// followed again, so that an unsteady hand doesn't undo a click.
var parked_at: (F64, F64)? = none
const parking_radius = 6.0

// There's none while the cursor is parked, or off the map.
pub live hovered = if @parked_at is none and @position is some((x, y)) {
  spot_at(x, y)
} else {
  none
}

pub fn spot_at(x: F64, y: F64) -> Spot? {
  viewport = try navigation.viewport
  Spot { release: try viewport.release_at(x, y), span: viewport.camera.whole_span() }
}

pub fn move_to(x: F64, y: F64) {
  @position = (x, y)
  if @parked_at is some((from_x, from_y)) and (x - from_x).hypot(y - from_y) >= parking_radius {
    unpark()
  }
}

pub fn leave() {
  unpark()
  @position = none
}

pub fn park() { @parked_at = @position }

pub fn unpark() { @parked_at = none }
