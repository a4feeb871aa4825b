// A release is one point of the map: the two angles from which a pendulum is let go.
import json { Json }

// Angles are whole billionths of a degree, so showing, saving or sharing one never rounds it.
pub const degree = 1_000_000_000
pub const half_turn = 180 * degree

// Zero hangs straight down, and a positive angle points to the right.
pub type Angle = Int where -half_turn <= it <= half_turn

pub data Release { upper: Angle, lower: Angle }
pub Release is Json

// The angle on the map that's nearest to a position along one of its axes.
pub fn nearest_angle(position: F64) -> Angle {
  position.round().to_int_clamped(-half_turn, half_turn)
}

pub fn radians(angle: Angle) -> F64 { (F64(angle) / F64(degree)).to_radians() }

// Writes an angle in degrees, with every digit that it has and no trailing zeros.
pub fn angle_text(angle: Angle) -> Text {
  sign = if angle < 0 { "-" } else { "" }
  var fraction = angle.abs() % degree, places = 9
  if fraction == 0 { return "{sign}{angle.abs() / degree}" }
  while fraction % 10 == 0 {
    fraction /= 10
    places -= 1
  }

  "{sign}{angle.abs() / degree}.{fraction.zero_pad(places)}"
}

// Reads a number of degrees from -180 to 180, to the nearest billionth. One degree sign may come
// last.
pub fn parse_angle(text: Str) -> Angle? {
  number = text.trim().strip_suffix("°") else text.trim()
  degrees = try number.replace("−", "-").to_float()
  if not (degrees.abs() <= 180.0) { return none }
  nearest_angle(degrees * F64(degree))
}

// For angles that are written in the source.
pub fn Release.from_degrees(upper: F64, lower: F64) -> Release {
  Release { upper: nearest_angle(upper * F64(degree)), lower: nearest_angle(lower * F64(degree)) }
}
