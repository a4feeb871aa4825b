// Which part of the map is on the screen. Places on the map are in the same units as angles.
import ./release { Release, degree, half_turn, nearest_angle }

// A span is how much of the map fits across the frame's shorter side. The widest leaves a margin.
pub const widest_span = 400 * degree
pub const narrowest_span = 8000

pub type Span = Int where narrowest_span <= it <= widest_span

// The size of the map's box on the screen, in pixels.
pub data Frame { width: F64, height: F64 } where width >= 1.0 and height >= 1.0

pub fn Frame.shorter_side(self) -> F64 { min(@width, @height) }

const edge = F64(half_turn)

// The map can't be lost, whatever a gesture or a link says: the middle of the frame is always on
// it.
pub type Camera { pub readonly upper: F64, pub readonly lower: F64, pub readonly span: F64 }
  claim -edge <= @upper <= edge and -edge <= @lower <= edge
  claim F64(narrowest_span) <= @span <= F64(widest_span)

// The nearest camera to these numbers.
pub fn Camera.new(upper: F64, lower: F64, span: F64) -> Camera {
  Camera {
    upper: limited(upper, -edge, edge),
    lower: limited(lower, -edge, edge),
    span: limited(span, F64(narrowest_span), F64(widest_span)),
  }
}

// Unlike `clamp`, this turns a NaN into a number.
fn limited(value: F64, low: F64, high: F64) -> F64 {
  if value >= high { high } else if value >= low { value } else { low }
}

pub const whole_map = Camera(0.0, 0.0, F64(widest_span))

pub fn Camera.over(release: Release, span: Span) -> Camera {
  Camera(F64(release.upper), F64(release.lower), F64(span))
}

pub fn Camera.whole_span(self) -> Span { @span.round().to_int_clamped(narrowest_span, widest_span) }

pub fn Camera.magnification(self) -> F64 { F64(widest_span) / @span }

// A camera together with its frame, which turns pixels into places and back. The upper angle grows
// to the right, and the lower angle grows upward.
pub data Viewport { camera: Camera, frame: Frame }

pub fn Viewport.per_pixel(self) -> F64 { @camera.span / @frame.shorter_side() }

pub fn Viewport.upper_at(self, x: F64) -> F64 {
  @camera.upper + (x - @frame.width / 2.0) * @per_pixel()
}

pub fn Viewport.lower_at(self, y: F64) -> F64 {
  @camera.lower - (y - @frame.height / 2.0) * @per_pixel()
}

pub fn Viewport.x_of(self, upper: F64) -> F64 {
  @frame.width / 2.0 + (upper - @camera.upper) / @per_pixel()
}

pub fn Viewport.y_of(self, lower: F64) -> F64 {
  @frame.height / 2.0 - (lower - @camera.lower) / @per_pixel()
}

// There's none in the margin round the map.
pub fn Viewport.release_at(self, x: F64, y: F64) -> Release? {
  (upper, lower) = (@upper_at(x), @lower_at(y))
  if upper.abs() > edge or lower.abs() > edge { return none }
  Release { upper: nearest_angle(upper), lower: nearest_angle(lower) }
}

// There's none if it's outside the frame.
pub fn Viewport.pixel_of(self, release: Release) -> (F64, F64)? {
  (x, y) = (@x_of(F64(release.upper)), @y_of(F64(release.lower)))
  if 0.0 <= x <= @frame.width and 0.0 <= y <= @frame.height { (x, y) } else { none }
}

pub fn Viewport.panned(self, dx: F64, dy: F64) -> Camera {
  Camera(@camera.upper - dx * @per_pixel(), @camera.lower + dy * @per_pixel(), @camera.span)
}

// Magnifies the map by `factor`, and keeps what's at (x, y) there.
pub fn Viewport.zoomed(self, x: F64, y: F64, factor: F64) -> Camera {
  wanted = @camera.span / factor
  span = limited(wanted, F64(narrowest_span), F64(widest_span))
  moved = 1.0 - span / @camera.span

  // Zooming out past the limit brings the map back to the middle.
  centering = min(F64(widest_span) / wanted, 1.0)
  Camera(
    (@camera.upper + (@upper_at(x) - @camera.upper) * moved) * centering,
    (@camera.lower + (@lower_at(y) - @camera.lower) * moved) * centering,
    span,
  )
}
