// The figure that a pendulum's tip traces. It goes by the short test, whichever test is chosen.
import ./fate { seconds, short_steps }
import ./pendulum { Point }
import ./release { Release }
import ./swing { tips }
import ./verdict { Verdict }

// The path is in SVG's notation, and fills a square of `figure_size`. A dense one is long,
// and crosses itself too often for a bold line.
pub data Figure { verdict: Verdict, path: Text, is_dense: Bool }

pub const figure_size = 1000
const margin = 60.0

pub fn Figure.of(release: Release) -> Figure {
  verdict = Verdict.of(release, :short)
  steps = steps_to_trace(verdict)
  Figure { verdict, path: path_through(tips(release, steps)), is_dense: seconds(steps) > 8.0 }
}

// A figure ends with the flip or the test. A loop's ends halfway, since it then retraces its path.
fn steps_to_trace(verdict: Verdict) -> Int {
  if verdict.fate is :flips(step) { return step }
  if verdict.repetition?.period is some(time) {
    (time / 2.0 / seconds(1)).round().to_int_clamped(1, short_steps)
  } else {
    short_steps
  }
}

// Scales the points to fit the square, and centers them in it.
fn path_through(points: [Point]) -> Text {
  (left, right) = bounds(points.map(point => point.right))
  (top, bottom) = bounds(points.map(point => point.down))
  scale = (F64(figure_size) - 2.0 * margin) / max(max(right - left, bottom - top), 1e-12)
  middle = F64(figure_size) / 2.0
  corners = points.map(point => {
    x = middle + (point.right - (left + right) / 2.0) * scale
    y = middle + (point.down - (top + bottom) / 2.0) * scale
    "{x.round_to(1)} {y.round_to(1)}"
  })

  "M{corners.join("L")}"
}

fn bounds(values: [F64]) -> (F64, F64) {
  var low = F64.infinity(), high = -F64.infinity()
  for value in values { (low, high) = (min(low, value), max(high, value)) }
  (low, high)
}

pub fn Figure.svg_file(self) -> Text {
  line_width = if @is_dense { 2 } else { 5 }
  """
    <svg xmlns="http://www.w3.org/2000/svg" viewBox="0 0 {figure_size} {figure_size}">
      <rect width="100%" height="100%" fill="#070a14"/>
      <path fill="none" stroke="#ffbe46" stroke-width="{line_width}" stroke-linejoin="round" d="{@path}"/>
    </svg>
    """
}
