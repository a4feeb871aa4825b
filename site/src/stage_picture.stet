// Paints the fifteen pendulums.
import browser
import math { tau }

import ./canvases { blank_pen }
import ./rules/flock { Flock }
import ./rules/pendulum { Point, Pose }
import ./rules/spot { flock_size }

// The stage shows this many meters across its shorter side.
const stage_meters = 4.3

pub fn paint_stage(canvas: HTMLCanvasElement, flock: Flock) {
  pen = blank_pen(canvas) else return
  per_meter = F64(min(canvas.width, canvas.height)) / stage_meters
  pen.save()
  pen.translate(F64(canvas.width) / 2.0, F64(canvas.height) / 2.0)
  pen.scale(per_meter, per_meter)
  pen.line_cap = :round
  pen.line_join = :round
  paint_reach(pen)
  paint_trail(pen, flock.trail)

  // Their colors add up, so they're white while they're together and a rainbow as they part.
  pen.global_composite_operation = :lighter
  for i in 1..flock_size {
    paint_pendulum(
      pen,
      flock.swings[i].pose,
      "hsl({360 * i / (flock_size - 1)} 90% 58% / 0.6)",
      0.024,
    )
  }

  pen.global_composite_operation = :source_over
  paint_pendulum(pen, flock.lead().pose, "white", 0.032)
  paint_disc(pen, Point { right: 0.0, down: 0.0 }, 0.04)
  pen.restore()
}

fn paint_reach(pen: CanvasRenderingContext2D) {
  pen.stroke_style = "#1c2438"
  pen.line_width = 0.012
  for radius in [1, 2] {
    pen.begin_path()
    pen.arc(0, 0, radius, 0, tau)
    pen.stroke()
  }
}

fn paint_trail(pen: CanvasRenderingContext2D, trail: Deque<Point>) {
  pen.stroke_style = "rgb(255 190 70 / 0.85)"
  pen.line_width = 0.018
  pen.begin_path()
  for point in trail { pen.line_to(point.right, point.down) }
  pen.stroke()
}

fn paint_pendulum(pen: CanvasRenderingContext2D, pose: Pose, color: Str, thickness: F64) {
  (elbow, tip) = (pose.elbow(), pose.tip())
  pen.stroke_style = color
  pen.fill_style = color
  pen.line_width = thickness
  pen.begin_path()
  pen.move_to(0, 0)
  pen.line_to(elbow.right, elbow.down)
  pen.line_to(tip.right, tip.down)
  pen.stroke()
  paint_disc(pen, elbow, 2.4 * thickness)
  paint_disc(pen, tip, 2.4 * thickness)
}

fn paint_disc(pen: CanvasRenderingContext2D, center: Point, radius: F64) {
  pen.begin_path()
  pen.arc(center.right, center.down, radius, 0, tau)
  pen.fill()
}
