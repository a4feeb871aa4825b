// What the page's canvases have in common.
import browser

// How many of the screen's pixels there are across one of the page's. It changes with no change of
// size when the window goes to another screen, so whatever paints a canvas has to follow it.
pub var density = 1.0

task follow_density {
  loop {
    @density = window.device_pixel_ratio
    _ = await window.match_media("(resolution: {@density}dppx)").next_change()
  }
}

// Sizes a canvas to the screen's own pixels, so that it's sharp, and returns its pen. The canvas is
// left blank, and the pen draws in those pixels.
pub fn blank_pen(canvas: HTMLCanvasElement) -> CanvasRenderingContext2D? {
  width = sharp_pixels(F64(canvas.client_width))
  height = sharp_pixels(F64(canvas.client_height))
  if canvas.width != width or canvas.height != height {
    canvas.width = width
    canvas.height = height
  }

  pen = try canvas.get_context("2d")
  pen.clear_rect(0, 0, width, height)
  pen
}

fn sharp_pixels(length: F64) -> Int {
  (length * window.device_pixel_ratio).round().to_int_clamped(1, 16384)
}
