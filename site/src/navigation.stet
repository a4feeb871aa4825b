// Where the explorer is looking.
import extra/gestures { Motion }

import ./rules/camera { Camera, Frame, Viewport, whole_map }
import ./rules/flight { Flight }
import ./rules/release { Release }

pub var camera = whole_map

// There's none until the map's box has been measured.
var frame: Frame? = none

pub live viewport = @frame.map(size => Viewport { camera: @camera, frame: size })

// Where the camera will be once any glide is over.
pub live settled = if fly_to.running { @destination } else { @camera }

pub var is_dragging = false

// The view, unless a glide or a gesture is still moving it.
pub live at_rest = if fly_to.running or roll.running or @is_dragging { none } else { @viewport }

pub fn resize(width: F64, height: F64) {
  if width >= 1.0 and height >= 1.0 { @frame = Frame { width, height } }
}

pub fn follow(motion: Motion) {
  before = @viewport else return
  fly_to.stop()
  dragged = Viewport { ..before, camera: before.panned(motion.dx, motion.dy) }
  @camera = dragged.zoomed(motion.x, motion.y, motion.scale)
}

pub fn drag(motion: Motion) {
  @is_dragging = true
  follow(motion)
}

pub fn let_go() { @is_dragging = false }

// A wheel or a trackpad doesn't say when it has stopped, so a short pause counts as that.
pub action roll(motion: Motion) {
  restart if running

  follow(motion)
  await sleep(150ms)
}

// Glides in or out about a place in the frame.
pub fn zoom_at(x: F64, y: F64, factor: F64) {
  if @viewport is some(viewport) { fly_to(viewport.zoomed(x, y, factor)) }
}

// The same about the frame's middle. Presses that come quickly add up.
pub fn zoom(factor: F64) {
  frame_size = @frame else return
  from = Viewport { camera: @settled, frame: frame_size }
  fly_to(from.zoomed(frame_size.width / 2.0, frame_size.height / 2.0, factor))
}

pub fn bring_into_view(release: Release) {
  coming = Viewport { camera: @settled, frame: @frame else return }
  if coming.pixel_of(release) is none { fly_to(Camera.over(release, @settled.whole_span())) }
}

var destination = whole_map

pub action fly_to(target: Camera) {
  restart if running

  @destination = target
  if not prefers_stillness() {
    flight = Flight(@camera, target)
    start = await Window.next_frame()
    loop {
      share = (await Window.next_frame() - start) / 1000.0 / flight.seconds()
      if share >= 1.0 { break }
      @camera = flight.at(share)
    }
  }

  @camera = target
}

pub fn prefers_stillness() -> Bool { Window.matches_media("(prefers-reduced-motion: reduce)") }
