// In this frame, a pixel of the whole map is half a degree.
const frame = Frame { width: 1000.0, height: 800.0 }
const start = Viewport { camera: whole_map, frame }

expect start.release_at(500.0, 400.0) == Release.from_degrees(0.0, 0.0)
expect start.release_at(700.0, 300.0) == Release.from_degrees(100.0, 50.0)
expect start.release_at(140.0, 760.0) == Release.from_degrees(-180.0, -180.0)
expect start.release_at(139.0, 400.0) is none and start.release_at(500.0, 39.0) is none
expect start.x_of(100e9) == 700.0 and start.y_of(50e9) == 300.0

test "a release has a pixel only while it's inside the frame" {
  // This shows 50° to each side of the middle, and 40° above and below it.
  closer = Viewport { camera: Camera(0.0, 0.0, 80e9), frame }
  side = each(1.0, -1.0)
  expect closer.pixel_of(Release.from_degrees(side * 49.0, side * 39.0))
    == (500.0 + side * 490.0, 400.0 - side * 390.0)
  expect closer.pixel_of(Release.from_degrees(side * 51.0, 0.0)) is none
  expect closer.pixel_of(Release.from_degrees(0.0, side * 41.0)) is none
}

test "the map follows a drag" {
  after = Viewport { camera: start.panned(30.0, -20.0), frame }
  expect after.release_at(730.0, 280.0) == start.release_at(700.0, 300.0)
}

test "what's under the pointer stays there, all the way in" (across: u8, down: u8) {
  (x, y) = (200.0 + F64(across) * 2.0, 100.0 + F64(down) * 2.0)
  var viewport = start
  for _ in 0..60 {
    viewport.camera = viewport.zoomed(x, y, 1.5)
    expect viewport.x_of(start.upper_at(x)).is_near(x, 0.01)
    expect viewport.y_of(start.lower_at(y)).is_near(y, 0.01)
  }

  expect viewport.camera.whole_span() == narrowest_span
}

test "zooming all the way out shows the whole map" {
  corner = Viewport { camera: Camera(170e9, -150e9, 1e6), frame }
  expect corner.zoomed(10.0, 10.0, 0.0) == whole_map
}
