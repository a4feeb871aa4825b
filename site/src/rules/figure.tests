fn steps_in(figure: Figure) -> Int { figure.path.bytes.count(byte => byte == 'L') }

test "points are fitted to the square, and keep their shape" {
  points = [Point { right: -1.0, down: 1.0 }, Point { right: 1.0, down: 2.0 }]
  expect path_through(points) == "M60 280L940 720"
}

test "a figure runs to the flip, to the end of the test, or to where its loop turns back" {
  expect steps_in(Figure.of(Release.from_degrees(150.0, -60.0))) == 259
  expect steps_in(Figure.of(Release.from_degrees(100.0, 75.0))) == 3600

  // The slow mode takes 2.621 seconds, and swings from right to left in half of that.
  arc = Figure.of(Release.from_degrees(0.1, 0.141421356))
  expect steps_in(arc) == 157 and arc.path.starts_with("M940 ") and arc.path.contains("L60 ")
}

expect Figure.of(Release.from_degrees(0.0, 0.0)).path.starts_with("M500 500L500 500")
