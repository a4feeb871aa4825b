fn is_close(a: Camera, b: Camera) -> Bool {
  [a.upper - b.upper, a.lower - b.lower, a.span - b.span].all(gap => gap.abs() < b.span / 1000.0)
}

test "a flight starts and ends where it should" (places: [i8; 4], depths: [u8; 2]) {
  from = Camera(F64(places[0]) * 1e9, F64(places[1]) * 1e9, 4e11 / 1.08.powi(depths[0]))
  to = Camera(F64(places[2]) * 1e9, F64(places[3]) * 1e9, 4e11 / 1.08.powi(depths[1]))
  expect is_close(Flight(from, to).at(0.0), from) and is_close(Flight(from, to).at(1.0), to)
}

test "between two close views, it rises far enough to see both" {
  flight = Flight(Camera(0.0, 0.0, 1e5), Camera(20e9, 0.0, 1e5))
  expect is_close(flight.at(0.5), Camera(10e9, 0.0, 30e9))
}
