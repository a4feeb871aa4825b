import ./camera { widest_span }

test "away from the map's edges, the samples all differ and fill the circle" (span: Span) {
  spot = Spot { release: Release.from_degrees(100.0, -20.0), span }
  distances = spot.samples().map(sample => {
    F64(sample.upper - spot.release.upper).hypot(F64(sample.lower - spot.release.lower))
  })

  expect Set.of(spot.samples()).size == 15
  expect distances.all(distance => distance <= F64(span) / 100.0)
  expect distances.count(distance => distance > F64(span) / 105.0) == 9
}

test "in a corner, the samples stay on the map" {
  samples = Spot { release: Release.from_degrees(180.0, -180.0), span: widest_span }.samples()
  expect samples[6] == Release.from_degrees(180.0, -178.64)
}
