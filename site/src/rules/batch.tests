import ./swing { Swing }

test "a batch gives what its releases give one at a time" (releases: List<Release>) {
  expect fates_of(releases) == releases.map(release => fate_of(release))
}

test "lanes that are used again give the same fates, of all three kinds" {
  releases =
    List.filled_by(400, i => Release.from_degrees(F64(i % 20) * 9.3, F64(i / 20) * 17.9 - 170.0))
  fates = fates_of(releases)
  expect fates == releases.map(release => fate_of(release))
  expect fates.has(:too_low) and fates.has(:outlasts)
  expect fates.any(fate => fate is :flips(step) and step > test_steps / 2)
}

test "a flip in the test's last step counts, and one in the step after it doesn't" {
  releases = [Release.from_degrees(80.3, 83.0), Release.from_degrees(85.2, 80.3)]
  expect fates_of(releases) == [:flips(3600), :outlasts]
  expect releases.map(release => fate_of(release)) == [:flips(3600), :outlasts]

  var late = Swing(releases[1])
  for _ in 0..3601 { late.step() }
  expect late.first_flip == 3601 and late.fate_so_far() == :outlasts
}
