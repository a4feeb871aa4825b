import ./fate { is_lucky, short_steps }
import ./swing { Swing }

test "a batch gives what its releases give one at a time" (releases: List<Release>) {
  for test in Test.all {
    expect fates_of(releases, test) == releases.map(release => fate_of(release, test))
  }
}

test "lanes that are used again give the same fates, of all three kinds" {
  releases =
    List.filled_by(400, i => Release.from_degrees(F64(i % 20) * 9.3, F64(i / 20) * 17.9 - 170.0))
  fates = fates_of(releases, :short)
  expect fates == releases.map(release => fate_of(release, :short))
  expect fates.has(:too_low) and fates.has(:outlasts)
  expect fates.any(fate => fate is :flips(step) and step > short_steps / 2)
}

test "a flip in the test's last step counts, and one in the step after it doesn't" {
  releases = [Release.from_degrees(80.3, 83.0), Release.from_degrees(85.2, 80.3)]
  expect fates_of(releases, :short) == [:flips(3600), :outlasts]
  expect releases.map(release => fate_of(release, :short)) == [:flips(3600), :outlasts]

  var late = Swing(releases[1])
  for _ in 0..3601 { late.step() }
  expect late.first_flip == 3601 and late.fate_so_far(:short) == :outlasts
}

test "the long test changes only the fates that outlast the short one" {
  releases = List.filled_by(100, i => Release.from_degrees(F64(i % 10) * 9.3 + 40.0, F64(i) + 40.0))
  (short, long) = (fates_of(releases, :short), fates_of(releases, :long))
  expect long == releases.map(release => fate_of(release, :long))
  for i, fate in short {
    expect if fate == :outlasts {
      long[i] == :outlasts or is_lucky(long[i])
    } else {
      long[i] == fate
    }
  }

  expect long.has(:too_low) and long.has(:outlasts) and long.any(is_lucky)
}

test "each test ends at its own last step, in a batch, alone and in a replay" {
  (upper, lower, short, long) = each(
    (56.248, 120.0, Fate.flips(3600), Fate.flips(3600)),
    (49.068, 121.76, Fate.outlasts, Fate.flips(3601)),
    (50.889, 105.876, Fate.outlasts, Fate.flips(36_000)),
    (57.036, 96.057, Fate.outlasts, Fate.outlasts),
  )
  release = Release.from_degrees(upper, lower)
  var swing = Swing(release)
  for (test, fate) in [(Test.short, short), (Test.long, long)] {
    expect fates_of([release], test) == [fate] and fate_of(release, test) == fate
    while swing.steps < test.steps() - 1 { swing.step() }
    expect swing.fate_so_far(test) != :outlasts
    swing.step()
    expect swing.fate_so_far(test) == fate
  }

  swing.step()
  expect swing.first_flip is not none and swing.fate_so_far(:long) == long
}
