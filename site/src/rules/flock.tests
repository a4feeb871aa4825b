import ./fate { fate_of }
import ./release { Release, degree }

fn flock_at(upper: F64, lower: F64) -> Flock {
  Flock(Spot { release: Release.from_degrees(upper, lower), span: 10 * degree })
}

test "a wild swing is the same, however its time is cut into frames" (frames: List<u8>) {
  var uneven = flock_at(120.0, 120.0), even = flock_at(120.0, 120.0)
  for milliseconds in frames { uneven.advance(F64(milliseconds) / 1000.0) }
  steps = uneven.lead().steps
  expect (steps - frames.sum(ms => Int(ms)) * 120 / 1000).abs() <= 1
  while even.lead().steps < steps { even.advance(1.0 / 240.0) }
  expect even.swings == uneven.swings
}

test "on an island they stay together, and in the chaos they scatter" {
  var calm = flock_at(100.0, 75.0), wild = flock_at(120.0, 120.0)
  expect wild.harmony() == :together and wild.flipped_count() == 0
  calm.advance(30.0)
  wild.advance(30.0)
  expect calm.harmony() == :together and calm.flipped_count() == 0
  expect wild.harmony() == :scattered and wild.flipped_count() == 15
  expect wild.swings.all(swing => swing.fate_so_far(:short) == fate_of(swing.release, :short))
}

test "the words go by the furthest that any tip has been from the first: half a meter, then two" {
  var flock = flock_at(120.0, 120.0), furthest = 0.0, heard = List<Harmony>()
  for _ in 0..3600 {
    flock.step()
    for swing in flock.swings {
      furthest = max(furthest, swing.pose.tip().distance_to(flock.lead().pose.tip()))
    }

    expect (flock.harmony() == :together) == (furthest < 0.5)
    expect (flock.harmony() == :scattered) == (furthest >= 2.0)
    if heard.last() != flock.harmony() { heard.push(flock.harmony()) }
  }

  expect heard == [:together, :drifting, :scattered]
}

test "the trail is the lead's last half minute" {
  var flock = flock_at(100.0, 75.0)
  for _ in 0..2 { flock.advance(20.0) }
  expect flock.trail.size == 3600 and flock.trail.pop_back() == flock.lead().pose.tip()
}
