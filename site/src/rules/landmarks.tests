import ./fate { fate_of }
import ./flock { Flock }
import ./loops { period_of }

test "each landmark is a loop on an island, where all fifteen stay together" {
  spot = landmarks[each(0..landmarks.size)].spot
  expect fate_of(spot.release, :short) == :outlasts and period_of(spot.release) is not none
  var flock = Flock(spot)
  flock.advance(30.0)
  expect flock.harmony() == :together and flock.flipped_count() == 0
}

test "the landmarks keep their periods" {
  periods = landmarks.filter_map(landmark => period_of(landmark.spot.release))
  expect periods.map(period => period.to_fixed(2)).join(" ") == "8.99 4.45 19.59 8.17 6.46 22.03"
}
