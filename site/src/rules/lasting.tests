import ./fate { fate_of }
import ./pendulum { Point }
import ./search { find_loop, spot_at }

// Replays a loop for 300 seconds, and gives the first step at which it fails, and how.
pub fn first_failure(release: Release, period: F64) -> (Int, Text)? {
  var swing = Swing(release), seen: List<Point> = [swing.pose.tip()]
  while swing.steps < 36_000 {
    swing.step()
    (tip, time) = (swing.pose.tip(), F64(swing.steps) / 120.0)
    seen.push(tip)
    if swing.first_flip is not none { return (swing.steps, "flips") }
    first_lap_step = (F64(swing.steps) - (time / period).floor() * period * 120.0).round()
    if tip.distance_to(seen[first_lap_step.to_int_clamped()]) > 0.2 {
      return (swing.steps, "strays")
    }

    nearest_return = (time / period).round() * period
    is_back = 0.0 < nearest_return <= 300.0 and (time - nearest_return).abs() <= 1.0 / 240.0
    if is_back and tip.distance_to(seen[0]) > 0.05 { return (swing.steps, "misses its start") }
  }

  none
}

test "a brief loop keeps its period, and is dated to the first step at which it fails" {
  (upper, lower, time) =
    each((58.413741295, 114.082801306, "60.7"), (58.29006822, 105.473927857, "60.3"))
  release = Release.from_degrees(upper, lower)
  period = period_of(release) else panic("it's a loop in the short test")
  (step, _) = first_failure(release, period) else panic("it fails in the long test")
  expect repetition_of(release, :short) == Repetition { period, until: none }
  expect repetition_of(release, :long) == Repetition { period, until: step }
  expect seconds(step).to_fixed(1) == time
}

test "loops from all over the map last, or fail, just where a replay does" {
  var endings = Set<Text>()
  for i in 0..120 {
    start = spot_at(F64(i % 10) * 13.0 + 5.0, F64(i / 10) * 29.0 - 160.0, 400)
    if fate_of(start.release, :short) is :flips(_) { continue }
    found = find_loop(start, :short) else continue
    Repetition { period, until } = repetition_of(found, :long) else panic("it's a loop")
    failure = first_failure(found, period)
    expect until == failure?.0
    endings.add(failure?.1 else "lasts")
  }

  expect endings.has("lasts") and endings.has("strays") and endings.has("misses its start")
}

expect repetition_of(Release.from_degrees(100.0, 75.0), :long) is none
