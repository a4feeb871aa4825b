expect not disagree(:flips(100), :flips(120)) and disagree(:flips(100), :flips(121))
expect disagree(:flips(3600), :outlasts) and disagree(:too_low, :outlasts)

test "disagreement is mutual" (a: Fate, b: Fate) { expect disagree(a, b) == disagree(b, a) }

// A calm grid, in which one point flips.
fn grid_with_flip_at(column: Int, row: Int) -> Grid {
  var fates = List.filled(34 * 34, Fate.outlasts)
  fates[(row + 1) * 34 + column + 1] = :flips(50)
  Grid { fates }
}

test "a lone point and its four neighbors are counted in their own quarters" {
  expect grid_with_flip_at(20, 3).disputes() == [0, 5, 0, 0]
  expect grid_with_flip_at(3, 20).disputes() == [0, 0, 5, 0]
  expect grid_with_flip_at(15, 15).disputes() == [3, 1, 1, 0]
}

test "a disagreement with the next tile is noticed" {
  expect grid_with_flip_at(-1, 4).disputes() == [1, 0, 0, 0]
  expect grid_with_flip_at(30, 32).disputes() == [0, 0, 0, 1]
}

test "the middle of the map is clear, and has no disputes" {
  patch = survey(Tile { test: :short, level: 3, column: 4, row: 4 })
  expect patch.disputes == [0, 0, 0, 0]
  expect patch.pixels.chunks(4).all(pixel => pixel[3] == 0)
}

test "each pixel has its own release's color, with the lower angle growing upward" {
  // This tile runs from 90° to 180° across, and from -90° to 0° upward, in steps of 2.8125°.
  patch = survey(Tile { test: :short, level: 2, column: 3, row: 1 })
  for i in 0..1024 by 7 {
    release = Release.from_degrees(91.40625 + 2.8125 * F64(i % 32), -1.40625 - 2.8125 * F64(i / 32))
    color = color_of(fate_of(release, :short))
    expect patch.pixels[4 * i..4 * i + 4] == [color.red, color.green, color.blue, 255]
  }
}

test "a tile's colors and disputes are those of its own test" {
  // This tile is a sixth of a degree wide, round 58°, 106°.
  tile = Tile { test: :short, level: 11, column: 1353, row: 1627 }
  (short, long) = (survey(tile), survey(Tile { ..tile, test: :long }))
  expect short.disputes == [0; 4] and long.disputes.all(count => count > 0)
  for i in 0..1024 by 7 {
    color = color_of(fate_of(tile.release_at(i % 32, 31 - i / 32), :long))
    expect long.pixels[4 * i..4 * i + 4] == [color.red, color.green, color.blue, 255]
    expect short.pixels[4 * i..4 * i + 4] == [255, 190, 70, 255]
  }
}

test "a survey that's made in parts gives the same patch" {
  tile = Tile { test: :long, level: 3, column: 5, row: 6 }
  var fates = List<Fate>()
  for part in releases_to_survey(tile).chunks(16) { fates.append(survey_part(part, :long)) }
  expect patch_of(fates) == survey(tile)
}
