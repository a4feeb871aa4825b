expect color_of(:flips(1)) == Color { red: 8, green: 10, blue: 72 }

// Three seconds is halfway from 0.3 to 30, on a logarithmic scale.
expect share_of_scale(3.0, :short).is_near(0.5, 1e-12)

test "a later flip has a lighter color" {
  step = each(40, 80, 160, 320, 640, 1280, 3601, 7200, 18_000)
  expect lightness(color_of(:flips(2 * step))) > lightness(color_of(:flips(step)))
}

fn lightness(color: Color) -> Int { 2 * Int(color.red) + 7 * Int(color.green) + color.blue }

expect color_of(:flips(3600)) == Color { red: 213, green: 249, blue: 239 }

fn gap(a: Color, b: Color) -> Int {
  (Int(a.red) - b.red).abs() + (Int(a.green) - b.green).abs() + (Int(a.blue) - b.blue).abs()
}

test "every late shade is far from gold, from the hatching and from every earlier flip" {
  early = Set.of(List.filled_by(3600, i => color_of(:flips(i + 1))))
  late = Set.of(List.filled_by(32_400, i => color_of(:flips(i + 3601))))
  expect late.size > 100
  for shade in late {
    expect gap(shade, outlasts_color) > 120 and gap(shade, too_low_color) > 120
    for other in early { expect gap(shade, other) > 120 }
  }
}

test "an undecided island's gray is far from the color of every fate" {
  flips = List.filled_by(36_000, i => color_of(:flips(i + 1)))
  for color in Set.of(flips + [outlasts_color, too_low_color]) {
    expect gap(undecided_color, color) > 120
  }
}
