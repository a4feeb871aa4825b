expect color_of(:flips(1)) == Color { red: 8, green: 10, blue: 72 }

// Three seconds is halfway from 0.3 to 30, on a logarithmic scale.
expect share_of_scale(3.0).is_near(0.5, 1e-12)

test "a later flip has a lighter color" {
  step = each(40, 80, 160, 320, 640, 1280)
  expect lightness(color_of(:flips(2 * step))) > lightness(color_of(:flips(step)))
}

fn lightness(color: Color) -> Int { 2 * Int(color.red) + 7 * Int(color.green) + color.blue }
