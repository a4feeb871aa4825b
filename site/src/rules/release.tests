expect angle_text(0) == "0"
expect angle_text(-half_turn) == "-180"
expect angle_text(12_050_000_000) == "12.05"
expect angle_text(-1) == "-0.000000001"
expect angle_text(179_999_999_999) == "179.999999999"

expect parse_angle(" −12.5° ") == -12_500_000_000
expect parse_angle("180") == half_turn

test "text that isn't an angle on the map is refused" {
  expect parse_angle(each("", "-", "up", "180.000000001", "-181", "NaN", "1e999", "1,5")) is none
}

test "an angle reads back exactly from its text" (angle: Angle) {
  expect parse_angle(angle_text(angle)) == angle
}

const keys: List<Text> = ["0", "1", "7", ".", "-", "−", "+", "°", " ", ",", "′"]

// Reads an angle as a person would, a key at a time: a sign, digits with at most one point, and
// perhaps a degree sign. There may be spaces round it all.
fn read_by_hand(typed: [Text]) -> Int? {
  var rest = typed
  while rest.first() == " " { rest = rest[1..] }
  while rest.last() == " " { rest = rest[..rest.size - 1] }
  if rest.last() == "°" { rest = rest[..rest.size - 1] }
  is_negative = rest.first() == "-" or rest.first() == "−"
  if is_negative or rest.first() == "+" { rest = rest[1..] }
  var size = 0, digits = 0, place: Int? = none
  for key in rest {
    if key == "." and place is none {
      place = degree / 10
      continue
    }

    digit = try key.parse_digits(10)
    digits += 1
    size = if place is some(worth) { size + digit * worth } else { 10 * size + digit * degree }
    place = place.map(worth => worth / 10)
  }

  if digits == 0 or size > 180 * degree { return none }
  if is_negative { -size } else { size }
}

// Tries this text, and every way to add up to `more` keys to it.
fn expect_read_as_typed(edit typed: List<Text>, more: Int) {
  text = typed.join("")
  expect (text, parse_angle(text).map(angle => Int(angle))) == (text, read_by_hand(typed))
  if more == 0 { return }
  for key in keys {
    typed.push(key)
    expect_read_as_typed(edit typed, more - 1)
    _ = typed.pop()
  }
}

test "any five keys give the number that they spell, or are refused if they spell none" {
  var typed = List<Text>()
  expect_read_as_typed(edit typed, 5)
}
