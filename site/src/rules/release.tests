expect angle_text(0) == "0"
expect angle_text(-half_turn) == "-180"
expect angle_text(12_050_000_000) == "12.05"
expect angle_text(-1) == "-0.000000001"
expect angle_text(179_999_999_999) == "179.999999999"

expect parse_angle(" −12.5° ") == -12_500_000_000
expect parse_angle("180") == half_turn

test "text that isn't an angle on the map is refused" {
  expect parse_angle(each("", "-", "up", "180.000000001", "-181", "NaN", "1e999", "1,5")) is none
}

test "an angle reads back exactly from its text" (angle: Angle) {
  expect parse_angle(angle_text(angle)) == angle
}
