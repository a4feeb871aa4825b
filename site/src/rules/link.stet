// A spot as it's written in a link: the upper angle, the lower angle and the span.
import ./camera { Span }
import ./release { Release, angle_text, parse_angle }
import ./spot { Spot }

pub fn link_text(spot: Spot) -> Text {
  "{angle_text(spot.release.upper)}_{angle_text(spot.release.lower)}_{spot.span}"
}

pub fn parse_link(text: Str) -> Spot? {
  [upper, lower, span] = text.split('_').list() else return none
  Spot {
    release: Release { upper: try parse_angle(upper), lower: try parse_angle(lower) },
    span: try Span.of(try span.to_int()),
  }
}

test "a link reads back as the very same spot" (spot: Spot) {
  expect parse_link(link_text(spot)) == spot
}

test "a damaged link is refused" {
  expect parse_link(each("", "1_2", "1_2_3", "1_200_9000", "x_2_9000", "1_2_9000_4")) is none
}
