import ./camera { widest_span }

fn spot_at(upper: Int) -> Spot {
  Spot { release: Release { upper, lower: -1 }, span: widest_span }
}

fn numbers(board: Board) -> List<Int> { board.pins.map(pin => pin.number) }

test "releases that are a billionth of a degree apart get pins of their own" {
  var board = Board()
  for upper in [7, 8, 7] { board.add(spot_at(upper), "Island") }
  expect numbers(board) == [1, 2]
  expect board.pin_at(spot_at(8).release)?.number == 2 and board.pin_at(spot_at(9).release) is none
}

test "a removed pin goes back in its place, and its number isn't given away meanwhile" {
  var board = Board()
  for upper in 0..3 { board.add(spot_at(upper), "Island") }
  last = copy board.pins[2]
  board.remove(3)
  board.add(spot_at(9), "Island")
  expect board.restore(last) is none
  expect board.restore(last) == last
  expect numbers(board) == [1, 2, 3, 4] and board.pins[2] == last
}

test "a board reads back as it was saved" (pins: List<(Spot, Text)>) {
  var board = Board()
  for (spot, name) in pins { board.add(spot, name) }
  expect json.try_decode<Board>(json.encode(board)) == board
}
