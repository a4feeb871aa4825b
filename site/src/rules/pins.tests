import ./camera { widest_span }

fn release_at(upper: Int) -> Release { Release { upper, lower: -1 } }

fn spot_at(upper: Int) -> Spot { Spot { release: release_at(upper), span: widest_span } }

fn numbers(board: Board) -> List<Int> { board.pins.map(pin => pin.number) }

test "releases that are a billionth of a degree apart get pins of their own" {
  var board = Board()
  for upper in [7, 8, 7] { board.add(spot_at(upper), "Island") }
  expect numbers(board) == [1, 2]
  expect board.pin_at(release_at(8))?.number == 2 and board.pin_at(release_at(9)) is none
}

test "a removed pin goes back in its place, and its number isn't given away meanwhile" {
  var board = Board()
  for upper in 0..3 { board.add(spot_at(upper), "Island") }
  last = copy board.pins[2]
  expect board.remove(release_at(2)) == last and board.remove(release_at(2)) is none
  board.add(spot_at(9), "Island")
  expect board.restore(last) is none
  expect board.restore(last) == last
  expect numbers(board) == [1, 2, 3, 4] and board.pins[2] == last
}

test "a board reads back as it was saved" (pins: List<(Spot, Text)>) {
  var board = Board()
  for (spot, name) in pins { board.add(spot, name) }
  expect json.try_decode<Board>(json.encode(board)) == board
}

fn with_pins(board: Board, uppers: [Int]) -> Board {
  var result = board
  for upper in uppers { result.add(spot_at(upper), "Island") }
  result
}

fn merged(take saved: Board, before: Board, after: Board) -> List<(Int, Int, Text)> {
  saved.merge(Unsaved { before, after })
  saved.pins.map(pin => (pin.number, pin.spot.release.upper, pin.name))
}

test "an unsaved pin gets a new number only if its own was taken, even by a pin that has gone" {
  before = with_pins(Board(), [10])
  after = with_pins(before, [20, 40])
  var saved = with_pins(before, [30])
  expect merged(saved, before, after)
    == [(1, 10, "Island"), (2, 30, "Island"), (3, 40, "Island"), (4, 20, "Island")]
  saved.remove(release_at(30))
  expect merged(saved, before, after) == [(1, 10, "Island"), (3, 40, "Island"), (4, 20, "Island")]
}

test "an unsaved pin gives way to a saved pin of its swing, whatever that one's number" {
  var saved = with_pins(Board(), [30, 20])
  saved.rename(release_at(20), "Heron")
  expect merged(saved, Board(), with_pins(Board(), [20])) == [(1, 30, "Island"), (2, 20, "Heron")]
}

test "an unsaved name or removal holds, unless another tab has changed that pin since" {
  before = with_pins(Board(), [10, 20, 30, 40, 50])
  var after = copy before, saved = copy before
  for upper in [10, 20, 30] { after.rename(release_at(upper), "Mine") }
  for upper in [40, 50] { after.remove(release_at(upper)) }
  for upper in [20, 50] { saved.rename(release_at(upper), "Theirs") }
  saved.remove(release_at(30))
  expect merged(saved, before, after) == [(1, 10, "Mine"), (2, 20, "Theirs"), (5, 50, "Theirs")]
}

test "an Undo that wasn't saved keeps its pin's number" {
  after = with_pins(Board(), [10, 20])
  var before = copy after
  before.remove(release_at(10))
  expect merged(with_pins(before, [30]), before, after)
    == [(1, 10, "Island"), (2, 20, "Island"), (3, 30, "Island")]
}

type Few = Int where 1 <= it <= 4
type Edit = add(Few) | rename(Few, Text) | remove(Few)

fn after_edits(take board: Board, edits: [Edit]) -> Board {
  for step in edits {
    match step {
      :add(upper) => board.add(spot_at(upper), "Island")
      :rename(upper, name) => board.rename(release_at(upper), name)
      :remove(upper) => board.remove(release_at(upper))
    }
  }

  board
}

test "if only one tab has changed the pins, a merge gives that tab's" (
  earlier: List<Edit>,
  later: List<Edit>,
) {
  before = after_edits(Board(), earlier)
  after = after_edits(before, later)
  var mine = copy before, theirs = copy after
  mine.merge(Unsaved { before, after })
  theirs.merge(Unsaved { before, after: before })
  expect mine == after and theirs == after
}
