import ./release { Release }
import ./spot { Spot }
import ./wording { damage_notice }

fn board_of(kept: [(Spot, Text)]) -> Board {
  var board = Board()
  for (spot, name) in kept { board.add(spot, name) }
  board
}

fn listing(entries: [Text], ending: Str = `]}`) -> Text { `{"pins":[` + entries.join(",") + ending }

fn sample(number: Int, upper: Int, name: Str = "Island") -> Pin {
  Pin { number, name, spot: Spot { release: Release { upper, lower: -1 }, span: 90_000 } }
}

fn next_number(take board: Board) -> Int? {
  board.add(sample(0, 999).spot, "New")
  board.pins.last()?.number
}

test "an undamaged board reads back whole, with nothing to say" (kept: List<(Spot, Text)>) {
  board = board_of(kept)
  expect salvage(json.encode(board)) == Salvage { board }
}

type Harm = none_done | bad_angle | no_name | not_a_pin | repeated | stray_quote

test "any mix of damage spares every sound pin, and counts the rest" (
  drawn: List<(Spot, Text, Harm)>,
) {
  var entries = List<Text>(), sound = List<Pin>()
  for i, pin in board_of(drawn.map(item => (item.0, item.1))).pins {
    text = json.encode(pin)
    harm = drawn[i].2
    if harm is :none_done | :repeated { sound.push(pin) }
    match harm {
      :none_done => entries.push(text)
      :bad_angle => entries.push(text.replace(`"upper":`, `"upper":200000000000,"was":`))
      :no_name => entries.push(text.replace(`"name":`, `"nome":`))
      :not_a_pin => entries.push(`{"number":[]}`)
      :repeated => entries.extend([text, json.encode(Pin { ..pin, name: "Later" })])
      :stray_quote => entries.push(text.replace(`"spot":`, `"spot"":`))
    }
  }

  found = salvage(listing(entries))
  expect found.board.pins == sound and found.unread == entries.size - sound.size
}

test "text that's cut off anywhere gives the pins before the cut, and never goes unreported" {
  // The second name looks like the marks by which pins are found.
  kept = [sample(1, 10), sample(2, 20, name: `}}{"number":"span":"last_number":9`), sample(3, 30)]
  text = json.encode(Board.of(kept, 3))
  for size in 0..text.size {
    cut = text.first_bytes(size)
    found = salvage(cut)

    // A pin is all there once the first of its two closing braces is.
    expect found.board.pins == kept.filter(pin => (cut + `}`).contains(json.encode(pin)))
    expect damage_notice(found) is not none and undamaged_board(cut) is none
  }
}

test "losing any one character costs at most the pin that it's in, and then that's reported" {
  kept = [sample(1, 10), sample(2, 20), sample(3, 30)]
  text = json.encode(Board.of(kept, 3))
  for at in 0..text.size {
    damaged = text.bytes[..at] + text.bytes[at + 1..]
    found = salvage(damaged.utf8_lossy())
    expect kept.count(pin => found.board.pins.has(pin)) >= 2
    expect found.board.pins.size == 3 or damage_notice(found) is not none
  }
}

test "a pin that can't be read doesn't keep out a later one" {
  entries = [sample(1, 10), sample(1, 20), sample(2, 20)].map(pin => json.encode(pin))
  expect salvage(listing(entries)).board.pins == [sample(1, 10), sample(2, 20)]
}

test "a new pin's number is past the last one that was used, and past every pin's" {
  (last, next) = each(("9", 10), ("2", 6), (`"x"`, 6))
  text = listing([json.encode(sample(5, 10)), "null"], ending: `],"last_number":` + last + `}`)
  expect next_number(salvage(text).board) == next
}

test "the notice gives a count, or says that there may be more" {
  sound = json.encode(sample(1, 10))
  notices = [
    listing([sound, "1", "2"]),
    listing([sound, `{"number":2,"na`], ending: ""),
    listing([sound], ending: ","),
    listing([], ending: ""),
  ].map(text => damage_notice(salvage(text)))
  expect notices == [
    some("2 saved pins couldn't be read."),
    some("At least 1 saved pin couldn't be read."),
    some("The saved pins are damaged, so some may be missing."),
    some("The saved pins couldn't be read."),
  ]
}
