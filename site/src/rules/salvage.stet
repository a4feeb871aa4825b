// Reads saved pins one at a time, so that damage to some of them doesn't hide the rest.
import json { Json, RawJson }

import ./pins { Board, Pin }

// Text is broken if it isn't a list of pins at all, so some may have gone without a trace.
pub data Salvage { board: Board = Board(), unread: Int = 0, is_broken: Bool = false }

data Listing is Json { pins: List<RawJson> }

// A Board alone would take text that has lost its list of pins for an empty one.
pub fn undamaged_board(text: Str) -> Board? {
  if json.try_decode<Listing>(text) is none { none } else { json.try_decode<Board>(text) }
}

pub fn salvage(text: Str) -> Salvage {
  if undamaged_board(text) is some(board) { return Salvage { board } }

  listing = json.try_decode<Listing>(text)
  found = match listing {
    some(whole) => whole.pins.map(entry => json.try_decode<Pin>(entry.text()))
    none => text.split_text(pin_start).list()[1..].map(part => pin_from(part))
  }

  board = Board.of(found.filter_map(pin => pin), last_number_in(text) else 0)
  Salvage { board, unread: found.size - board.pins.size, is_broken: listing is none }
}

// A name's quotes are escaped, so no name can hold any of these.
const pin_start = `{"number":`
const last_field = `"span":`
const count_field = `"last_number":`

// Reads the pin that a part of some broken text starts with.
fn pin_from(part: Str) -> Pin? {
  (fields, some(rest)) = part.cut_text(last_field) else return none
  (span, some(_)) = rest.cut('}') else return none
  json.try_decode<Pin>(pin_start + fields + last_field + span + `}}`)
}

// It's read by itself, so that damage elsewhere doesn't free the numbers that have been used.
fn last_number_in(text: Str) -> Int? {
  (_, some(rest)) = text.cut_text(count_field) else return none
  rest.cut('}').0.cut(',').0.trim().to_int()
}
