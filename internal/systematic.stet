// Encodes a message by putting its bits in the word unchanged, and working out the rest.

import bitset { BitSet }
import ./checks { Checks, reduce }
import ./parities { Parity, closing_in, fill_in }

pub type Systematic { pub readonly positions: List<Size>, parities: List<Parity> }

// Takes each bit for the message, in the order of these checks, unless it's fixed by the bits
// before it. That's so just where a check closes.
pub fn Systematic.new(checks: Checks) -> Systematic {
  var positions = List<Size>()
  positions.reserve(checks.dimension())
  for column in checks.columns {
    if column.closer is none { positions.push(column.bit) }
  }

  Systematic { positions, parities: closing_in(checks, 0, checks.columns.size) }
}

pub type PositionError =
  | wrong_count(given: Int, needed: Int)
  | outside(position: Int)
  | repeated(position: Int)
  | fixed(position: Int)

PositionError is Shown {
  fn text(self) -> Text {
    match self {
      :wrong_count(given, needed) =>
        "got {given.with_noun("position", "positions")} for a code that needs {needed}"
      :outside(position) => "position {position} is outside the word"
      :repeated(position) => "position {position} is repeated"
      :fixed(position) => "position {position} is fixed by those listed before it"
    }
  }
}

// Reduces the checks in an order that starts with these positions, which shows if any is fixed.
pub fn Systematic.at(checks: Checks, positions: [Int]) -> Systematic fails PositionError {
  length = checks.columns.size
  if positions.size != checks.dimension() { fail :wrong_count(positions.size, checks.dimension()) }
  (order, usable) = order_starting_with(positions, length)
  reordered = reduce(order, closing_in(checks, 0, length).map(parity => parity.check))
  for index, position in positions {
    if not 0 <= position < length { fail :outside(position) }
    if index == usable { fail :repeated(position) }
    if reordered.columns[index].closer is not none { fail :fixed(position) }
  }

  Systematic.new(reordered)
}

// Lists the positions up to the first that's outside or repeated, and then the word's other bits.
// Also returns how many of the positions it could use.
fn order_starting_with(positions: [Int], length: Size) -> (List<Int>, Size) {
  var order = List<Int>(), listed = BitSet.new()
  for position in positions {
    if not (0 <= position < length and listed.add(position)) { break }
    order.push(position)
  }

  usable = order.size
  for bit in 0..length {
    if listed.add(bit) { order.push(bit) }
  }

  (order, usable)
}

pub fn Systematic.encode(self, message: [u8]) -> List<u8> {
  var word = List.filled(@positions.size + @parities.size, u8(0))
  for index, position in @positions { word[position] = message[index] }
  fill_in(@parities, edit word)
  word
}

pub fn Systematic.message_of(self, word: [u8]) -> List<u8> {
  @positions.map(position => word[position])
}
