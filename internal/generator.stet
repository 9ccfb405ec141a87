// Encodes a message by the caller's own rows, and finds the checks of the code that they make.
//
// A joint word is a word followed by its message, last bit first. Joint words make a code too, with
// one check for each bit of the word. Once that's reduced, the checks that close within the word
// are those of the caller's code, and each of the others gives one bit of the message.

import bitset { BitSet }
import ./checks { Checks, ones_of, own_order, reduce, word_of }
import ./parities { Parity, closing_in, fill_in }

pub type Generator { length: Size, rows: List<BitSet>, readers: List<Parity> }

// Rows count from 1.
pub data DependentRow { row: Int }

DependentRow is Shown {
  fn text(self) -> Text { "row {@row} is zero or a sum of earlier rows" }
}

// Returns the encoder for these rows, and the checks of its words.
pub fn from_rows(rows: [List<u8>], length: Size) -> (Generator, Checks) fails DependentRow {
  joint = reduce(
    own_order(length + rows.size),
    List.filled_by(length, at => joint_check(rows, length, at)),
  )

  // If no check closes at a message bit, the earlier rows can make up for a change to it.
  if joint.columns[length..].find_last_where(column => column.closer is none) is some(at) {
    fail DependentRow { row: rows.size - at }
  }

  readers = closing_in(joint, length, length + rows.size)
  generator = Generator { length, rows: rows.map(row => ones_of(row)), readers }
  within_word = closing_in(joint, 0, length).map(parity => parity.check)
  (generator, reduce(own_order(length), within_word))
}

// A bit of the word is the sum of the message bits whose rows have a 1 there.
fn joint_check(rows: [List<u8>], length: Size, at: Size) -> BitSet {
  var check = BitSet.of([at])
  for index, row in rows {
    if row[at] == 1 { check.add(length + rows.size - 1 - index) }
  }

  check
}

pub fn Generator.encode(self, message: [u8]) -> List<u8> {
  var sum = BitSet.new()
  for index, row in @rows {
    if message[index] == 1 { sum.toggle_all(row) }
  }

  word_of(sum, @length)
}

pub fn Generator.message_of(self, word: [u8]) -> List<u8> {
  var joint = word + List.filled(@rows.size, u8(0))
  fill_in(@readers, edit joint)
  joint[@length..].reversed()
}
