// Encodes a message by putting its bits in the word unchanged, and working out the rest.

import ./checks { Checks }
import ./parities { Parity, fill_in }

pub type Systematic { pub readonly positions: List<Size>, parities: List<Parity> }

// Takes each bit for the message, in the order of these checks, unless it's fixed by the bits
// before it. That's so just where a check closes.
pub fn Systematic.new(checks: Checks) -> Systematic {
  var positions = List<Size>(), parities = List<Parity>()
  positions.reserve(checks.dimension())
  for column in checks.columns {
    if column.closer is some(index) {
      parities.push(Parity { check: checks.rows[index].bits, bit: column.bit })
    } else {
      positions.push(column.bit)
    }
  }

  Systematic { positions, parities }
}

pub fn Systematic.encode(self, message: [u8]) -> List<u8> {
  var word = List.filled(@positions.size + @parities.size, u8(0))
  for index, position in @positions { word[position] = message[index] }
  fill_in(@parities, edit word)
  word
}

pub fn Systematic.message_of(self, word: [u8]) -> List<u8> {
  @positions.map(position => word[position])
}
