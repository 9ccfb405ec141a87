// Works out some bits of a word from the others, one check at a time.

import bitset { BitSet }

// A check, and the bit of it that's set or cleared to meet it.
pub data Parity { check: BitSet, bit: Size }

// Changes the parity bits so that the word meets every check. No check may have the bit of a later
// one, or meeting that would undo it.
pub fn fill_in(parities: [Parity], edit word: [u8]) {
  var unmet = List.filled(parities.size, false)
  for at, bit in word {
    if bit == 1 { note_flip(parities, edit unmet, at) }
  }

  for index, parity in parities {
    if unmet[index] {
      word[parity.bit] = 1 - word[parity.bit]
      note_flip(parities, edit unmet, parity.bit)
    }
  }
}

fn note_flip(parities: [Parity], edit unmet: [Bool], bit: Size) {
  for index, parity in parities { unmet[index] = unmet[index] != parity.check.has(bit) }
}
