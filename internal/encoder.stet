// Which message goes with which codeword.

import ./generator { Generator }
import ./systematic { Systematic }

pub type Encoder = at_positions(Systematic) | by_rows(Generator)

pub fn Encoder.positions(self) -> List<Size>? {
  match self {
    :at_positions(encoder) => encoder.positions
    :by_rows(_) => none
  }
}

pub fn Encoder.encode(self, message: [u8]) -> List<u8> {
  match self {
    :at_positions(encoder) => encoder.encode(message)
    :by_rows(encoder) => encoder.encode(message)
  }
}

// If the word isn't a codeword, this is the message of some other word.
pub fn Encoder.message_of(self, word: [u8]) -> List<u8> {
  match self {
    :at_positions(encoder) => encoder.message_of(word)
    :by_rows(encoder) => encoder.message_of(word)
  }
}
