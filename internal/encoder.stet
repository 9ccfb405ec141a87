// Which message goes with which codeword.

import ./checks { Checks, meets_all }
import ./generator { Generator }
import ./systematic { Systematic }
import ./words { carries, is_word }

pub type Encoder = at_positions(Systematic) | by_rows(Generator)

pub spec fn Encoder.length(self) -> Int {
  match self {
    :at_positions(encoder) => encoder.length()
    :by_rows(encoder) => encoder.length
  }
}

pub spec fn Encoder.dimension(self) -> Int {
  match self {
    :at_positions(encoder) => encoder.positions.size
    :by_rows(encoder) => encoder.matrix().size
  }
}

pub spec fn Encoder.encodes(self, message: [u8], word: [u8]) -> Bool {
  opaque

  claim if result { is_word(message, @dimension()) and is_word(word, @length()) }

  match self {
    :at_positions(encoder) => encoder.encodes(message, word)
    :by_rows(encoder) => encoder.encodes(message, word)
  }
}

// The words of its messages are just those that meet these checks.
pub spec fn Encoder.is_for(self, checks: Checks) -> Bool {
  opaque
  @length() == checks.columns.size and every word: List<u8> {
    (is_word(word, @length()) and meets_all(word, checks.rows))
      == any message: List<u8> { @encodes(message, word) }
  }
}

pub fn Encoder.from_systematic(take systematic: Systematic) -> Encoder {
  claim result is :at_positions(kept) and identical(kept, systematic)
  claim every checks: Checks {
    if systematic.is_for(checks) { result.is_for(checks) }
  }

  encoder = Encoder.at_positions(systematic)
  prove every word: List<u8> {
    if (old systematic).has(word) {
      any message: List<u8> { encoder.encodes(message, word) }
    }
  } by {
    prove encoder.encodes((old systematic).positions.map(at => word.get(at) else 0), word)
  }

  encoder
}

pub fn Encoder.positions(self) -> List<Size>? {
  claim if result is some(positions) {
    every message: List<u8> {
      every word: List<u8> {
        if @encodes(message, word) { carries(word, message, positions) }
      }
    }
  }

  match self {
    :at_positions(encoder) => encoder.positions
    :by_rows(_) => none
  }
}

pub fn Encoder.encode(self, message: [u8]) -> List<u8> {
  proved require is_word(message, @dimension())
  claim @encodes(message, result)
  claim every other: List<u8> {
    if @encodes(message, other) { other == result }
  }

  match self {
    :at_positions(encoder) => encoder.encode(message)
    :by_rows(encoder) => encoder.encode(message)
  }
}

// If the word isn't a codeword, this is the message of some other word.
pub fn Encoder.message_of(self, word: [u8]) -> List<u8> {
  proved require is_word(word, @length())
  claim is_word(result, @dimension())
  claim every message: List<u8> {
    if @encodes(message, word) { message == result }
  }

  match self {
    :at_positions(encoder) => encoder.message_of(word)
    :by_rows(encoder) => encoder.message_of(word)
  }
}
