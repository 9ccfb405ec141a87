// Which message goes with which codeword.

part proofs/encoder

import ./checks { Checks, meets_all }
import ./generator { Generator }
import ./systematic { Systematic, sums_are_encodings }
import ./words { carries, has_one, is_sum, is_word, lone_terms_are_sums, sum_has_one }

pub type Encoder = at_positions(Systematic) | by_rows(Generator)

pub spec fn Encoder.length(self) -> Int {
  match self {
    :at_positions(encoder) => encoder.length()
    :by_rows(encoder) => encoder.length
  }
}

pub spec fn Encoder.dimension(self) -> Int {
  match self {
    :at_positions(encoder) => encoder.positions.size
    :by_rows(encoder) => encoder.matrix().size
  }
}

pub spec fn Encoder.encodes(self, message: [u8], word: [u8]) -> Bool {
  opaque

  claim if result { is_word(message, @dimension()) and is_word(word, @length()) }

  match self {
    :at_positions(encoder) => encoder.encodes(message, word)
    :by_rows(encoder) => encoder.encodes(message, word)
  }
}

// The words of its messages are just those that meet these checks.
pub spec fn Encoder.is_for(self, checks: Checks) -> Bool {
  opaque
  @length() == checks.columns.size and every word: List<u8> {
    (is_word(word, @length()) and meets_all(word, checks.rows))
      == any message: List<u8> { @encodes(message, word) }
  }
}

// Each message's word is the sum of these rows where it has a 1.
pub spec fn Encoder.is_generated_by(self, rows: [List<u8>]) -> Bool {
  every message: List<u8> {
    every word: List<u8> {
      @encodes(message, word)
        == (is_word(word, @length())
          and is_word(message, rows.size)
          and is_sum(word, rows, message))
    }
  }
}

// Row i is the word for message bit i alone.
pub spec fn Encoder.has_rows(self, rows: [List<u8>]) -> Bool {
  rows.size == @dimension() and every index, row in rows {
    any message: List<u8> { has_only(message, index) and @encodes(message, row) }
  }
}

pub spec fn has_only(message: [u8], index: Int) -> Bool {
  has_one(message, index) and every at in 0..message.size { has_one(message, at) == (at == index) }
}

pub fn Encoder.from_systematic(take systematic: Systematic) -> Encoder {
  claim result is :at_positions(kept) and identical(kept, systematic)
  claim every checks: Checks {
    if systematic.is_for(checks) { result.is_for(checks) }
  }

  encoder = Encoder.at_positions(systematic)
  prove every word: List<u8> {
    if (old systematic).has(word) {
      any message: List<u8> { encoder.encodes(message, word) }
    }
  } by {
    prove encoder.encodes((old systematic).positions.map(at => word.get(at) else 0), word)
  }

  encoder
}

pub fn Encoder.positions(self) -> List<Size>? {
  claim if result is some(positions) {
    every message: List<u8> {
      every word: List<u8> {
        if @encodes(message, word) { carries(word, message, positions) }
      }
    }
  }

  match self {
    :at_positions(encoder) => encoder.positions
    :by_rows(_) => none
  }
}

pub fn Encoder.encode(self, message: [u8]) -> List<u8> {
  proved require is_word(message, @dimension())
  claim @encodes(message, result)
  claim every other: List<u8> {
    if @encodes(message, other) { other == result }
  }

  match self {
    :at_positions(encoder) => encoder.encode(message)
    :by_rows(encoder) => encoder.encode(message)
  }
}

// If the word isn't a codeword, this is the message of some other word.
pub fn Encoder.message_of(self, word: [u8]) -> List<u8> {
  proved require is_word(word, @length())
  claim is_word(result, @dimension())
  claim every message: List<u8> {
    if @encodes(message, word) { message == result }
  }

  match self {
    :at_positions(encoder) => encoder.message_of(word)
    :by_rows(encoder) => encoder.message_of(word)
  }
}
