// Every way that a call can fail, with its text. trellis.stet gives each of these to its callers.

import big { Nat }
import ./scores
import ./sizes { ByteLimit, StateLimit }
import ./words { is_new }

// Rows and columns count from 1.
pub type MatrixError = empty | uneven_row(row: Int) | not_a_bit(row: Int, column: Int)

MatrixError is Shown {
  fn text(self) -> Text {
    match self {
      :empty => "the matrix needs at least one row and one column"
      :uneven_row(row) => "row {row} isn't as long as the first row"
      :not_a_bit(row, column) => "row {row}, column {column} isn't 0 or 1"
    }
  }
}

// The first row of a generator that's zero or a sum of earlier rows, counted from 1.
pub data DependentRow { row: Int }

DependentRow is Shown {
  fn text(self) -> Text { "row {@row} is zero or a sum of earlier rows" }
}

// Unless the count is wrong, this names the first bad position. Positions count from 0.
pub type PositionError =
  | wrong_count(given: Int, needed: Int)
  | outside(position: Int)
  | repeated(position: Int)
  | fixed(position: Int)

PositionError is Shown {
  fn text(self) -> Text {
    match self {
      :wrong_count(given, needed) =>
        "got {given.with_noun("position", "positions")} for a code that needs {needed}"
      :outside(position) => "position {position} is outside the word"
      :repeated(position) => "position {position} is repeated"
      :fixed(position) => "position {position} is fixed by those listed before it"
    }
  }
}

// Positions count from 0.
pub type EncodeError = wrong_length(given: Int, expected: Int) | not_a_bit(position: Int)

EncodeError is Shown {
  fn text(self) -> Text {
    match self {
      :wrong_length(given, expected) =>
        "the message has {given.with_noun("bit", "bits")}, but needs {expected}"
      :not_a_bit(position) => "position {position} of the message isn't 0 or 1"
    }
  }
}

pub type ReadError =
  | wrong_length(given: Int, expected: Int)
  | not_a_bit(position: Int)
  | not_a_codeword

ReadError is Shown {
  fn text(self) -> Text {
    match self {
      :wrong_length(given, expected) =>
        "the word has {given.with_noun("bit", "bits")}, but needs {expected}"
      :not_a_bit(position) => "position {position} of the word isn't 0 or 1"
      :not_a_codeword => "the word isn't a codeword"
    }
  }
}

// Unless the count is wrong, this names the first bad column. Columns count from 0.
pub type OrderError =
  | wrong_count(given: Int, needed: Int)
  | outside(column: Int)
  | repeated(column: Int)

OrderError is Shown {
  fn text(self) -> Text {
    match self {
      :wrong_count(given, needed) =>
        "the order lists {given.with_noun("column", "columns")}, but needs {needed}"
      :outside(column) => "column {column} in the order is outside the word"
      :repeated(column) => "column {column} in the order is repeated"
    }
  }
}

// The error gives both sizes, or else the first bad column and what's wrong with it.
pub spec fn OrderError.is_for(self, order: [Int], length: Int) -> Bool {
  match self {
    :wrong_count(given, needed) => given == order.size and needed == length and given != needed
    :outside(column) => is_first_bad(column, order, length) and not 0 <= column < length
    :repeated(column) => is_first_bad(column, order, length) and 0 <= column < length
  }
}

spec fn is_first_bad(column: Int, order: [Int], length: Int) -> Bool {
  order.size == length and any at in 0..length {
    order[at] == column
      and not is_new(order, at, length)
      and every earlier in 0..at { is_new(order, earlier, length) }
  }
}

pub data TooManyStates { needed: Nat, max_states: StateLimit }

TooManyStates is Shown {
  fn text(self) -> Text {
    "the trellis needs {@needed} states, but max_states is {@max_states} "
      + "(more order_tries, or a bit order of your own, may need fewer)"
  }
}

pub type DecodeError = wrong_length(given: Int, expected: Int) | too_confident

DecodeError is Shown {
  fn text(self) -> Text {
    match self {
      :wrong_length(given, expected) => "got {given} confidences for a code of {expected} bits"
      :too_confident => "the confidences' magnitudes add up to more than {scores.max_magnitude}"
    }
  }
}

pub data TooManyBytes { needed: i128, max_bytes: ByteLimit }

TooManyBytes is Shown {
  fn text(self) -> Text {
    "counting needs {@needed} bytes, but max_bytes is {@max_bytes}"
  }
}
