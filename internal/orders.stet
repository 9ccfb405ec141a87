// Checks a bit order that comes from the caller.

import bitset { BitSet }

// Columns count from 0.
pub type OrderError =
  | wrong_count(given: Int, needed: Int)
  | outside(column: Int)
  | repeated(column: Int)

OrderError is Shown {
  fn text(self) -> Text {
    match self {
      :wrong_count(given, needed) =>
        "the order lists {given.with_noun("column", "columns")}, but needs {needed}"
      :outside(column) => "column {column} in the order is outside the word"
      :repeated(column) => "column {column} in the order is repeated"
    }
  }
}

pub fn validate(order: [Int], length: Size) fails OrderError {
  claim succeeds == is_permutation(order, range_list(0, length))

  if order.size != length { fail :wrong_count(order.size, length) }
  var listed = BitSet.new()
  for column in order {
    if not 0 <= column < length { fail :outside(column) }
    if not listed.add(column) { fail :repeated(column) }
  }
}
