// Checks a bit order that comes from the caller, and says how it compares with that of the columns.

part proofs/orders

import bitset { BitSet }
import ./checks {
  Check, Checks, Column, each_check_closes_once, is_in, is_last, lists_each_bit_once, meets,
  meets_all, order_of, orders_list_each_bit_once,
}
import ./parities { flipped, flips_change_parity }
import ./sizes { states_in }
import ./words { has_one, is_word }

// Columns count from 0.
pub type OrderError =
  | wrong_count(given: Int, needed: Int)
  | outside(column: Int)
  | repeated(column: Int)

OrderError is Shown {
  fn text(self) -> Text {
    match self {
      :wrong_count(given, needed) =>
        "the order lists {given.with_noun("column", "columns")}, but needs {needed}"
      :outside(column) => "column {column} in the order is outside the word"
      :repeated(column) => "column {column} in the order is repeated"
    }
  }
}

// The column that's listed here is in the word, and wasn't listed earlier.
spec fn is_new(order: [Int], at: Int, length: Int) -> Bool {
  0 <= at < order.size and 0 <= order[at] < length and not order[..at].has(order[at])
}

// The error gives both sizes, or else the first bad column and what's wrong with it.
pub spec fn OrderError.is_for(self, order: [Int], length: Int) -> Bool {
  match self {
    :wrong_count(given, needed) => given == order.size and needed == length and given != needed
    :outside(column) => is_first_bad(column, order, length) and not 0 <= column < length
    :repeated(column) => is_first_bad(column, order, length) and 0 <= column < length
  }
}

spec fn is_first_bad(column: Int, order: [Int], length: Int) -> Bool {
  order.size == length and any at in 0..length {
    order[at] == column
      and not is_new(order, at, length)
      and every earlier in 0..at { is_new(order, earlier, length) }
  }
}

pub fn validate(order: [Int], length: Size) fails OrderError {
  claim succeeds == is_permutation(order, range_list(0, length))
  claim if fails error { error.is_for(order, length) }

  proof orders_list_each_bit_once(order, length)
  if order.size != length { fail :wrong_count(order.size, length) }
  var listed = BitSet.new()
  for at, column in order {
    invariant every bit: Int { listed.has(bit) == order[..at].has(bit) }
    invariant every earlier in 0..at { is_new(order, earlier, length) }

    if not 0 <= column < length { fail :outside(column) }
    if not listed.add(column) { fail :repeated(column) }
  }

  proof pigeonhole_in_range(order, column => column, 0, length)
}

// The code of these checks has at least this many states in the order of the caller's columns.
pub spec fn own_order_needs_at_least(checks: Checks, states: Int) -> Bool {
  opaque
  every own: Checks {
    every widths: List<Size> {
      if is_in_own_order(own, checks) and own.has_widths(widths) { states <= states_in(widths) }
    }
  }
}

// `own` is the same code as `checks`, in the order of the caller's columns.
pub spec fn is_in_own_order(own: Checks, checks: Checks) -> Bool {
  order_of(own.columns) == range_list(0, checks.columns.size)
    and have_same_words(own.rows, checks.rows, checks.columns.size)
}

// The trellis of `a` has no more states than that of `b`.
pub spec fn is_no_wider(a: Checks, b: Checks) -> Bool {
  opaque
  every a_widths: List<Size> {
    every b_widths: List<Size> {
      if a.has_widths(a_widths) and b.has_widths(b_widths) {
        states_in(a_widths) <= states_in(b_widths)
      }
    }
  }
}
