// Checks a bit order that comes from the caller, and says how it compares with that of the columns.

part proofs/orders

import bitset { BitSet }
import ./checks {
  Check, Checks, Column, each_check_closes_once, is_in, is_last, lists_each_bit_once, meets,
  meets_all, order_of, orders_list_each_bit_once,
}
import ./errors { OrderError }
import ./parities { flipped, flips_change_parity }
import ./sizes { states_in }
import ./words { has_one, is_new, is_word }

pub fn validate(order: [Int], length: Size) fails OrderError {
  claim succeeds == is_permutation(order, range_list(0, length))
  claim if fails error { error.is_for(order, length) }

  proof orders_list_each_bit_once(order, length)
  if order.size != length { fail :wrong_count(order.size, length) }
  var listed = BitSet.new()
  for at, column in order {
    invariant every bit: Int { listed.has(bit) == order[..at].has(bit) }
    invariant every earlier in 0..at { is_new(order, earlier, length) }

    if not 0 <= column < length { fail :outside(column) }
    if not listed.add(column) { fail :repeated(column) }
  }

  proof pigeonhole_in_range(order, column => column, 0, length)
}

// The code of these checks has at least this many states in the order of the caller's columns.
pub spec fn own_order_needs_at_least(checks: Checks, states: Int) -> Bool {
  opaque
  every own: Checks {
    every widths: List<Size> {
      if is_in_own_order(own, checks) and own.has_widths(widths) { states <= states_in(widths) }
    }
  }
}

// `own` is the same code as `checks`, in the order of the caller's columns.
pub spec fn is_in_own_order(own: Checks, checks: Checks) -> Bool {
  order_of(own.columns) == range_list(0, checks.columns.size)
    and have_same_words(own.rows, checks.rows, checks.columns.size)
}

// The trellis of `a` has no more states than that of `b`.
pub spec fn is_no_wider(a: Checks, b: Checks) -> Bool {
  opaque
  every a_widths: List<Size> {
    every b_widths: List<Size> {
      if a.has_widths(a_widths) and b.has_widths(b_widths) {
        states_in(a_widths) <= states_in(b_widths)
      }
    }
  }
}
