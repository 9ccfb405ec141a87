// Chooses between orders of one code, by how many states their trellises have.

part proofs/choice

import bitset { BitSet }
import ./checks {
  Check, Checks, Column, each_check_closes_once, is_in, is_last, meets, meets_all, order_of,
}
import ./orders { lists_each_bit_once, orders_list_each_bit_once }
import ./parities { flipped, flips_change_parity }
import ./sizes { count_states, states_in }
import ./words { has_one, is_word }

// Keeps the first order unless an exact count shows that the other is better. The search only
// estimates the states.
pub fn narrower(kept: Checks, other: Checks) -> read Checks {
  claim is_no_wider(result, kept) and is_no_wider(result, other)

  (kept_widths, other_widths) = (kept.widths(), other.widths())
  proof widths_are_unique(kept, kept_widths)
  proof widths_are_unique(other, other_widths)
  is_better = count_states(other_widths).compare(count_states(kept_widths)) < 0
  if is_better { other } else { kept }
}

// The code of these checks has at least this many states in the order of the caller's columns.
pub spec fn column_order_needs_at_least(checks: Checks, states: Int) -> Bool {
  opaque
  every by_columns: Checks {
    every widths: List<Size> {
      if is_in_column_order(by_columns, checks) and by_columns.has_widths(widths) {
        states <= states_in(widths)
      }
    }
  }
}

// `by_columns` is the same code as `checks`, in the order of the caller's columns.
pub spec fn is_in_column_order(by_columns: Checks, checks: Checks) -> Bool {
  order_of(by_columns.columns) == range_list(0, checks.columns.size)
    and have_same_words(by_columns.rows, checks.rows, checks.columns.size)
}

// The trellis of `a` has no more states than that of `b`.
pub spec fn is_no_wider(a: Checks, b: Checks) -> Bool {
  opaque
  every a_widths: List<Size> {
    every b_widths: List<Size> {
      if a.has_widths(a_widths) and b.has_widths(b_widths) {
        states_in(a_widths) <= states_in(b_widths)
      }
    }
  }
}
