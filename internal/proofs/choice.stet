// Why a code and an order decide the widths, whichever minimal-span form the checks are in. A check
// closes just where no codeword has its first 1, and opens just where none has its last.

part of choice

// Check i has its last bit in this order at `ends[i]`, and no other check has its last bit there.
// The order is no longer than a real list can be, since `have_same_words` speaks only of those.
spec fn are_ends(rows: [Check], order: [Int], ends: [Int]) -> Bool {
  order.size <= 1 << 48
    and lists_each_bit_once(order, order.size)
    and ends.size == rows.size
    and ends.all_distinct(end => end)
    and every index, check in rows { is_last(check.bits, order, ends[index]) }
}

spec fn starts_at(word: [u8], order: [Int], position: Int) -> Bool {
  0 <= position < order.size
    and is_word(word, order.size)
    and has_one(word, order[position])
    and every earlier in 0..position { not has_one(word, order[earlier]) }
}

proof fn no_word_starts_at_an_end(check: BitSet, order: [Int], position: Int, word: [u8]) {
  require lists_each_bit_once(order, order.size)
  require is_last(check, order, position), starts_at(word, order, position)

  claim not meets(word, check)

  spec cleared = flipped(word, order[position])
  prove every bit in 0..word.size { not (has_one(cleared, bit) and is_in(check, bit)) }
  flips_change_parity(word, order[position], check)
}

// Starts with a 1 at this position, and meets each check that ends before `done` by its last bit.
spec fn word_from(rows: [Check], order: [Int], ends: [Int], position: Int, done: Int) -> [u8] {
  require are_ends(rows, order, ends), 0 <= position < done <= order.size

  if done == position + 1 {
    return range_list(0, order.size).map(bit => u8(Int(bit == order[position])))
  }

  word = word_from(rows, order, ends, position, done - 1)
  index = ends.find_where(end => end == done - 1) else return word
  if meets(word, rows[index].bits) { word } else { flipped(word, order[done - 1]) }
}

proof fn a_word_starts_elsewhere(
  rows: [Check],
  order: [Int],
  ends: [Int],
  position: Int,
  done: Int,
) {
  require are_ends(rows, order, ends), 0 <= position < done <= order.size, not ends.has(position)

  spec word = word_from(rows, order, ends, position, done)
  claim starts_at(word, order, position)
  claim every index, check in rows {
    if ends[index] < done { meets(word, check.bits) }
  }

  if done > position + 1 {
    spec before = word_from(rows, order, ends, position, done - 1)
    a_word_starts_elsewhere(rows, order, ends, position, done - 1)
    prove every index, check in rows {
      if ends[index] < done { meets(word, check.bits) }
    } by {
      flips_change_parity(before, order[done - 1], check.bits)
    }
  } else {
    prove every index, check in rows {
      if ends[index] < done { meets(word, check.bits) }
    } by {
      prove every bit in 0..word.size { not (has_one(word, bit) and is_in(check.bits, bit)) }
    }
  }
}

pub spec fn have_same_words(a: [Check], b: [Check], length: Int) -> Bool {
  every word: List<u8> {
    if is_word(word, length) { meets_all(word, a) == meets_all(word, b) }
  }
}

proof fn ends_are_shared(
  a: [Check],
  a_ends: [Int],
  b: [Check],
  b_ends: [Int],
  order: [Int],
  index: Int,
) {
  require are_ends(a, order, a_ends), are_ends(b, order, b_ends)
  require have_same_words(a, b, order.size), 0 <= index < a.size

  spec position = a_ends[index]
  claim b_ends.has(position)

  if not b_ends.has(position) {
    spec word = word_from(b, order, b_ends, position, order.size)
    a_word_starts_elsewhere(b, order, b_ends, position, order.size)
    no_word_starts_at_an_end(a[index].bits, order, position, word)
  }
}

spec fn closings(checks: Checks) -> [Int] { checks.rows.map(check => Int(check.closes_at)) }

// These count from the end of the word, so that the openings are the ends of the reversed order.
spec fn openings(checks: Checks) -> [Int] {
  checks.rows.map(check => checks.columns.size - 1 - check.opens_at)
}

proof fn both_are_ends(checks: Checks) {
  spec order = order_of(checks.columns)
  claim are_ends(checks.rows, order, closings(checks))
  claim are_ends(checks.rows, order.reversed(), openings(checks))

  orders_list_each_bit_once(order, order.size)
  orders_list_each_bit_once(order.reversed(), order.size)
}

proof fn spans_are_shared(a: Checks, b: Checks, position: Int) {
  spec order = order_of(a.columns)

  require order_of(b.columns) == order, have_same_words(a.rows, b.rows, order.size)
  require 0 <= position < order.size

  claim a.columns[position].closer is none or b.columns[position].closer is not none
  claim a.columns[position].opener is none or b.columns[position].opener is not none

  // Openings and closings are both ends, so one argument covers the two.
  both_are_ends(a)
  both_are_ends(b)
  if a.columns[position].closer is some(index) {
    ends_are_shared(a.rows, closings(a), b.rows, closings(b), order, index)
  }

  if a.columns[position].opener is some(index) {
    ends_are_shared(a.rows, openings(a), b.rows, openings(b), order.reversed(), index)
  }
}

proof fn closers_count_alike(a: [Column], b: [Column], end: Int) {
  require 0 <= end <= min(a.size, b.size)
  require every position in 0..end { (a[position].closer is none) == (b[position].closer is none) }

  claim a[..end].count(column => column.closer is not none)
    == b[..end].count(column => column.closer is not none)

  if end > 0 { closers_count_alike(a, b, end - 1) }
}

pub proof fn the_order_decides_the_widths(a: Checks, b: Checks, b_widths: [Size]) {
  spec length = a.columns.size

  require order_of(b.columns) == order_of(a.columns), have_same_words(a.rows, b.rows, length)
  require b.has_widths(b_widths)

  claim a.rows.size == b.rows.size
  claim every widths: List<Size> {
    if a.has_widths(widths) { widths == b_widths }
  }

  prove every position in 0..length {
    (a.columns[position].closer is none) == (b.columns[position].closer is none)
      and a.columns[position].growth() == b.columns[position].growth()
  } by {
    spans_are_shared(a, b, position)
    spans_are_shared(b, a, position)
  }

  closers_count_alike(a.columns, b.columns, length)
  each_check_closes_once(a, length)
  each_check_closes_once(b, length)
  widths_are_unique(b, b_widths)
}

proof fn widths_are_unique(checks: Checks, widths: [Size]) {
  require checks.has_widths(widths)

  claim every other: List<Size> {
    if checks.has_widths(other) { other == widths }
  } by {
    prove every layer in 0..widths.size { other[layer] == widths[layer] }
  }
}

pub proof fn column_order_needs_its_states(by_columns: Checks, checks: Checks, widths: List<Size>) {
  require is_in_column_order(by_columns, checks),
    is_no_wider(checks, by_columns),
    checks.has_widths(widths)

  claim column_order_needs_at_least(checks, states_in(widths))

  prove every other: Checks {
    every other_widths: List<Size> {
      if is_in_column_order(other, checks) and other.has_widths(other_widths) {
        by_columns.has_widths(other_widths)
      }
    }
  } by {
    prove every position in 0..by_columns.columns.size {
      by_columns.columns[position].growth() == other.columns[position].growth()
    } by {
      spans_are_shared(by_columns, other, position)
      spans_are_shared(other, by_columns, position)
    }
  }
}

pub proof fn column_order_has_no_fewer(by_columns: Checks, checks: Checks, states: Int) {
  require is_in_column_order(by_columns, checks), column_order_needs_at_least(checks, states)

  claim every widths: List<Size> {
    if by_columns.has_widths(widths) { states <= states_in(widths) }
  }
}
