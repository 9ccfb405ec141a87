// A parity-check matrix in minimal-span form, which is the form that a minimal trellis is read
// from.
//
// A check is a row of the matrix. It opens at the first of its bits and closes at the last. In this
// form, no two checks open at the same position and no two close at the same position. That makes
// them independent, and leaves as few as possible open between any two positions.

part proofs/checks

import bitset { BitSet }
import ./words { has_one, is_word, meets_row }

pub type Check {
  pub readonly bits: BitSet,
  pub readonly opens_at: Size,
  pub readonly closes_at: Size,
}

// One position of the word, with the indexes of the checks that open and close there.
pub data Column { bit: Size, opener: Size? = none, closer: Size? = none }

pub type Checks { pub readonly rows: List<Check>, pub readonly columns: List<Column> }
  claim is_permutation(order_of(@columns), range_list(0, @columns.size))
  claim openers_are_right(@rows, @columns, order_of(@columns))
  claim closers_are_right(@rows, @columns, order_of(@columns))

// Which of the caller's bits is at each position.
pub spec fn order_of(columns: [Column]) -> [Int] {
  claim result.size == columns.size
  claim every position in 0..columns.size { result[position] == columns[position].bit }

  columns.map(column => Int(column.bit))
}

pub spec fn is_first(bits: BitSet, order: [Int], position: Int) -> Bool {
  0 <= position < order.size
    and bits.has(order[position])
    and every earlier in 0..position { not bits.has(order[earlier]) }
}

pub spec fn is_last(bits: BitSet, order: [Int], position: Int) -> Bool {
  0 <= position < order.size
    and bits.has(order[position])
    and every later in position + 1..order.size { not bits.has(order[later]) }
}

// Each check opens at its first bit in this order, and is the only opener there.
pub spec fn openers_are_right(rows: [Check], columns: [Column], order: [Int]) -> Bool {
  order.size == columns.size
    and (every index, check in rows {
      is_first(check.bits, order, check.opens_at) and columns[check.opens_at].opener == index
    })
    and every position, column in columns {
      if column.opener is some(index) { index < rows.size and rows[index].opens_at == position }
    }
}

pub spec fn closers_are_right(rows: [Check], columns: [Column], order: [Int]) -> Bool {
  order.size == columns.size
    and (every index, check in rows {
      is_last(check.bits, order, check.closes_at) and columns[check.closes_at].closer == index
    })
    and every position, column in columns {
      if column.closer is some(index) { index < rows.size and rows[index].closes_at == position }
    }
}

// Whether a check has an odd number of a word's ones, among these bits.
pub spec fn is_odd(check: BitSet, word: [u8], bits: [Int]) -> Bool {
  bits.count(bit => has_one(word, bit) and is_in(check, bit)) % 2 == 1
}

pub spec fn is_in(check: BitSet, bit: Int) -> Bool {
  0 <= bit <= Int.max_value() and check.has(bit)
}

pub spec fn meets(word: [u8], check: BitSet) -> Bool {
  opaque
  not is_odd(check, word, range_list(0, word.size))
}

pub spec fn meets_all(word: [u8], checks: [Check]) -> Bool {
  every check in checks { meets(word, check.bits) }
}

pub spec fn are_same_code(a: [Check], b: [Check]) -> Bool {
  every word: List<u8> { meets_all(word, a) == meets_all(word, b) }
}

// Adds rows to each other until they're in minimal-span form for this order of the bits, and drops
// those that cancel out.
pub fn reduce(order: [Int], take rows: List<BitSet>) -> Checks {
  proved require is_permutation(order, range_list(0, order.size))
  claim order_of(result.columns) == order
  claim every word: List<u8> {
    meets_all(word, result.rows) == every row in rows { meets(word, row) }
  }

  claim if each_has_a_new_bit(rows) { result.rows.size == rows.size }

  var unmoved = 0
  while unmoved < order.size and order[unmoved] == unmoved { unmoved += 1 }

  var columns = order.map(bit => Column { bit })
  var checks = List<Check>()
  for done, row in take rows {
    invariant if each_has_a_new_bit(old rows) { checks.size == done }
    invariant every bit: Size {
      is_unchecked(bit, checks) or any index in 0..done { (old rows)[index].has(bit) }
    }

    // The checks are for the same code as the rows so far.
    invariant every word: List<u8> {
      meets_all(word, checks) == every index in 0..done { meets(word, (old rows)[index]) }
    }

    add_row(edit checks, edit columns, unmoved, row)
  }

  // Adding a check that opens later doesn't move where this one opens, so go from the end.
  for position in reverse 0..order.size {
    // The checks that open from here on are finished.
    invariant is_half_reduced(checks, columns, order, position)

    find_closing(edit checks, edit columns, position)
  }

  Checks { rows: checks, columns }
}

// Such rows are independent.
pub spec fn each_has_a_new_bit(rows: [BitSet]) -> Bool {
  every index, row in rows {
    any bit: Size {
      row.has(bit) and every earlier in 0..index { not rows[earlier].has(bit) }
    }
  }
}

spec fn is_unchecked(bit: Size, checks: [Check]) -> Bool {
  every check in checks { not check.bits.has(bit) }
}

// Each check opens at a position of its own, and those that open at `done` or later close at one.
spec fn is_half_reduced(checks: [Check], columns: [Column], order: [Int], done: Int) -> Bool {
  order_of(columns) == order
    and openers_are_right(checks, columns, order)
    and (every index, check in checks {
      if check.opens_at >= done {
        is_last(check.bits, order, check.closes_at) and columns[check.closes_at].closer == index
      }
    })
    and every position, column in columns {
      if column.closer is some(index) {
        index < checks.size
          and checks[index].closes_at == position
          and checks[index].opens_at >= done
      }
    }
}

// Adds checks to a row until it opens where none of them does, or cancels out. The first
// `unmoved` bits are where the caller has them, so leading zeros there are skipped 64 at a time.
fn add_row(edit checks: List<Check>, edit columns: [Column], unmoved: Size, take row: BitSet) {
  spec order = order_of(old columns)
  proved require unmoved <= order.size and every at in 0..unmoved { order[at] == at }
  proved require is_half_reduced(checks, columns, order, order.size)
  claim is_half_reduced(checks, columns, order, order.size)
  claim every word: List<u8> {
    meets_all(word, checks) == (meets_all(word, old checks) and meets(word, row))
  }

  claim every bit: Size {
    if is_unchecked(bit, old checks) {
      if row.has(bit) { checks.size == (old checks).size + 1 } else { is_unchecked(bit, checks) }
    }
  }

  var bits = row
  for first in min(bits.first_from(0) else unmoved, unmoved)..columns.size {
    invariant every bit: Size {
      if is_unchecked(bit, checks) { bits.has(bit) == (old row).has(bit) }
    }

    invariant every earlier in 0..first { not bits.has(order[earlier]) }

    // With the other checks, the sum so far allows the same words as the row.
    invariant every word: List<u8> {
      if meets_all(word, checks) { meets(word, bits) == meets(word, old row) }
    }

    if not bits.has(columns[first].bit) { continue }
    if columns[first].opener is some(other) {
      spec before = bits
      bits.toggle_all(checks[other].bits)
      proof sums_are_met_alike(bits, before, checks[other].bits)
    } else {
      columns[first].opener = checks.size
      checks.push(Check { bits, opens_at: first, closes_at: first })
      return
    }
  }

  if bits.first_from(0) is not none { panic("a check has a bit that's outside the word") }
  proof empty_check_is_met(bits)
}

// Adds checks to the one that opens here, until it closes where none of them does.
fn find_closing(edit checks: [Check], edit columns: [Column], position: Size) {
  spec order = order_of(old columns)
  proved require position < order.size and is_half_reduced(checks, columns, order, position + 1)
  claim is_half_reduced(checks, columns, order, position) and are_same_code(checks, old checks)

  index = columns[position].opener else return
  for last in reverse position..columns.size {
    invariant columns == old columns and is_half_reduced(checks, columns, order, position + 1)
    invariant every later in last..order.size { not checks[index].bits.has(order[later]) }

    if not checks[index].bits.has(columns[last].bit) { continue }
    if columns[last].closer is some(other) {
      add_check(edit checks, other, index)
    } else {
      columns[last].closer = index
      checks[index].closes_at = last
      return
    }
  }

  panic("independent checks can't cancel out")
}

fn add_check(edit checks: [Check], from: Size, to: Size) {
  claim from < checks.size and to < checks.size and from != to
  claim every index in 0..checks.size { index == to or identical(checks[index], old checks[index]) }
  claim checks[to].opens_at == old checks[to].opens_at
  claim checks[to].closes_at == old checks[to].closes_at
  claim every bit: Int {
    checks[to].bits.has(bit) == ((old checks)[to].bits.has(bit) != (old checks)[from].bits.has(bit))
  }

  claim are_same_code(checks, old checks)

  checks.edit_two(from, to, (edit source, edit target) => target.bits.toggle_all(source.bits))
  proof sums_are_met_alike(checks[to].bits, (old checks)[to].bits, (old checks)[from].bits)
}

// The same code, in minimal-span form for another order of its bits.
pub fn Checks.in_order(self, order: [Int]) -> Checks {
  proved require is_permutation(order, range_list(0, @columns.size))
  claim order_of(result.columns) == order and are_same_code(result.rows, @rows)

  reduce(order, @rows.map(check => check.bits))
}

pub fn Checks.dimension(self) -> Size {
  claim never panics

  // Each check opens at a position of its own.
  proof pigeonhole_in_range(@rows, check => check.opens_at, 0, @columns.size)
  @columns.size - @rows.size
}

// Whether a word with ones at just these bits has an even number of them in every check. This is
// for `Code.has`, which would be slower on short codes and on sparse words with a `PackedWord`.
pub fn Checks.are_met_by(self, ones: BitSet) -> Bool {
  @rows.all(check => check.bits.count_shared(ones) % 2 == 0)
}

// How many more checks are open after this position than before it.
pub fn Column.growth(self) -> Int { Int(@opener is not none) - Int(@closer is not none) }

// The number of checks that are open in each layer. Layer i lies just before position i, and
// there's one more after the last position.
pub fn Checks.widths(self) -> List<Size> {
  claim @has_widths(result)

  var widths: List<Size> = [0]
  for position, column in @columns { widths.push(widths[position] + column.growth()) }
  widths
}

pub spec fn Checks.has_widths(self, widths: [Size]) -> Bool {
  widths.size == @columns.size + 1 and widths[0] == 0 and every position, column in @columns {
    widths[position + 1] == widths[position] + column.growth()
  }
}

// Exchanges the bits at this position and the next, and restores minimal-span form. That takes at
// most two additions of rows, and changes the width of no layer but the one between the two.
pub fn Checks.swap_with_next(edit self, left: Size) {
  require left + 1 < @columns.size

  claim @columns.size == old @columns.size and are_same_code(@rows, old @rows)

  spec order = order_of(@columns)
  move_openers(edit @rows, edit @columns, left)
  move_closers(edit @rows, edit @columns, left)
  (@columns[left].bit, @columns[left + 1].bit) = (@columns[left + 1].bit, @columns[left].bit)
  prove order_of(@columns) == swapped(order, left)
}

spec fn swapped(order: [Int], left: Int) -> [Int] {
  require 0 <= left, left + 1 < order.size

  order.with_item_at(left, order[left + 1]).with_item_at(left + 1, order[left])
}

// A check opens where its first bit is going, unless it has both bits. Then it may clash with the
// other opener, and the one that closes sooner is added to the other, so that neither end moves.
inline fn move_openers(edit rows: [Check], edit columns: [Column], left: Size) {
  spec order = order_of(old columns)
  proved require left + 1 < columns.size
  proved require openers_are_right(rows, columns, order) and closers_are_right(rows, columns, order)
  claim order_of(columns) == order and are_same_code(rows, old rows)
  claim openers_are_right(rows, columns, swapped(order, left))
  claim closers_are_right(rows, columns, order)

  right = left + 1
  (first, second) = (columns[left], columns[right])
  if first.opener is some(outer) and rows[outer].bits.has(second.bit) {
    inner = second.opener else return
    if rows[outer].closes_at < rows[inner].closes_at {
      add_check(edit rows, outer, inner)
      return
    }

    add_check(edit rows, inner, outer)
  }

  (columns[left].opener, columns[right].opener) = (second.opener, first.opener)
  if second.opener is some(index) { rows[index].opens_at = left }
  if first.opener is some(index) { rows[index].opens_at = right }
}

// The same goes for the closers, from the other side.
inline fn move_closers(edit rows: [Check], edit columns: [Column], left: Size) {
  spec order = order_of(old columns)
  proved require left + 1 < columns.size
  proved require openers_are_right(rows, columns, swapped(order, left))
  proved require closers_are_right(rows, columns, order)
  claim order_of(columns) == order and are_same_code(rows, old rows)
  claim openers_are_right(rows, columns, swapped(order, left))
  claim closers_are_right(rows, columns, swapped(order, left))

  right = left + 1
  (first, second) = (columns[left], columns[right])
  if second.closer is some(outer) and rows[outer].bits.has(first.bit) {
    inner = first.closer else return
    if rows[outer].opens_at > rows[inner].opens_at {
      add_check(edit rows, outer, inner)
      return
    }

    add_check(edit rows, inner, outer)
  }

  (columns[left].closer, columns[right].closer) = (second.closer, first.closer)
  if second.closer is some(index) { rows[index].closes_at = left }
  if first.closer is some(index) { rows[index].closes_at = right }
}

pub fn ones_of(word: [u8]) -> BitSet {
  claim every at: Int { result.has(at) == has_one(word, at) }
  claim every other: List<u8> { meets(other, result) == meets_row(other, word) }

  var ones = BitSet.new()
  for at, bit in word {
    if bit == 1 { ones.add(at) }
  }

  ones
}

pub fn word_of(ones: BitSet, length: Size) -> List<u8> {
  claim is_word(result, length) and every at in 0..length { has_one(result, at) == ones.has(at) }

  List.filled_by(length, at => u8(Int(ones.has(at))))
}
