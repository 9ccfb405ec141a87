// A parity-check matrix in minimal-span form, which is the form that a minimal trellis is read
// from.
//
// A check is a row of the matrix. It opens at the first of its bits and closes at the last. In this
// form, no two checks open at the same position and no two close at the same position. That makes
// them independent, and leaves as few as possible open between any two positions.

import bitset { BitSet }

pub type Check {
  pub readonly bits: BitSet,
  pub readonly opens_at: Size,
  pub readonly closes_at: Size,
}

// One position of the word, with the indexes of the checks that open and close there.
pub data Column { bit: Size, opener: Size? = none, closer: Size? = none }

pub type Checks { pub readonly rows: List<Check>, pub readonly columns: List<Column> }

// Adds rows to each other until they're in minimal-span form, and drops those that cancel out.
pub fn reduce(length: Size, take rows: List<BitSet>) -> Checks {
  var columns = List.filled_by(length, bit => Column { bit })
  var checks = List<Check>()
  for row in take rows {
    var bits = row
    while bits.first_from(0) is some(first) {
      if columns[first].opener is some(other) {
        bits.toggle_all(checks[other].bits)
      } else {
        columns[first].opener = checks.size
        checks.push(Check { bits, opens_at: first, closes_at: first })
        break
      }
    }
  }

  // Adding a check that opens later doesn't move where this one opens, so go from the end.
  for position in reverse 0..length {
    index = columns[position].opener else continue
    loop {
      last = checks[index].bits.last() else panic("independent checks can't cancel out")
      if columns[last].closer is some(other) {
        add_check(edit checks, other, index)
      } else {
        columns[last].closer = index
        checks[index].closes_at = last
        break
      }
    }
  }

  Checks { rows: checks, columns }
}

fn add_check(edit checks: [Check], from: Size, to: Size) {
  checks.edit_two(from, to, (edit source, edit target) => target.bits.toggle_all(source.bits))
}

pub fn Checks.dimension(self) -> Size { @columns.size - @rows.size }

// Whether a word with ones at just these bits has an even number of them in every check.
pub fn Checks.are_met_by(self, ones: BitSet) -> Bool {
  @rows.all(check => check.bits.count_shared(ones) % 2 == 0)
}

// How many more checks are open after this position than before it.
pub fn Column.growth(self) -> Int { Int(@opener is not none) - Int(@closer is not none) }

// The number of checks that are open in each layer. Layer i lies just before position i, and
// there's one more after the last position.
pub fn Checks.widths(self) -> List<Size> {
  var widths: List<Size> = [0]
  for position, column in @columns { widths.push(widths[position] + column.growth()) }
  widths
}

// Exchanges the bits at this position and the next, and restores minimal-span form. That takes at
// most two additions of rows, and changes the width of no layer but the one between the two.
pub fn Checks.swap_with_next(edit self, left: Size) {
  right = left + 1
  (first, second) = (@columns[left], @columns[right])
  (@columns[left].bit, @columns[right].bit) = (second.bit, first.bit)

  // A check opens where its first bit has gone, unless it has both bits. Then it may clash with the
  // other opener, and the one that closes sooner is added to the other, so that neither end moves.
  var openers_move = true
  if first.opener is some(outer) and @rows[outer].bits.has(second.bit) {
    openers_move = false
    if second.opener is some(inner) {
      openers_move = @rows[outer].closes_at > @rows[inner].closes_at
      if openers_move {
        add_check(edit @rows, inner, outer)
      } else {
        add_check(edit @rows, outer, inner)
      }
    }
  }

  if openers_move {
    (@columns[left].opener, @columns[right].opener) = (second.opener, first.opener)
    if second.opener is some(index) { @rows[index].opens_at = left }
    if first.opener is some(index) { @rows[index].opens_at = right }
  }

  // The same goes for the closers, from the other side.
  var closers_move = true
  if second.closer is some(outer) and @rows[outer].bits.has(first.bit) {
    closers_move = false
    if first.closer is some(inner) {
      closers_move = @rows[outer].opens_at < @rows[inner].opens_at
      if closers_move {
        add_check(edit @rows, inner, outer)
      } else {
        add_check(edit @rows, outer, inner)
      }
    }
  }

  if closers_move {
    (@columns[left].closer, @columns[right].closer) = (second.closer, first.closer)
    if second.closer is some(index) { @rows[index].closes_at = left }
    if first.closer is some(index) { @rows[index].closes_at = right }
  }
}
