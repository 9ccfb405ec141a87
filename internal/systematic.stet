// Encodes a message by putting its bits in the word unchanged, and working out the rest.

part proofs/systematic

import bitset { BitSet }
import ./checks {
  Checks, Column, each_check_closes_once, is_odd, meets, meets_all, order_of, reduce,
}
import ./errors { PositionError }
import ./orders { orders_list_each_bit_once }
import ./parities {
  Parity, can_fill_in, closing_in, completions_are_equal, fill_in, meets_parities,
}
import ./words { carries, has_one, is_sum, is_word, lone_terms_are_sums, sum_has_one }

pub type Systematic { pub readonly positions: List<Size>, parities: List<Parity> }
  claim can_fill_in(@parities, @positions.size + @parities.size)
  claim are_apart(@positions, @parities)
  claim every position in @positions { position < @positions.size + @parities.size }
  claim every bit in 0..@positions.size + @parities.size { is_among(bit, @positions, @parities) }

spec fn are_apart(positions: [Size], parities: [Parity]) -> Bool {
  positions.all_distinct(position => position) and every position in positions {
    every parity in parities { parity.bit != position }
  }
}

spec fn is_among(bit: Int, positions: [Size], parities: [Parity]) -> Bool {
  (any position in positions { position == bit }) or any parity in parities { parity.bit == bit }
}

pub spec fn Systematic.length(self) -> Int { @positions.size + @parities.size }

pub spec fn Systematic.has(self, word: [u8]) -> Bool {
  is_word(word, @length()) and meets_parities(word, @parities)
}

pub spec fn Systematic.encodes(self, message: [u8], word: [u8]) -> Bool {
  @has(word) and carries(word, message, @positions)
}

// It has just the words of these checks.
pub spec fn Systematic.is_for(self, checks: Checks) -> Bool {
  @length() == checks.columns.size and @parities.size == checks.rows.size and every word: List<u8> {
    meets_parities(word, @parities) == meets_all(word, checks.rows)
  }
}

// Takes each bit for the message, in the order of these checks, unless it's fixed by the bits
// before it. That's so just where a check closes.
pub fn Systematic.new(checks: Checks) -> Systematic {
  claim result.is_for(checks)
  claim start_alike(result.positions, checks.columns)

  spec order = order_of(checks.columns)
  proof orders_list_each_bit_once(order, order.size)
  var positions = List<Size>()
  positions.reserve(checks.dimension())
  for done, column in checks.columns {
    invariant start_alike(positions, checks.columns)
    invariant positions.size == done
      or any earlier in 0..positions.size + 1 { checks.columns[earlier].closer is not none }
    invariant positions.size + checks.columns[..done].count(each => each.closer is not none) == done
    invariant positions.all_distinct(position => position)
    invariant every position in positions {
      any earlier in 0..done {
        order[earlier] == position and checks.columns[earlier].closer is none
      }
    }

    invariant every earlier in 0..done {
      checks.columns[earlier].closer is not none
        or any position in positions { position == order[earlier] }
    }

    if column.closer is none { positions.push(column.bit) }
  }

  proof each_check_closes_once(checks, order.size)
  Systematic { positions, parities: closing_in(checks, 0, checks.columns.size) }
}

// Reduces the checks in an order that starts with these positions, which shows if any is fixed.
pub fn Systematic.at(checks: Checks, positions: [Int]) -> Systematic fails PositionError {
  claim if succeeds { result.is_for(checks) }
  claim if succeeds { result.positions == positions }

  length = checks.columns.size
  if positions.size != checks.dimension() { fail :wrong_count(positions.size, checks.dimension()) }

  // A fixed position may come before one that's outside or repeated, and is then the one to name.
  bad_entry = orders.first_bad_entry(positions, length)
  usable = positions[..bad_entry?.at else positions.size]
  order = orders.starting_with(usable, length)
  proof each_check_closes_once(checks, length)
  reordered = reduce(order, closing_in(checks, 0, length).map(parity => parity.check))
  for index, position in usable {
    invariant every earlier in 0..index { reordered.columns[earlier].closer is none }

    if reordered.columns[index].closer is not none { fail :fixed(position) }
  }

  if bad_entry is some(bad) {
    match bad.fault {
      :outside => fail :outside(bad.column)
      :repeated => fail :repeated(bad.column)
    }
  }

  Systematic.new(reordered)
}

pub fn Systematic.encode(self, message: [u8]) -> List<u8> {
  proved require is_word(message, @positions.size)
  claim @encodes(message, result)
  claim every other: List<u8> {
    if @encodes(message, other) { other == result }
  }

  var word = List.filled(@positions.size + @parities.size, u8(0))
  for index, position in @positions { word[position] = message[index] }

  spec start = word
  fill_in(@parities, edit word)
  prove every other: List<u8> {
    if @encodes(message, other) { other == word }
  } by {
    completions_are_equal(@parities, start, other, word)
  }

  word
}

pub fn Systematic.message_of(self, word: [u8]) -> List<u8> {
  claim carries(word, result, @positions)

  @positions.map(position => word[position])
}
