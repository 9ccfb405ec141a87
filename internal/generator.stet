// Encodes a message by the caller's own rows, and finds the checks of the code that they make.
//
// A joint word is a word followed by its message, last bit first. Joint words make a code too, with
// one check for each bit of the word. Once that's reduced, the checks that close within the word
// are those of the caller's code, and each of the others gives one bit of the message.

part proofs/generator

import bitset { BitSet }
import ./checks {
  Check, Checks, each_check_closes_once, each_has_a_new_bit, is_in, is_odd, meets, meets_all,
  ones_of, order_of, reduce, word_of,
}
import ./errors { DependentRow }
import ./orders { column_order }
import ./parities {
  Parity, can_fill_in, closing_in, completions_are_equal, fill_in, filled_in, filling_in_meets_all,
  meets_parities,
}
import ./words { has_one, is_sum, is_word, sum_has_one }

pub type Generator {
  pub readonly length: Size,
  given: ProofOnly<List<List<u8>>>,
  rows: List<BitSet>,
  readers: List<Parity>,
}
  claim @rows.size == @given.size and every index, row in @rows {
    every at: Int { row.has(at) == has_one(@given[index], at) }
  }
  claim are_readers(@readers, @length, @rows.size)
  claim every word: List<u8> {
    every message: List<u8> {
      if is_word(word, @length) and is_word(message, @rows.size) and is_sum(word, @given, message) {
        meets_parities(word + message.reversed(), @readers)
      }
    }
  }

// They fill in all of a joint word's message, and nothing else.
spec fn are_readers(readers: [Parity], length: Int, dimension: Int) -> Bool {
  can_fill_in(readers, length + dimension)
    and (every reader in readers { reader.bit >= length })
    and every bit in length..length + dimension {
      any reader in readers { reader.bit == bit }
    }
}

pub spec fn Generator.matrix(self) -> [List<u8>] { @given }

pub spec fn Generator.encodes(self, message: [u8], word: [u8]) -> Bool {
  is_word(word, @length) and is_word(message, @given.size) and is_sum(word, @given, message)
}

// It has just the words of these checks.
pub spec fn Generator.is_for(self, checks: Checks) -> Bool {
  @length == checks.columns.size
    and @given.size + checks.rows.size == @length
    and every word: List<u8> {
      (is_word(word, @length) and meets_all(word, checks.rows))
        == any message: List<u8> { @encodes(message, word) }
    }
}

// Returns the encoder for these rows, and the checks of its words.
pub fn from_rows(rows: [List<u8>], length: Size) -> (Generator, Checks) fails DependentRow {
  claim if succeeds { result.0.length == length and result.0.matrix() == rows }
  claim if succeeds { result.0.is_for(result.1) }
  claim if succeeds { order_of(result.1.columns) == range_list(0, length) }

  joint = joint_code(rows, length)

  // If no check closes at a message bit, the earlier rows can make up for a change to it.
  if joint.columns[length..].find_last_where(column => column.closer is none) is some(at) {
    fail DependentRow { row: rows.size - at }
  }

  (checks, readers) = split(joint, length)
  prove describe_sums(checks.rows, readers, rows, length)
  prove every word: List<u8> {
    if is_word(word, length) and meets_all(word, checks.rows) {
      any message: List<u8> { is_word(message, rows.size) and is_sum(word, rows, message) }
    }
  } by {
    codewords_are_sums(checks.rows, readers, rows, length, word)
  }

  (
    Generator { length, given: proof_only(rows), rows: rows.map(row => ones_of(row)), readers },
    checks,
  )
}

// Separates the checks that close within the word from those that read the message.
fn split(joint: Checks, length: Size) -> (Checks, List<Parity>) {
  spec end = joint.columns.size
  proved require order_of(joint.columns) == range_list(0, end) and length <= end
  proved require every at in length..end { joint.columns[at].closer is not none }
  claim order_of(result.0.columns) == range_list(0, length)
    and are_readers(result.1, length, end - length)
  claim result.0.rows.size + end - length == joint.rows.size
  claim are_split(joint.rows, result.0.rows, result.1, length, end - length)

  within_word = closing_in(joint, 0, length)
  readers = closing_in(joint, length, joint.columns.size)
  checks = reduce(column_order(length), within_word.map(parity => parity.check))
  proof each_check_closes_once(joint, end)
  prove checks.rows.size == within_word.size
  prove within_word.size + readers.size == joint.rows.size

  proof early_checks_ignore_the_message(
    joint.rows,
    within_word,
    checks.rows,
    readers,
    length,
    end - length,
  )
  (checks, readers)
}

fn joint_code(rows: [List<u8>], length: Size) -> Checks {
  claim order_of(result.columns) == range_list(0, length + rows.size) and result.rows.size == length
  claim are_joint_checks(result.rows, rows, length)

  checks = List.filled_by(length, at => joint_check(rows, length, at))
  spec unreduced = checks
  proof joint_checks_are_independent(checks, rows, length)
  joint = reduce(column_order(length + rows.size), checks)
  proof joint_checks_compare_words(unreduced, joint.rows, rows, length)
  joint
}

// A bit of the word is the sum of the message bits whose rows have a 1 there.
fn joint_check(rows: [List<u8>], length: Size, at: Size) -> BitSet {
  claim is_joint_check(result, rows, length, at)

  spec end = length + rows.size
  var check = BitSet.of([at])
  for index, row in rows {
    invariant every bit: Int {
      check.has(bit) == (bit == at or end - index <= bit < end and has_one(rows[end - 1 - bit], at))
    }

    if row[at] == 1 { check.add(length + rows.size - 1 - index) }
  }

  check
}

pub fn Generator.encode(self, message: [u8]) -> List<u8> {
  proved require is_word(message, @given.size)
  claim @encodes(message, result)
  claim every other: List<u8> {
    if @encodes(message, other) { other == result }
  }

  var sum = BitSet.new()
  for index, row in @rows {
    invariant every at in 0..@length { sum.has(at) == sum_has_one(@given, message, index, at) }

    if message[index] == 1 { sum.toggle_all(row) }
  }

  word_of(sum, @length)
}

pub fn Generator.message_of(self, word: [u8]) -> List<u8> {
  proved require is_word(word, @length)
  claim is_word(result, @given.size)
  claim every message: List<u8> {
    if @encodes(message, word) { message == result }
  }

  var joint = word + List.filled(@rows.size, u8(0))
  spec start = joint
  fill_in(@readers, edit joint)
  prove every message: List<u8> {
    if @encodes(message, word) { message == joint[@length..].reversed() }
  } by {
    completions_are_equal(@readers, start, word + message.reversed(), joint)
  }

  joint[@length..].reversed()
}
