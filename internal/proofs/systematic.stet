part of systematic

// The positions are the columns' bits, up to the first column where a check closes.
spec fn start_alike(positions: [Size], columns: [Column]) -> Bool {
  positions.size <= columns.size and every index, position in positions {
    position == columns[index].bit
      or any earlier in 0..index + 1 { columns[earlier].closer is not none }
  }
}

spec fn partial_sum(rows: [List<u8>], message: [u8], count: Int, length: Int) -> [u8] {
  require 0 <= count <= rows.size, length >= 0
  claim is_word(result, length)
  claim every at in 0..length { has_one(result, at) == sum_has_one(rows, message, count, at) }

  range_list(0, length).map(at => u8(Int(sum_has_one(rows, message, count, at))))
}

proof fn words_add(check: BitSet, sum: [u8], a: [u8], b: [u8], length: Int) {
  require length >= 0,
    every at in 0..length { has_one(sum, at) == (has_one(a, at) != has_one(b, at)) }

  spec bits = range_list(0, length)
  claim is_odd(check, sum, bits) == (is_odd(check, a, bits) != is_odd(check, b, bits))

  if length > 0 { words_add(check, sum, a, b, length - 1) }
}

proof fn sums_meet_checks(check: BitSet, rows: [List<u8>], message: [u8], count: Int, length: Int) {
  require 0 <= count <= rows.size, length >= 0
  require every row in rows { is_word(row, length) and meets(row, check) }

  spec sum = partial_sum(rows, message, count, length)
  claim meets(sum, check)

  if count > 0 {
    spec before = partial_sum(rows, message, count - 1, length)
    sums_meet_checks(check, rows, message, count - 1, length)
    if has_one(message, count - 1) { words_add(check, sum, before, rows[count - 1], length) }
  }
}

// A sum of these rows is a codeword that carries the message, and there's only one of those.
pub proof fn sums_are_encodings(encoder: Systematic, rows: [List<u8>], message: [u8], word: [u8]) {
  require rows.size == encoder.positions.size,
    is_word(word, encoder.length()),
    is_word(message, rows.size)
  require every index, row in rows {
    encoder.has(row)
      and every other, at in encoder.positions { has_one(row, at) == (other == index) }
  }

  claim encoder.encodes(message, word) == is_sum(word, rows, message)

  spec sum = partial_sum(rows, message, rows.size, word.size)
  prove every parity in encoder.parities { meets(sum, parity.check) } by {
    sums_meet_checks(parity.check, rows, message, rows.size, word.size)
  }

  prove every index, at in encoder.positions { sum[at] == message[index] } by {
    lone_terms_are_sums(rows, message, rows.size, at, index)
  }

  prove is_sum(word, rows, message) == (word == sum)
  if encoder.encodes(message, word) { completions_are_equal(encoder.parities, word, word, sum) }
}
