// Why there's just one way to fill in a word's parity bits.

part of parities

pub proof fn flips_change_parity(word: [u8], at: Size, check: BitSet) {
  require at < word.size

  claim meets(flipped(word, at), check) == (meets(word, check) != check.has(at))

  one_bit_decides(flipped(word, at), word, at, check)
}

proof fn one_bit_decides(a: [u8], b: [u8], at: Size, check: BitSet) {
  require at < a.size, a.size == b.size
  require every bit in 0..a.size { bit == at or a[bit] == b[bit] or not is_in(check, bit) }

  claim (meets(a, check) != meets(b, check)) == (check.has(at) and has_one(a, at) != has_one(b, at))

  count_differs_at(
    range_list(0, a.size),
    at,
    bit => has_one(a, bit) and is_in(check, bit),
    bit => has_one(b, bit) and is_in(check, bit),
  )
}

pub proof fn filling_in_meets_all(parities: [Parity], word: [u8]) {
  require can_fill_in(parities, word.size), is_word(word, word.size)

  claim is_completion(filled_in(parities, word), word, parities)

  if parities.last() is some(last) {
    spec earlier = parities[..parities.size - 1]
    filling_in_meets_all(earlier, word)
    prove every parity in parities { meets(filled_in(parities, word), parity.check) } by {
      flips_change_parity(filled_in(earlier, word), last.bit, parity.check)
    }
  }
}

pub proof fn completions_are_equal(parities: [Parity], word: [u8], a: [u8], b: [u8]) {
  require can_fill_in(parities, word.size)
  require is_completion(a, word, parities), is_completion(b, word, parities)

  claim a == b

  if parities.find_where(parity => has_one(a, parity.bit) != has_one(b, parity.bit))
      is some(first) {
    one_bit_decides(a, b, parities[first].bit, parities[first].check)
  }
}
