// Why the parity of a sum of limbs is that of all their bits.

part of packed

spec fn has_odd_ones(limb: u64) -> Bool { limb.count_ones() % 2 == 1 }

// The limb has the ones that the word and the check share, among the 64 bits from `start`.
spec fn is_shared(limb: u64, check: BitSet, word: [u8], start: Int) -> Bool {
  every at in 0..64 {
    has_bit(limb, at) == (has_one(word, start + at) and is_in(check, start + at))
  }
}

proof fn high_bits_have_their_parity(check: BitSet, word: [u8], start: Int, limb: u64, from: Int) {
  require is_shared(limb, check, word, start), 0 <= from < 64
  decreases 64 - from

  claim has_odd_ones(limb >> from) == is_odd(check, word, range_list(start + from, start + 64))

  if from < 63 {
    high_bits_have_their_parity(check, word, start, limb, from + 1)
  }
}

proof fn odd_ones_add(a: u64, b: u64) {
  claim has_odd_ones(a ^ b) == (has_odd_ones(a) != has_odd_ones(b))
}

proof fn limbs_add_parities(check: BitSet, word: [u8], index: Int, sum: u64, limb: u64) {
  require index >= 0, is_shared(limb, check, word, 64 * index)
  require has_odd_ones(sum) == is_odd(check, word, range_list(0, 64 * index))

  claim has_odd_ones(sum ^ limb) == is_odd(check, word, range_list(0, 64 * (index + 1)))

  high_bits_have_their_parity(check, word, 64 * index, limb, 0)
  odd_ones_add(sum, limb)
  range_list_join(0, 64 * index, 64 * index + 64)
}

proof fn later_bits_add_nothing(check: BitSet, word: [u8], end: Int) {
  require end >= 0, every at in end..word.size { not is_in(check, at) }

  claim meets(word, check) != is_odd(check, word, range_list(0, end))

  range_list_join(0, min(end, word.size), max(end, word.size))
}
