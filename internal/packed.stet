// A word with 64 of its bits in each limb, so that a check is tested a limb at a time.

part proofs/packed

import bitset { BitSet }
import ./checks { is_in, is_odd, meets }
import ./words { has_one, is_word }

pub type PackedWord { limbs: List<u64>, pub readonly word: ProofOnly<List<u8>> }
  claim is_word(@word, @word.size) and @limbs.size == (@word.size + 63) / 64
  claim every index, limb in @limbs { is_limb_of(limb, @word, index) }

spec fn is_limb_of(limb: u64, word: [u8], index: Int) -> Bool {
  every at in 0..64 { has_bit(limb, at) == has_one(word, 64 * index + at) }
}

spec fn has_bit(limb: u64, at: Int) -> Bool { 0 <= at < 64 and (limb >> at) & 1 == 1 }

pub fn PackedWord.new(word: [u8]) -> PackedWord {
  proved require is_word(word, word.size)
  claim result.word == word

  limbs = List.filled_by(word.size.ceil_div(64), index => limb_of(word, index))
  PackedWord { limbs, word: proof_only(word) }
}

inline fn limb_of(word: [u8], index: Size) -> u64 {
  proved require is_word(word, word.size)
  claim is_limb_of(result, word, index)

  var limb: u64 = 0
  for done, bit in word[64 * index..].first_items(64) { limb |= u64(bit) << done }

  limb
}

// Adds a 0 or a 1 to the bit at this position, mod 2.
pub inline fn PackedWord.add(edit self, at: Size, bit: u8) {
  proved require at < @word.size and bit <= 1
  claim @word == (old @word).with_item_at(at, (old @word)[at] ^ bit)

  @limbs[at / 64] ^= u64(bit) << (at % 64)
  @word = proof_only(@word.with_item_at(at, @word[at] ^ bit))
}

// Returns 0 if the word meets the check, and 1 if it doesn't. `Checks.are_met_by` gets that from
// `BitSet.count_shared`, but encoding is proved, and no proof can know what that returns.
pub inline fn PackedWord.parity(self, check: BitSet) -> u8 {
  claim result == if meets(@word, check) { 0 } else { 1 }

  // A set's limbs end at its last bit, and the zeros after that would add nothing.
  mask = check.key()
  end = min(mask.size, @limbs.size)
  var sum: u64 = 0
  for index in 0..end {
    // The sum has the parity of all the ones that the word and the check share so far.
    invariant has_odd_ones(sum) == is_odd(check, @word, range_list(0, 64 * index))

    proof limbs_add_parities(check, @word, index, sum, mask[index] & @limbs[index])
    sum ^= mask[index] & @limbs[index]
  }

  proof later_bits_add_nothing(check, @word, 64 * end)
  u8(sum.count_ones() % 2)
}
