// Works out some bits of a word from the others, one check at a time.

part proofs/parities

import bitset { BitSet }
import ./checks { Checks, is_in, is_odd, meets, order_of }
import ./packed { PackedWord }
import ./words { has_one, is_word }

// A check, and the bit of it that's set or cleared to meet it.
pub data Parity { check: BitSet, bit: Size }

// No check has the bit of a later one, or meeting that would undo it.
pub spec fn can_fill_in(parities: [Parity], length: Int) -> Bool {
  every index, parity in parities {
    parity.bit < length
      and parity.check.has(parity.bit)
      and every earlier in 0..index { not parities[earlier].check.has(parity.bit) }
  }
}

// Lists the checks that close in this range of positions, in order, each with the bit that closes
// it.
pub fn closing_in(checks: Checks, start: Size, end: Size) -> List<Parity> {
  proved require start <= end <= checks.columns.size
  claim can_fill_in(result, checks.columns.size) and are_closing_in(result, checks, start, end)
  claim every parity in result {
    every later in end..checks.columns.size { not parity.check.has(checks.columns[later].bit) }
  }

  spec order = order_of(checks.columns)
  var parities = List<Parity>()
  for position in start..end {
    invariant can_fill_in(parities, order.size)
      and are_closing_in(parities, checks, start, position)
    invariant every parity in parities {
      every later in position..order.size { not parity.check.has(order[later]) }
    }

    column = checks.columns[position]
    if column.closer is some(index) {
      parities.push(Parity { check: checks.rows[index].bits, bit: column.bit })
    }
  }

  parities
}

pub spec fn are_closing_in(parities: [Parity], checks: Checks, start: Int, end: Int) -> Bool {
  require 0 <= start <= end <= checks.columns.size

  spec columns = checks.columns
  parities.size == columns[start..end].count(column => column.closer is not none)
    and (every parity in parities {
      any at in start..end {
        columns[at].closer is not none and columns[at].bit == parity.bit
      }
    })
    and (every at in start..end {
      columns[at].closer is none or any parity in parities { columns[at].bit == parity.bit }
    })
    and every word: List<u8> {
      meets_parities(word, parities) == every check in checks.rows {
        if start <= check.closes_at < end { meets(word, check.bits) }
      }
    }
}

// The word meets every check, and only its parity bits may differ from those of `start`.
pub spec fn is_completion(word: [u8], start: [u8], parities: [Parity]) -> Bool {
  is_word(word, start.size) and meets_parities(word, parities) and every at in 0..word.size {
    word[at] == start[at] or any parity in parities { parity.bit == at }
  }
}

pub spec fn meets_parities(word: [u8], parities: [Parity]) -> Bool {
  every parity in parities { meets(word, parity.check) }
}

pub spec fn filled_in(parities: [Parity], word: [u8]) -> [u8] {
  claim result.size == word.size

  last = parities.last() else return word
  before = filled_in(parities[..parities.size - 1], word)
  if meets(before, last.check) { before } else { flipped(before, last.bit) }
}

pub spec fn flipped(word: [u8], at: Size) -> [u8] {
  if at < word.size {
    word.with_item_at(at, if word[at] == 1 { 0 } else { 1 })
  } else {
    word
  }
}

// Changes the parity bits so that the word meets every check. There are two ways to test a check,
// and each is several times as fast as the other on some words. Looking up the word's ones suits a
// word that has few, as a generator's rows often do, and going through limbs suits any other.
pub fn fill_in(parities: [Parity], edit word: [u8]) {
  proved require can_fill_in(parities, word.size) and is_word(word, word.size)
  claim word == filled_in(parities, old word) and is_completion(word, old word, parities)

  proof filling_in_meets_all(parities, word)
  var start: Size = 0
  if take few_ones_in(word) is some(ones) { start = fill_in_by_lookups(parities, ones, edit word) }
  if start == parities.size { return }

  var packed = PackedWord.new(word)
  for done in start..parities.size {
    invariant word == filled_in(parities[..done], old word) and packed.word == word

    // Half of the checks are unmet, so a branch here would often be mispredicted.
    change = packed.parity(parities[done].check)
    word[parities[done].bit] ^= change
    packed.add(parities[done].bit, change)
  }
}

// Lookups and limbs take about as long at this many ones.
fn most_lookups(length: Size) -> Size { 4 + length / 256 }

// Returns where the word's ones are, or none if it has too many to look up.
inline fn few_ones_in(word: [u8]) -> List<Size>? {
  claim if result is some(ones) { stand_for(ones, word) }

  var ones = List<Size>()
  for at, bit in word {
    invariant every check: BitSet {
      has_odd_count(check, ones) == is_odd(check, word, range_list(0, at))
    }

    if bit == 1 {
      if ones.size == most_lookups(word.size) { return none }
      ones.push(at)
    }
  }

  ones
}

// Fills in the parities from the first, and stops early if the word would gain too many ones.
// Returns how many of them it finished.
inline fn fill_in_by_lookups(parities: [Parity], take ones: List<Size>, edit word: [u8]) -> Size {
  proved require can_fill_in(parities, word.size) and is_word(word, word.size)
  proved require stand_for(ones, word)
  claim result <= parities.size and word == filled_in(parities[..result], old word)
  claim is_word(word, word.size)

  for done, parity in parities {
    invariant word == filled_in(parities[..done], old word) and is_word(word, word.size)
    invariant stand_for(ones, word)

    if ones.count(at => parity.check.has(at)) % 2 == 1 {
      if ones.size == most_lookups(word.size) { return done }
      prove every check: BitSet {
        meets(flipped(word, parity.bit), check) == (meets(word, check) != check.has(parity.bit))
      } by {
        flips_change_parity(word, parity.bit, check)
      }

      word[parity.bit] = 1 - word[parity.bit]
      ones.push(parity.bit)
    }
  }

  parities.size
}

// Looking these positions up in any check tells whether the word meets it. A bit that was set and
// then cleared is listed twice.
spec fn stand_for(ones: [Size], word: [u8]) -> Bool {
  every check: BitSet { has_odd_count(check, ones) != meets(word, check) }
}

spec fn has_odd_count(check: BitSet, ones: [Size]) -> Bool {
  ones.count(at => check.has(at)) % 2 == 1
}
