part of checks

// The sum of two checks is odd just where one of them is.
proof fn parities_add(sum: BitSet, a: BitSet, b: BitSet, word: [u8], bits: [Int]) {
  require every bit: Int { sum.has(bit) == (a.has(bit) != b.has(bit)) }

  claim is_odd(sum, word, bits) == (is_odd(a, word, bits) != is_odd(b, word, bits))
}

proof fn sums_are_met_alike(sum: BitSet, a: BitSet, b: BitSet) {
  require every bit: Int { sum.has(bit) == (a.has(bit) != b.has(bit)) }

  claim every word: List<u8> { meets(word, sum) == (meets(word, a) == meets(word, b)) } by {
    parities_add(sum, a, b, word, range_list(0, word.size))
  }
}

proof fn empty_check_is_met(check: BitSet) {
  require every bit: Size { not check.has(bit) }

  claim every word: List<u8> { meets(word, check) }
}

pub proof fn each_check_closes_once(checks: Checks, end: Int) {
  require 0 <= end <= checks.columns.size

  claim checks.columns[..end].count(column => column.closer is not none)
    == checks.rows.count(check => check.closes_at < end)

  if end > 0 {
    each_check_closes_once(checks, end - 1)
    if checks.columns[end - 1].closer is some(index) {
      count_differs_at(
        checks.rows,
        index,
        check => check.closes_at < end,
        check => check.closes_at < end - 1,
      )
    }
  }
}
