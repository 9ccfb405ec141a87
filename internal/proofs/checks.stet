part of checks

// The sum of two checks is odd just where one of them is.
proof fn parities_add(sum: BitSet, a: BitSet, b: BitSet, word: [u8], bits: [Int]) {
  require every bit: Int { sum.has(bit) == (a.has(bit) != b.has(bit)) }

  claim is_odd(sum, word, bits) == (is_odd(a, word, bits) != is_odd(b, word, bits))
}

proof fn sums_are_met_alike(sum: BitSet, a: BitSet, b: BitSet) {
  require every bit: Int { sum.has(bit) == (a.has(bit) != b.has(bit)) }

  claim every word: List<u8> { meets(word, sum) == (meets(word, a) == meets(word, b)) } by {
    parities_add(sum, a, b, word, range_list(0, word.size))
  }
}

proof fn empty_check_is_met(check: BitSet) {
  require every bit: Size { not check.has(bit) }

  claim every word: List<u8> { meets(word, check) }
}

pub proof fn each_check_closes_once(checks: Checks, end: Int) {
  require 0 <= end <= checks.columns.size

  claim checks.columns[..end].count(column => column.closer is not none)
    == checks.rows.count(check => check.closes_at < end)

  if end > 0 {
    each_check_closes_once(checks, end - 1)
    if checks.columns[end - 1].closer is some(index) {
      count_differs_at(
        checks.rows,
        index,
        check => check.closes_at < end,
        check => check.closes_at < end - 1,
      )
    }
  }
}

pub proof fn orders_list_each_bit_once(order: [Int], length: Int) {
  require length >= 0

  claim is_permutation(order, range_list(0, length)) == lists_each_bit_once(order, length)

  if lists_each_bit_once(order, length) {
    prove every bit in order + range_list(0, length) {
      order.count_of(bit) == range_list(0, length).count_of(bit)
    } by {
      prove range_list(0, length)[bit] == bit
      distinct_items_count_once(order, bit)
    }
  }
}

pub spec fn lists_each_bit_once(order: [Int], length: Int) -> Bool {
  order.all_distinct(bit => bit)
    and (every bit in order { 0 <= bit < length })
    and every bit in 0..length { order.has(bit) }
}

proof fn distinct_items_count_once(items: [Int], item: Int) {
  require items.all_distinct(each => each)

  claim items.count_of(item) == Int(items.has(item))
}
