// Why rows of counts can be copied and added as plain lists of limbs.

part of weights

// What `chunk` returns, or nothing if it's out of range.
spec fn chunk_of(limbs: [u64], index: Int, size: Int) -> [u64] {
  start = index * size
  if index >= 0 and size >= 0 and start + size <= limbs.size {
    limbs[start..start + size]
  } else {
    []
  }
}

spec fn count_in(row: [u64], weight: Int, limbs: Int) -> Int {
  limbs_value(chunk_of(row, weight, limbs))
}

spec fn sums_fit(a: [u64], b: [u64], limbs: Int) -> Bool {
  limbs >= 1 and every weight in 0..a.size {
    count_in(a, weight, limbs) + count_in(b, weight, limbs) < place_value(2 * limbs)
  }
}

spec fn are_sums(sums: [u64], a: [u64], b: [u64], limbs: Int) -> Bool {
  every weight in 0..sums.size {
    count_in(sums, weight, limbs) == count_in(a, weight, limbs) + count_in(b, weight, limbs)
  }
}

proof fn single_limbs_add(sums: [u64], a: [u64], b: [u64]) {
  require a.size == sums.size, b.size == sums.size, sums_fit(a, b, 1)
  require every at in 0..sums.size { sums[at] == a[at] +% b[at] }

  claim are_sums(sums, a, b, 1)
}

spec fn carry_into(a: [u64], b: [u64], at: Int) -> Int {
  require 0 <= at <= a.size, a.size == b.size
  claim 0 <= result <= 1

  if at > 0 and a[at - 1] + b[at - 1] + carry_into(a, b, at - 1) >= 1 << 64 { 1 } else { 0 }
}

// The limbs up to `end` have been added as one long number.
spec fn are_added(sums: [u64], a: [u64], b: [u64], end: Int) -> Bool {
  a.size == sums.size and b.size == sums.size and 0 <= end <= sums.size and every at in 0..end {
    sums[at] + (1 << 64) * carry_into(a, b, at + 1) == a[at] + b[at] + carry_into(a, b, at)
  }
}

proof fn runs_of_limbs_add(sums: [u64], a: [u64], b: [u64], from: Int, size: Int) {
  require are_added(sums, a, b, sums.size), 0 <= from, 0 <= size, from + size <= sums.size
  decreases size

  spec to = from + size
  claim limbs_value(sums[from..to])
      + (if carry_into(a, b, to) == 1 { place_value(2 * size) } else { 0 })
    == limbs_value(a[from..to]) + limbs_value(b[from..to]) + carry_into(a, b, from)

  if size > 0 { runs_of_limbs_add(sums, a, b, from + 1, size - 1) }
}

proof fn carries_stay_in_counts(sums: [u64], a: [u64], b: [u64], limbs: Int, weight: Int) {
  require are_added(sums, a, b, sums.size), sums_fit(a, b, limbs), 0 <= weight < sums.size

  spec end = weight * limbs + limbs
  claim count_in(sums, weight, limbs) == count_in(a, weight, limbs) + count_in(b, weight, limbs)
  claim if end <= sums.size { carry_into(a, b, end) == 0 }

  if end <= sums.size {
    if weight > 0 { carries_stay_in_counts(sums, a, b, limbs, weight - 1) }
    runs_of_limbs_add(sums, a, b, weight * limbs, limbs)
  }
}

proof fn joined_rows_keep_counts(low: [u64], high: [u64], counts: Int, limbs: Int, weight: Int) {
  require limbs >= 1, counts >= 0, low.size == counts * limbs

  claim count_in(low + high, weight, limbs)
    == count_in(low, weight, limbs) + count_in(high, weight - counts, limbs)
  claim if weight >= counts { count_in(low, weight, limbs) == 0 }
}

proof fn zeros_count_nothing(zeros: [u64], weight: Int, limbs: Int) {
  require every limb in zeros { limb == 0 }

  claim count_in(zeros, weight, limbs) == 0

  big.value_of_zeros(chunk_of(zeros, weight, limbs))
}
