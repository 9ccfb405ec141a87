// Why the checks of the joint words give the code's own checks, and its messages.

part of generator

spec fn is_joint_check(check: BitSet, rows: [List<u8>], length: Size, at: Int) -> Bool {
  every bit: Int {
    check.has(bit)
      == (bit == at
        or length <= bit < length + rows.size and has_one(rows[length + rows.size - 1 - bit], at))
  }
}

proof fn message_bits_add_rows(
  check: BitSet,
  rows: [List<u8>],
  length: Size,
  at: Int,
  word: [u8],
  message: [u8],
  count: Int,
) {
  require is_joint_check(check, rows, length, at), 0 <= at < length, length + rows.size <= 1 << 56
  require word.size == length, message.size == rows.size, 0 <= count <= rows.size

  spec end = length + rows.size
  claim is_odd(check, word + message.reversed(), range_list(end - count, end))
    == sum_has_one(rows, message, count, at)

  if count > 0 {
    message_bits_add_rows(check, rows, length, at, word, message, count - 1)
  }
}

proof fn joint_check_compares_a_bit(
  check: BitSet,
  rows: [List<u8>],
  length: Size,
  at: Int,
  word: [u8],
  message: [u8],
) {
  require is_joint_check(check, rows, length, at), 0 <= at < length, length + rows.size <= 1 << 56
  require word.size == length, message.size == rows.size

  spec joint = word + message.reversed()
  claim meets(joint, check) == (has_one(word, at) == sum_has_one(rows, message, rows.size, at))

  message_bits_add_rows(check, rows, length, at, word, message, rows.size)
  count_differs_at(
    range_list(0, length),
    at,
    bit => has_one(joint, bit) and is_in(check, bit),
    bit => false,
  )
}

proof fn joint_checks_are_independent(checks: [BitSet], rows: [List<u8>], length: Size) {
  require checks.size == length,
    every at, check in checks { is_joint_check(check, rows, length, at) }

  claim each_has_a_new_bit(checks)
}

spec fn are_joint_checks(checks: [Check], rows: [List<u8>], length: Size) -> Bool {
  every word: List<u8> {
    every message: List<u8> {
      if word.size == length and message.size == rows.size {
        is_sum(word, rows, message) == meets_all(word + message.reversed(), checks)
      }
    }
  }
}

proof fn joint_checks_compare_words(
  checks: [BitSet],
  reduced: [Check],
  rows: [List<u8>],
  length: Size,
) {
  require checks.size == length, length + rows.size <= 1 << 48
  require every at, check in checks { is_joint_check(check, rows, length, at) }
  require every joint: List<u8> {
    meets_all(joint, reduced) == every check in checks { meets(joint, check) }
  }

  claim are_joint_checks(reduced, rows, length)

  prove every word: List<u8> {
    every message: List<u8> {
      if word.size == length and message.size == rows.size {
        is_sum(word, rows, message) == meets_all(word + message.reversed(), reduced)
      }
    }
  } by {
    spec joint = word + message.reversed()
    prove every at in 0..length {
      meets(joint, checks[at]) == (has_one(word, at) == sum_has_one(rows, message, rows.size, at))
    } by {
      joint_check_compares_a_bit(checks[at], rows, length, at, word, message)
    }
  }
}

proof fn later_bits_are_ignored(check: BitSet, word: [u8], rest: [u8]) {
  require every bit in word.size..word.size + rest.size { not is_in(check, bit) }

  claim meets(word + rest, check) == meets(word, check)

  range_list_join(0, word.size, word.size + rest.size)
}

// A word is a message's sum just if it meets the code's checks, and the two meet the readers.
spec fn describe_sums(checks: [Check], readers: [Parity], rows: [List<u8>], length: Size) -> Bool {
  every word: List<u8> {
    every message: List<u8> {
      if is_word(word, length) and is_word(message, rows.size) {
        is_sum(word, rows, message)
          == (meets_all(word, checks) and meets_parities(word + message.reversed(), readers))
      }
    }
  }
}

spec fn are_split(
  joint: [Check],
  checks: [Check],
  readers: [Parity],
  length: Int,
  dimension: Int,
) -> Bool {
  every word: List<u8> {
    every rest: List<u8> {
      if word.size == length and rest.size == dimension {
        meets_all(word + rest, joint)
          == (meets_all(word, checks) and meets_parities(word + rest, readers))
      }
    }
  }
}

proof fn early_checks_ignore_the_message(
  joint: [Check],
  within_word: [Parity],
  checks: [Check],
  readers: [Parity],
  length: Int,
  dimension: Int,
) {
  require length + dimension <= 1 << 48
  require every parity in within_word {
    every bit in length..length + dimension { not is_in(parity.check, bit) }
  }

  require every word: List<u8> { meets_all(word, checks) == meets_parities(word, within_word) }
  require every word: List<u8> {
    meets_all(word, joint) == (meets_parities(word, within_word) and meets_parities(word, readers))
  }

  claim are_split(joint, checks, readers, length, dimension)

  prove every word: List<u8> {
    every rest: List<u8> {
      if word.size == length and rest.size == dimension {
        meets_parities(word + rest, within_word) == meets_parities(word, within_word)
      }
    }
  } by {
    prove every parity in within_word {
      meets(word + rest, parity.check) == meets(word, parity.check)
    } by {
      later_bits_are_ignored(parity.check, word, rest)
    }
  }
}

proof fn codewords_are_sums(
  checks: [Check],
  readers: [Parity],
  rows: [List<u8>],
  length: Size,
  word: List<u8>,
) {
  require describe_sums(checks, readers, rows, length), are_readers(readers, length, rows.size)
  require is_word(word, length), meets_all(word, checks), length + rows.size <= 1 << 48

  claim any message: List<u8> { is_word(message, rows.size) and is_sum(word, rows, message) }

  spec start = word + repeated_byte(0, rows.size)
  filling_in_meets_all(readers, start)
  spec joint = filled_in(readers, start)
  spec message = joint[length..].reversed()
  prove joint == word + message.reversed()
  prove is_word(message, rows.size)
}
