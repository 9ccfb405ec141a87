// What the claims mean by a word and a codeword. None of this runs, and it knows nothing of
// trellises. Positions are always the caller's own.

pub spec fn is_word(word: [u8], length: Int) -> Bool {
  word.size == length and every bit in word { bit <= 1 }
}

pub spec fn has_one(word: [u8], at: Int) -> Bool { 0 <= at < word.size and word[at] == 1 }

// The word shares an even number of ones with the row.
pub spec fn meets_row(word: [u8], row: [u8]) -> Bool {
  range_list(0, word.size).count(at => has_one(word, at) and has_one(row, at)) % 2 == 0
}

pub spec fn meets_matrix(word: [u8], matrix: [List<u8>]) -> Bool {
  every row in matrix { meets_row(word, row) }
}

// The word is the sum, mod 2, of the rows where the message has a 1.
pub spec fn is_sum(word: [u8], rows: [List<u8>], message: [u8]) -> Bool {
  every at in 0..word.size {
    has_one(word, at) == sum_has_one(rows, message, rows.size, at)
  }
}

// One bit of that sum, over the first `count` rows.
pub spec fn sum_has_one(rows: [List<u8>], message: [u8], count: Int, at: Int) -> Bool {
  require 0 <= count <= rows.size

  if count == 0 { return false }
  sum_has_one(rows, message, count - 1, at)
    != (has_one(message, count - 1) and has_one(rows[count - 1], at))
}

pub proof fn lone_terms_are_sums(rows: [List<u8>], message: [u8], count: Int, at: Int, index: Int) {
  require 0 <= count <= rows.size, 0 <= index < rows.size
  require every other, row in rows {
    other == index or not (has_one(message, other) and has_one(row, at))
  }

  claim sum_has_one(rows, message, count, at)
    == (index < count and has_one(message, index) and has_one(rows[index], at))
}

// Bit i of the message is at `positions[i]` in the word.
pub spec fn carries(word: [u8], message: [u8], positions: [Int]) -> Bool {
  message.size == positions.size
    and every index, at in positions { 0 <= at < word.size and word[at] == message[index] }
}

// The column that's listed here is in the word, and wasn't listed earlier.
pub spec fn is_new(columns: [Int], at: Int, length: Int) -> Bool {
  0 <= at < columns.size and 0 <= columns[at] < length and not columns[..at].has(columns[at])
}

pub spec fn confidence_at(confidences: [i32], at: Int) -> Int { confidences.get(at) else 0 }

pub spec fn total_magnitude(confidences: [i32]) -> Int {
  confidences.sum(confidence => confidence.abs())
}

// Adds the confidence of each bit that's 0, and subtracts that of each bit that's 1.
pub spec fn score_of(word: [u8], confidences: [i32]) -> Int {
  range_list(0, word.size).sum(at => {
    if has_one(word, at) { -confidence_at(confidences, at) } else { confidence_at(confidences, at) }
  })
}

pub spec fn weight_of(word: [u8]) -> Int { range_list(0, word.size).count(at => has_one(word, at)) }

pub spec fn all_words(length: Int) -> [List<u8>] {
  require length >= 0
  claim every word in result { is_word(word, length) }

  if length == 0 { return [[]] }
  all_words(length - 1).map(word => word + [0]) + all_words(length - 1).map(word => word + [1])
}

pub proof fn each_word_is_listed_once(word: [u8]) {
  require is_word(word, word.size)

  claim all_words(word.size).count(other => other == word) == 1

  if word.last() is some(last) {
    spec start = word[..word.size - 1]
    each_word_is_listed_once(start)
    endings_tell_words_apart(all_words(start.size), start, last, 0)
    endings_tell_words_apart(all_words(start.size), start, last, 1)
    prove word == start + [last]
  }
}

proof fn endings_tell_words_apart(starts: [List<u8>], start: [u8], last: u8, ending: u8) {
  claim starts.map(other => other + [ending]).count(other => other == start + [last])
    == if ending == last { starts.count(other => other == start) } else { 0 }
}
