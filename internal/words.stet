// What the claims mean by a word and a codeword. None of this runs, and it knows nothing of
// trellises. Positions are always the caller's own.

pub spec fn is_word(word: [u8], length: Int) -> Bool {
  word.size == length and every bit in word { bit <= 1 }
}

pub spec fn has_one(word: [u8], at: Int) -> Bool { 0 <= at < word.size and word[at] == 1 }

// The word shares an even number of ones with the row.
pub spec fn meets_row(word: [u8], row: [u8]) -> Bool {
  range_list(0, word.size).count(at => has_one(word, at) and has_one(row, at)) % 2 == 0
}

pub spec fn meets_matrix(word: [u8], matrix: [List<u8>]) -> Bool {
  every row in matrix { meets_row(word, row) }
}

pub spec fn confidence_at(confidences: [i32], at: Int) -> Int { confidences.get(at) else 0 }

pub spec fn total_magnitude(confidences: [i32]) -> Int {
  confidences.sum(confidence => confidence.abs())
}

// Adds the confidence of each bit that's 0, and subtracts that of each bit that's 1.
pub spec fn score_of(word: [u8], confidences: [i32]) -> Int {
  range_list(0, word.size).sum(at => {
    if has_one(word, at) { -confidence_at(confidences, at) } else { confidence_at(confidences, at) }
  })
}
