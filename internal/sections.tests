import bitset { BitSet }
import random
import ../tests/common { column_order }
import ../tests/draw
import ../tests/model
import ./checks

// Follows a word's edges, and says whether they reach the end. Each is also followed backward.
fn has_edges_for(sections: [Section], word: [u8]) -> Bool {
  var state: u32 = 0
  for section in sections {
    reached = section.next(state, word[section.bit]) else return false
    expect section.previous(reached, word[section.bit]) == state
    state = reached
  }

  state == 0
}

// Sections hold no states, so the widest layers can be tried without the memory for them.
test "layers of 24 to 31 slots have a path for each codeword, and none for a word near one" (
  seed: Int,
) {
  var rng = random.new(seed)
  height = each(24, 25, 28, 30, 31)
  matrix = draw.wide_matrix(edit rng, height, 6)
  length = matrix[0].size
  bits = column_order(length)
  rows = matrix.map(row => BitSet.of(bits.filter(at => row[at] == 1)))
  sections = from_checks(checks.reduce(bits, rows))
  expect sections.map(section => section.width).max() == height

  var word = draw.random_wide_codeword(edit rng, matrix)
  expect model.is_codeword(matrix, word) and has_edges_for(sections, word)
  for at in bits {
    word[at] ^= 1
    expect has_edges_for(sections, word) == model.is_codeword(matrix, word)
    word[at] ^= 1
  }
}
