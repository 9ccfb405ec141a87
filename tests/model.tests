// A plain version of the package, which tries every word. It shares no code with the real one.

import ../examples/codes { Matrix }

pub fn all_words(length: Size) -> List<List<u8>> {
  List.filled_by(1 << length, number => List.filled_by(length, at => u8((number >> at) & 1)))
}

pub fn is_codeword(matrix: Matrix, word: [u8]) -> Bool {
  for row in matrix {
    var parity: u8 = 0
    for at, bit in word { parity ^= row[at] & bit }
    if parity != 0 { return false }
  }

  true
}

pub fn codewords(matrix: Matrix) -> List<List<u8>> {
  all_words(matrix[0].size).filter(word => is_codeword(matrix, word))
}

// The fewest states that any trellis can have once the given bits have been read. Two beginnings
// can share a state only if the same endings complete them, and in a linear code, two beginnings
// that share one ending share all. So each state is known by its least ending.
pub fn fewest_states(words: [List<u8>], read: [Size], unread: [Size]) -> Size {
  var least_endings = Map<List<u8>, List<u8>>()
  for word in words {
    ending = unread.map(bit => word[bit])
    edit least = least_endings.get_or_insert(read.map(bit => word[bit]), ending)
    if ending < least { least = ending }
  }

  Set.of(least_endings.values()).size
}

pub fn fewest_states_by_layer(matrix: Matrix, order: [Size]) -> List<Size> {
  words = codewords(matrix)
  List.filled_by(order.size + 1, layer => fewest_states(words, order[..layer], order[layer..]))
}

pub fn score(word: [u8], confidences: [i32]) -> Int {
  var total = 0
  for at, bit in word {
    total += if bit == 0 { Int(confidences[at]) } else { -Int(confidences[at]) }
  }

  total
}

pub fn two_best_scores(matrix: Matrix, confidences: [i32]) -> List<Int> {
  highest_two(codewords(matrix).map(word => score(word, confidences)))
}

// The same for a code with too many words to try. It keeps the two best scores for each syndrome of
// the matrix as it's given, so it suits up to a dozen rows.
pub fn two_best_scores_by_syndrome(matrix: Matrix, confidences: [i32]) -> List<Int> {
  var scores = List.filled(1 << matrix.size, List<Int>())
  scores[0] = [0]
  for at, confidence in confidences {
    column = column_of(matrix, at)
    scores = List.filled_by(
      scores.size,
      syndrome => highest_two(
        scores[syndrome].map(sum => sum + confidence)
          + scores[syndrome ^ column].map(sum => sum - confidence)
      ),
    )
  }

  scores[0]
}

fn highest_two(scores: [Int]) -> List<Int> { copy scores.sorted().reversed().first_items(2) }

fn column_of(matrix: Matrix, at: Size) -> Int {
  var column = 0
  for row in matrix { column = 2 * column + row[at] }
  column
}

pub fn counts_by_weight(matrix: Matrix) -> List<Int> {
  words = codewords(matrix)
  List.filled_by(
    matrix[0].size + 1,
    weight => words.count(word => word.count(bit => bit == 1) == weight),
  )
}

pub fn bits_at(word: [u8], positions: [Size]) -> List<u8> { positions.map(at => word[at]) }

// A position is fixed by others if it tells no more of the words apart than they do.
pub fn is_fixed(words: [List<u8>], taken: [Size], position: Size) -> Bool {
  Set.of(words.map(word => bits_at(word, taken + [position]))).size
    == Set.of(words.map(word => bits_at(word, taken))).size
}

// Takes each position in turn, unless it's fixed by those already taken.
pub fn free_positions(words: [List<u8>], order: [Size]) -> List<Size> {
  var taken = List<Size>()
  for position in order {
    if not is_fixed(words, taken, position) { taken.push(position) }
  }

  taken
}

pub fn sum_of_rows(generator: [List<u8>], message: [u8], length: Size) -> List<u8> {
  var word = List.filled(length, u8(0))
  for index, row in generator {
    for at, bit in row { word[at] ^= bit & message[index] }
  }

  word
}

pub fn sums(generator: [List<u8>], length: Size) -> List<List<u8>> {
  all_words(generator.size).map(message => sum_of_rows(generator, message, length))
}
