// The package's promises from end to end. Each function here makes the calls that a user would, and
// its claims compare the answer with the user's own matrix. internal/words.stet defines their
// terms.

import ./internal/words { is_word, meets_matrix }
import ./trellis { Code, MatrixError, Options, TooManyStates }

// A word and a state decide the next edge, so a word can't have two paths.
pub fn has_path(matrix: [List<u8>], options: Options, word: List<u8>) -> Bool
    fails MatrixError | TooManyStates {
  proved require matrix.size > 0 and is_word(word, matrix[0].size)
  claim if succeeds { result == meets_matrix(word, matrix) }

  graph = Code.new(matrix).plan(options).build()
  var state: u32? = 0
  for layer, at in graph.plan.order() {
    invariant graph.state_at(word, layer) == state

    if state is some(from) { state = graph.next(layer, from, word[at]) }
  }

  state is not none
}
