// The package's promises from end to end. Each function here makes the calls that a user would, and
// its claims compare the answer with the user's own matrix. internal/words.stet defines their
// terms.

import big { Nat }
import ./internal/words { all_words, is_word, meets_matrix, score_of, weight_of }
import ./trellis {
  ByteLimit, Candidate, Code, DecodeError, Decoded, MatrixError, Options, TooManyBytes,
  TooManyStates,
}

spec fn is_codeword(word: [u8], matrix: [List<u8>]) -> Bool {
  matrix.size > 0 and is_word(word, matrix[0].size) and meets_matrix(word, matrix)
}

// A word and a state decide the next edge, so a word can't have two paths.
pub fn has_path(matrix: [List<u8>], options: Options, word: List<u8>) -> Bool
    fails MatrixError | TooManyStates {
  proved require matrix.size > 0 and is_word(word, matrix[0].size)
  claim if succeeds { result == meets_matrix(word, matrix) }

  graph = Code.new(matrix).plan(options).build()

  // Stating this before the loop keeps the proof quick.
  prove graph.plan.is_codeword(word) == meets_matrix(word, matrix)
  var state: u32? = 0
  for layer, at in graph.plan.order() {
    invariant graph.state_at(word, layer) == state

    if state is some(from) { state = graph.next(layer, from, word[at]) }
  }

  state is not none
}

spec fn is_scored_codeword(candidate: Candidate, matrix: [List<u8>], confidences: [i32]) -> Bool {
  is_codeword(candidate.word, matrix) and candidate.score == score_of(candidate.word, confidences)
}

pub fn decode(matrix: [List<u8>], options: Options, confidences: [i32]) -> Decoded
    fails MatrixError | TooManyStates | DecodeError {
  claim if succeeds { is_scored_codeword(result.best, matrix, confidences) }
  claim if succeeds and result.runner_up is some(second) {
    is_scored_codeword(second, matrix, confidences) and second.word != result.best.word
  }

  // No codeword beats the best one, and no other beats the runner-up.
  claim if succeeds {
    every word: List<u8> {
      if is_codeword(word, matrix) {
        score_of(word, confidences) <= result.best.score
          and (word == result.best.word
            or result.runner_up is some(second) and score_of(word, confidences) <= second.score)
      }
    }
  }

  var graph = Code.new(matrix).plan(options).build()
  graph.decode(confidences)
}

pub fn count_by_weight(matrix: [List<u8>], options: Options, max_bytes: ByteLimit) -> List<Nat>
    fails MatrixError | TooManyStates | TooManyBytes {
  claim if succeeds {
    result.size == matrix[0].size + 1 and every weight, count in result {
      count.value() == all_words(matrix[0].size)
        .count(word => meets_matrix(word, matrix) and weight_of(word) == weight)
    }
  }

  graph = Code.new(matrix).plan(options).build()
  prove graph.plan.widths.size == matrix[0].size + 1
  prove every word in all_words(matrix[0].size) {
    graph.plan.is_codeword(word) == meets_matrix(word, matrix)
  }

  graph.count_by_weight(max_bytes)
}
