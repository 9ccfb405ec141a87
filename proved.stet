// The package's promises from end to end. Each function here makes the calls that a user would, and
// its claims compare the answer with the user's own matrix. internal/words.stet defines their
// terms.

import big { Nat }
import ./internal/words { all_words, carries, is_sum, is_word, meets_matrix, score_of, weight_of }
import ./trellis {
  ByteLimit, Candidate, Code, DecodeError, Decoded, DecodedMessages, DependentRow, EncodeError,
  MatrixError, Options, OrderError, Plan, PositionError, ReadError, StateLimit, TooManyBytes,
  TooManyStates,
}

spec fn is_codeword(word: [u8], matrix: [List<u8>]) -> Bool {
  matrix.size > 0 and is_word(word, matrix[0].size) and meets_matrix(word, matrix)
}

// A word and a state decide the next edge, so a word can't have two paths.
pub fn has_path(matrix: [List<u8>], options: Options, word: List<u8>) -> Bool
    fails MatrixError | TooManyStates {
  proved require matrix.size > 0 and is_word(word, matrix[0].size)
  claim if succeeds { result == meets_matrix(word, matrix) }

  graph = Code.new(matrix).plan(options).build()

  // Stating this before the loop keeps the proof quick.
  prove graph.plan.is_codeword(word) == meets_matrix(word, matrix)
  var state: u32? = 0
  for layer, at in graph.plan.order() {
    invariant graph.state_at(word, layer) == state

    if state is some(from) { state = graph.next(layer, from, word[at]) }
  }

  state is not none
}

spec fn is_scored_codeword(candidate: Candidate, matrix: [List<u8>], confidences: [i32]) -> Bool {
  is_codeword(candidate.word, matrix) and candidate.score == score_of(candidate.word, confidences)
}

pub fn decode(matrix: [List<u8>], options: Options, confidences: [i32]) -> Decoded
    fails MatrixError | TooManyStates | DecodeError {
  claim if succeeds { is_scored_codeword(result.best, matrix, confidences) }
  claim if succeeds and result.runner_up is some(second) {
    is_scored_codeword(second, matrix, confidences) and second.word != result.best.word
  }

  // No codeword beats the best one, and no other beats the runner-up.
  claim if succeeds {
    every word: List<u8> {
      if is_codeword(word, matrix) {
        score_of(word, confidences) <= result.best.score
          and (word == result.best.word
            or result.runner_up is some(second) and score_of(word, confidences) <= second.score)
      }
    }
  }

  var graph = Code.new(matrix).plan(options).build()
  graph.decode(confidences)
}

pub fn count_by_weight(matrix: [List<u8>], options: Options, max_bytes: ByteLimit) -> List<Nat>
    fails MatrixError | TooManyStates | TooManyBytes {
  claim if succeeds {
    result.size == matrix[0].size + 1 and every weight, count in result {
      count.value() == all_words(matrix[0].size)
        .count(word => meets_matrix(word, matrix) and weight_of(word) == weight)
    }
  }

  graph = Code.new(matrix).plan(options).build()
  prove graph.plan.widths.size == matrix[0].size + 1
  prove every word in all_words(matrix[0].size) {
    graph.plan.is_codeword(word) == meets_matrix(word, matrix)
  }

  graph.count_by_weight(max_bytes)
}

// A message reads back from its word, so no two messages have the same word.
pub fn round_trip(code: Code, message: List<u8>) -> List<u8> fails EncodeError | ReadError {
  claim if is_word(message, code.dimension()) { succeeds and result == message }

  code.read_message(code.encode(message))
}

// Just the words that meet the matrix can be read, and each is the word of the message that's read.
pub fn read_and_encode(matrix: [List<u8>], word: List<u8>) -> List<u8>
    fails MatrixError | EncodeError | ReadError {
  claim if Code.new(matrix) returns _ { succeeds == is_codeword(word, matrix) }
  claim if succeeds { result == word }

  code = Code.new(matrix)
  code.encode(code.read_message(word))
}

pub fn encode_by_checks(matrix: [List<u8>], message: List<u8>) -> (List<u8>, List<Size>?)
    fails MatrixError | EncodeError {
  claim if succeeds {
    is_codeword(result.0, matrix)
      and result.1 is some(positions)
      and carries(result.0, message, positions)
  }

  code = Code.new(matrix)
  (code.encode(message), code.message_positions())
}

pub fn encode_at(code: Code, positions: [Int], message: List<u8>) -> List<u8>
    fails PositionError | EncodeError {
  claim if succeeds {
    code.is_codeword(result) and carries(result, message, positions)
  }

  code.with_message_positions(positions).encode(message)
}

pub fn encode_by_rows(rows: [List<u8>], message: List<u8>) -> List<u8>
    fails MatrixError | DependentRow | EncodeError {
  claim if succeeds {
    is_word(result, rows[0].size) and is_sum(result, rows, message)
  }

  Code.from_generator(rows).encode(message)
}

// The words that are planned, and so decoded and counted, are just the sums of the rows.
pub fn plan_by_rows(rows: [List<u8>], options: Options) -> Plan
    fails MatrixError | DependentRow | TooManyStates {
  claim if succeeds {
    rows.size > 0 and every word: List<u8> {
      result.is_codeword(word) == any message: List<u8> {
        is_word(word, rows[0].size) and is_word(message, rows.size) and is_sum(word, rows, message)
      }
    }
  }

  Code.from_generator(rows).plan(options)
}

// The messages are those of the code that was planned, whatever order the search finds.
pub fn decode_messages(code: Code, options: Options, confidences: [i32]) -> DecodedMessages
    fails TooManyStates | DecodeError {
  claim if succeeds { code.encodes(result.best.message, result.best.word) }
  claim if succeeds and result.runner_up is some(second) {
    code.encodes(second.message, second.word)
  }

  var graph = code.plan(options).build()
  graph.decode_messages(confidences)
}

// Any plan of a code comes back from its order with no tries, if it's within the limit.
pub fn plan_again(code: Code, saved: Plan, max_states: StateLimit) -> Plan
    fails OrderError | TooManyStates {
  proved require saved.is_of(code)
  claim succeeds == (saved.states <= max_states)
  claim if succeeds {
    result.order() == saved.order()
      and result.widths == saved.widths
      and result.states == saved.states
  }

  claim if succeeds {
    result.decoding_bytes() == saved.decoding_bytes()
      and result.counting_bytes() == saved.counting_bytes()
  }

  code.plan_from(saved.order(), Options { max_states, order_tries: 0 })
}

// Searching on from any plan's order never gets its code refused, or gives it more states.
pub fn search_further(code: Code, best: Plan, options: Options) -> Plan
    fails OrderError | TooManyStates {
  proved require best.is_of(code)
  claim if best.states <= options.max_states { succeeds }
  claim if succeeds { result.states <= best.states }

  code.plan_from(best.order(), options)
}
