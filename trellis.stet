// Exact soft decoding, and counts of codewords by weight, for any short binary linear code.
//
// A `Code` encodes messages and makes a `Plan`, which builds the `Trellis` that decodes and counts.
// Their calls come in that order below. A word is a list of bytes that are each 0 or 1, in the
// order of the matrix's columns.

pub module

part internal/proofs/trellis

import big { Nat }
import bitset { BitSet }
import ./internal/checks { Checks, are_same_code, meets, meets_all, order_of }
import ./internal/choice
import ./internal/encoder { Encoder, has_only, single_bits_generate_all }
import ./internal/errors
import ./internal/generator
import ./internal/matrix
import ./internal/orders
import ./internal/scores
import ./internal/search
import ./internal/sections { Section, are_chained, bits_read, has_path, is_spliced, merges_in }
import ./internal/sizes
import ./internal/systematic { Systematic }
import ./internal/viterbi { CostTable }
import ./internal/weights
import ./internal/words { all_words, is_word, meets_matrix, meets_row, score_of, weight_of }

// The ways that a call can fail, which internal/errors.stet describes.
pub type MatrixError = errors.MatrixError
pub type DependentRow = errors.DependentRow
pub type PositionError = errors.PositionError
pub type EncodeError = errors.EncodeError
pub type ReadError = errors.ReadError
pub type OrderError = errors.OrderError
pub type TooManyStates = errors.TooManyStates
pub type DecodeError = errors.DecodeError
pub type TooManyBytes = errors.TooManyBytes

// The words that meet every check of a parity-check matrix, and the message that each one carries.
pub type Code { checks: Checks, encoder: Frozen<Encoder> }
  // The bits are still in the order of the columns, which `plan` compares its choice with.
  claim order_of(@checks.columns) == range_list(0, @checks.columns.size)
  // Every message has a codeword, and every codeword has a message.
  claim @encoder.is_for(@checks)
  claim @encoder.dimension() == @checks.columns.size - @checks.rows.size

pub spec fn Code.is_codeword(self, word: [u8]) -> Bool {
  is_word(word, @checks.columns.size) and meets_all(word, @checks.rows)
}

pub spec fn Code.encodes(self, message: [u8], word: [u8]) -> Bool {
  @encoder.encodes(message, word)
}

// Takes the rows of a parity-check matrix. They needn't be independent.
pub fn Code.new(rows: [List<u8>]) -> Code fails MatrixError {
  claim terminates
  claim succeeds
    == (rows.size > 0 and rows[0].size > 0 and every row in rows { is_word(row, rows[0].size) })

  claim if succeeds {
    result.length() == rows[0].size and every word: List<u8> {
      result.is_codeword(word) == (is_word(word, rows[0].size) and meets_matrix(word, rows))
    }
  }

  matrix.validate(rows)
  reduced = checks.reduce(orders.column_order(rows[0].size), rows.map(row => checks.ones_of(row)))
  Code { encoder: Frozen.of(Encoder.from_systematic(Systematic.new(reduced))), checks: reduced }
}

// Takes the rows of a generator matrix. A message's word is the sum of the rows where it has a 1.
pub fn Code.from_generator(rows: [List<u8>]) -> Code fails MatrixError | DependentRow {
  claim terminates
  claim if succeeds {
    rows.size > 0
      and result.encoder.length() == rows[0].size
      and result.encoder.dimension() == rows.size
  }

  claim if succeeds { result.encoder.is_generated_by(rows) }

  matrix.validate(rows)
  (by_rows, reduced) = generator.from_rows(rows, rows[0].size)
  Code { checks: reduced, encoder: Frozen.of(:by_rows(by_rows)) }
}

// Reads a matrix with a row of 0s and 1s on each line. Spaces, tabs and blank lines are ignored.
pub fn Code.parse(text: Str) -> Code fails MatrixError { Code.new(matrix.parse_rows(text)) }

// Reads a generator matrix, which is written as for `parse`.
pub fn Code.parse_generator(text: Str) -> Code fails MatrixError | DependentRow {
  Code.from_generator(matrix.parse_rows(text))
}

// The number of bits in a word.
pub fn Code.length(self) -> Size { @checks.columns.size }

// There are 2 to this power codewords.
pub fn Code.dimension(self) -> Size { @checks.dimension() }

pub fn Code.has(self, word: [u8]) -> Bool {
  word.size == @length() and word.all(bit => bit <= 1) and @checks.are_met_by(checks.ones_of(word))
}

// Where each bit of a message appears in its word. A code that's made from a generator has none.
pub fn Code.message_positions(self) -> List<Size>? { @encoder.positions() }

// Returns a code with the same words, which has bit i of a message at `positions[i]`.
pub fn Code.with_message_positions(self, positions: [Int]) -> Code fails PositionError {
  claim terminates
  claim if succeeds { identical(result.checks, @checks) }
  claim if succeeds {
    result.message_positions() is some(chosen) and chosen == positions
  }

  // The checks are kept as they are, so that even a tie is decoded as before.
  Code {
    checks: @checks,
    encoder: Frozen.of(Encoder.from_systematic(Systematic.at(@checks, positions))),
  }
}

// Returns the word for a message, which has `dimension()` bits.
pub fn Code.encode(self, message: [u8]) -> List<u8> fails EncodeError {
  claim terminates
  claim succeeds == is_word(message, @dimension())
  claim if succeeds { @encodes(message, result) and @is_codeword(result) }
  claim if succeeds {
    every other: List<u8> {
      if @encodes(message, other) { other == result }
    }
  }

  if message.size != @dimension() { fail :wrong_length(message.size, @dimension()) }
  if message.find_where(bit => bit > 1) is some(at) { fail :not_a_bit(at) }
  @encoder.encode(message)
}

// Returns the message of a codeword. It never corrects a word.
pub fn Code.read_message(self, word: [u8]) -> List<u8> fails ReadError {
  claim terminates
  claim succeeds == @is_codeword(word)
  claim if succeeds { @encodes(result, word) }
  claim if succeeds {
    every other: List<u8> {
      if @encodes(other, word) { other == result }
    }
  }

  if word.size != @length() { fail :wrong_length(word.size, @length()) }
  if word.find_where(bit => bit > 1) is some(at) { fail :not_a_bit(at) }
  message = @encoder.message_of(word)
  if @encoder.encode(message) != word { fail :not_a_codeword }
  message
}

// Row i is the word for message bit i alone. It takes a byte for each bit of each row.
pub fn Code.generator(self) -> List<List<u8>> {
  claim terminates
  claim @encoder.has_rows(result)
  claim @encoder.is_generated_by(result)

  var rows = List<List<u8>>()
  for index in 0..@dimension() {
    invariant rows.size == index and every earlier, row in rows {
      any message: List<u8> { has_only(message, earlier) and @encodes(message, row) }
    }

    message = checks.word_of(BitSet.of([index]), @dimension())
    rows.push(@encoder.encode(message))
  }

  proof single_bits_generate_all(@encoder.value, rows)
  rows
}

// The rows are independent, except that a code with no checks has one row of zeros.
pub fn Code.check_matrix(self) -> List<List<u8>> {
  spec length = @checks.columns.size
  claim terminates
  claim result.size > 0 and every row in result { is_word(row, length) }
  claim every word: List<u8> {
    @is_codeword(word) == (is_word(word, length) and meets_matrix(word, result))
  }

  claim result.size == max(length - @encoder.dimension(), 1)

  if @checks.rows.is_empty() { return [List.filled(@length(), u8(0))] }
  rows = @checks.rows.map(check => checks.word_of(check.bits, @length()))
  prove every index, row in rows {
    every word: List<u8> {
      if word.size == length {
        meets_row(word, row) == meets(word, @checks.rows[index].bits)
      }
    }
  }

  rows
}

pub type StateLimit = sizes.StateLimit

pub data Options {
  // The most states that the trellis may have, in all of its layers together.
  max_states: StateLimit = 1 << 22,
  // How many changes of bit order to try. With 0, there's no search.
  order_tries: Size = 20_000,
}

// A trellis that has been measured and found to be within the limit, but hasn't been built.
pub type Plan {
  checks: Checks,
  // This is shared with the code, since one that's made from a generator can be large.
  encoder: Frozen<Encoder>,
  // Layer i has 2 to the power widths[i] states. There's one more layer than there are bits.
  pub readonly widths: List<Size>,
  pub readonly states: Size,
}
  claim @checks.has_widths(@widths) and @states == sizes.states_in(@widths)
  claim @widths.size <= @states <= 1 << 32
  // However it was made, it has no more states than its code has in the order of the columns.
  claim choice.column_order_needs_at_least(@checks, @states)
  claim @encoder.is_for(@checks)

pub spec fn Plan.is_codeword(self, word: [u8]) -> Bool {
  is_word(word, @checks.columns.size) and meets_all(word, @checks.rows)
}

// The plan has just this code's words.
pub spec fn Plan.is_of(self, code: Code) -> Bool {
  @checks.columns.size == code.checks.columns.size
    and every word: List<u8> { @is_codeword(word) == code.is_codeword(word) }
}

// The two have the same order, widths and number of checks, which decide the states and the memory.
spec fn Plan.is_like(self, other: Plan) -> Bool {
  order_of(@checks.columns) == order_of(other.checks.columns)
    and @widths == other.widths
    and @checks.rows.size == other.checks.rows.size
}

// Chooses a bit order, and measures its trellis. The memory that this takes depends only on the
// size of the matrix.
pub fn Code.plan(self, options: Options = Options {}) -> Plan fails TooManyStates {
  // The code is judged by the better of the columns' order and the one that's found in all of the
  // caller's tries.
  spec in_column_order = sizes.states_in(@checks.widths())
  spec in_found_order = sizes.states_in(search.narrowest(@checks, options.order_tries).widths())
  spec needed = min(in_column_order, in_found_order)
  claim succeeds == (needed <= options.max_states)
  claim if succeeds { result.states == needed }
  claim if fails refusal {
    refusal.needed.value() == needed and refusal.max_states == options.max_states
  }

  claim if succeeds { result.is_of(self) and identical(result.encoder, @encoder) }
  claim terminates

  found = search.narrowest(@checks, options.order_tries)
  @plan_in(choice.narrower(@checks, found), options.max_states)
}

// Plans as `plan` does, but starts from this order, which has the form of a plan's `order()`. If
// the order of the columns has fewer states than the one that the tries reach, it plans in that.
pub fn Code.plan_from(self, order: [Int], options: Options = Options {}) -> Plan
    fails OrderError | TooManyStates {
  spec is_order = is_permutation(order, range_list(0, @checks.columns.size))
  claim (fails OrderError(_)) == not is_order
  claim if fails OrderError(error) { error.is_for(order, @checks.columns.size) }

  // The code is judged by the best of this order, the one that's found and that of the columns. In
  // a tie, the plan takes the earliest of those.
  claim if is_order {
    given = @checks.in_order(order)
    found = search.narrowest(given, options.order_tries)
    in_given_order = sizes.states_in(given.widths())
    in_found_order = sizes.states_in(found.widths())
    needed = min(min(in_given_order, in_found_order), sizes.states_in(@checks.widths()))
    best = if in_given_order == needed {
      given
    } else if in_found_order == needed {
      found
    } else {
      @checks
    }

    succeeds == (needed <= options.max_states)
      and (if succeeds { result.states == needed and identical(result.checks, best) })
      and if fails TooManyStates(refusal) {
        refusal.needed.value() == needed and refusal.max_states == options.max_states
      }
  }

  // An earlier plan's order never does worse than that plan, and with no tries gives it again.
  claim every saved: Plan {
    if saved.is_of(self) and order_of(saved.checks.columns) == order {
      (if saved.states <= options.max_states { succeeds })
        and if succeeds {
          result.states <= saved.states and if options.order_tries == 0 { result.is_like(saved) }
        }
    }
  }

  claim if succeeds { result.is_of(self) and identical(result.encoder, @encoder) }
  claim terminates

  orders.validate(order, @length())
  given = @checks.in_order(order)
  proof orders_bring_plans_back(self, given)
  reached = choice.narrower(given, search.narrowest(given, options.order_tries))
  @plan_in(choice.narrower(reached, @checks), options.max_states)
}

fn Code.plan_in(self, chosen: Checks, max_states: StateLimit) -> Plan fails TooManyStates {
  proved require chosen.columns.size == @checks.columns.size
    and are_same_code(chosen.rows, @checks.rows)
  proved require choice.is_no_wider(chosen, @checks)
  claim if succeeds { identical(result.checks, chosen) }

  widths = chosen.widths()
  states = sizes.states_within(widths, max_states)
    else fail TooManyStates { needed: sizes.count_states(widths), max_states }

  proof choice.column_order_needs_its_states(@checks, chosen, widths)
  Plan { checks: chosen, encoder: @encoder, widths, states }
}

// Which of the caller's bits is read between each layer and the next.
pub fn Plan.order(self) -> List<Size> {
  claim is_permutation(result.map(bit => Int(bit)), range_list(0, @checks.columns.size))

  @checks.columns.map(column => column.bit)
}

// The size of the table that `build` allocates, and that each call of `decode` reuses.
pub fn Plan.decoding_bytes(self) -> Size { viterbi.table_bytes(@widths) }

// The working memory that `count_by_weight` allocates, and frees before it returns.
pub fn Plan.counting_bytes(self) -> i128 {
  claim never allocates
  claim never panics
  claim result == weights.bytes_for(@widths, @checks.columns.size - @checks.rows.size)

  weights.working_bytes(@widths, @checks.dimension())
}

pub fn Plan.build(self) -> Trellis {
  claim terminates
  claim identical(result.plan, self)
  claim if @decoding_bytes() returns told { result.costs.bytes() == told }

  Trellis { plan: self, sections: sections.from_checks(@checks), costs: CostTable.new(@widths) }
}

// A layered graph with one path for each codeword. The states of a layer are numbered from 0, and
// the first and last layers have only state 0. internal/proofs/trellis.stet shows that it's
// minimal.
pub type Trellis { pub readonly plan: Plan, sections: List<Section>, costs: CostTable }
  claim are_chained(@sections, @plan.widths) and @costs.widths == @plan.widths
  claim bits_read(@sections) == order_of(@plan.checks.columns)
  claim merges_in(@sections) + @plan.checks.rows.size == @sections.size
  claim every word: List<u8> {
    if word.size == @sections.size {
      has_path(@sections, word) == meets_all(word, @plan.checks.rows)
    }
  }

// Where a word's edges lead in this layer, or none if one of them is missing.
pub spec fn Trellis.state_at(self, word: [u8], layer: Int) -> u32? {
  require 0 <= layer < @plan.widths.size

  sections.state_at(@sections, word, layer)
}

pub type Bit = sections.Bit

// Follows the edge that leaves a state when the caller's bit `plan.order()[layer]` has this value.
// Returns a state of the next layer, or none if no codeword goes that way.
pub fn Trellis.next(self, layer: Size, state: u32, bit: Bit) -> u32? {
  require layer < @sections.size, state >> @plan.widths[layer] == 0

  claim if result is some(reached) { reached >> @plan.widths[layer + 1] == 0 }

  @sections[layer].next(state, bit)
}

// The score adds the confidence of each bit that's 0, and subtracts that of each bit that's 1.
pub data Candidate { word: List<u8>, score: Int }

Candidate is Shown {
  fn text(self) -> Text { "{bits_text(@word)} (score {@score})" }
}

fn bits_text(bits: [u8]) -> Text { bits.map(bit => "{bit}").join("") }

// There's no runner-up only if the code has a single codeword. On a tie, the two scores are equal.
pub data Decoded { best: Candidate, runner_up: Candidate? }

// The most that the magnitudes of a word's confidences may add up to, which is 2^31 - 1.
pub const max_total_confidence = scores.max_magnitude

// Finds the two codewords with the highest scores. A positive confidence favors 0, a negative one
// favors 1, and zero says nothing, as with log-likelihood ratios.
pub fn Trellis.decode(edit self, confidences: [i32]) -> Decoded fails DecodeError {
  claim never panics
  claim terminates
  claim succeeds
    == (confidences.size == old @sections.size
      and confidences.sum(confidence => confidence.abs()) <= max_total_confidence)

  claim identical(@plan, old @plan)
  claim if succeeds {
    @plan.is_codeword(result.best.word)
      and result.best.score == score_of(result.best.word, confidences)
  }

  claim if succeeds and result.runner_up is some(second) {
    @plan.is_codeword(second.word)
      and second.score == score_of(second.word, confidences)
      and second.word != result.best.word
      and second.score <= result.best.score
  }

  claim if succeeds {
    every word: List<u8> {
      if @plan.is_codeword(word) and word != result.best.word {
        result.runner_up is some(second) and score_of(word, confidences) <= second.score
      }
    }
  }

  if confidences.size != @sections.size { fail :wrong_length(confidences.size, @sections.size) }
  zero_score = scores.score_of_zeros(confidences) else fail :too_confident
  (best, second) = @costs.two_cheapest(@sections, confidences)
  Decoded {
    best: Candidate { word: best.word, score: zero_score - 2 * best.cost },
    runner_up: if take second is some(path) {
      Candidate { word: path.word, score: zero_score - 2 * path.cost }
    } else {
      none
    },
  }
}

pub data MessageCandidate { message: List<u8>, word: List<u8>, score: Int }

MessageCandidate is Shown {
  fn text(self) -> Text {
    "{bits_text(@message)} (word {bits_text(@word)}, score {@score})"
  }
}

pub spec fn MessageCandidate.is_for(self, plain: Candidate) -> Bool {
  @word == plain.word and @score == plain.score
}

pub data DecodedMessages { best: MessageCandidate, runner_up: MessageCandidate? }

// Decodes as `decode` does, and adds each word's message under the code that was planned.
pub fn Trellis.decode_messages(edit self, confidences: [i32]) -> DecodedMessages fails DecodeError {
  claim terminates
  claim identical(@plan, old @plan)
  claim succeeds == (Trellis.decode(confidences: confidences) returned _)
  claim if succeeds {
    every Trellis.decode(_, _) returned plain {
      result.best.is_for(plain.best) and match plain.runner_up {
        some(second) => result.runner_up is some(found) and found.is_for(second)
        none => result.runner_up is none
      }
    }
  }

  claim if succeeds { @plan.encoder.encodes(result.best.message, result.best.word) }
  claim if succeeds and result.runner_up is some(second) {
    @plan.encoder.encodes(second.message, second.word)
  }

  Decoded { best, runner_up } = @decode(confidences)
  DecodedMessages {
    best: @plan.with_message(best),
    runner_up: if take runner_up is some(second) { @plan.with_message(second) } else { none },
  }
}

fn Plan.with_message(self, take candidate: Candidate) -> MessageCandidate {
  proved require @is_codeword(candidate.word)
  claim result.is_for(candidate)
  claim @encoder.encodes(result.message, result.word)

  Candidate { word, score } = take candidate
  MessageCandidate { message: @encoder.message_of(word), word, score }
}

pub type ByteLimit = sizes.ByteLimit

// Returns how many codewords have no ones, how many have one, and so on up to the code's length.
// If the plan's `counting_bytes()` is over the limit, it fails before it allocates anything.
pub fn Trellis.count_by_weight(self, max_bytes: ByteLimit = 1 << 30) -> List<Nat>
    fails TooManyBytes {
  spec length = @plan.widths.size - 1
  claim terminates
  claim fails == (@plan.counting_bytes() > max_bytes)
  claim if fails refusal {
    refusal.needed == @plan.counting_bytes() and refusal.max_bytes == max_bytes
  }

  // A refusal sets nothing aside for the states, and a count sets aside what the plan told of.
  claim if fails {
    weights.count never called and weights.new_layer never called
  }

  claim if succeeds { weights.made_layers_of(@plan.counting_bytes()) }
  claim if succeeds {
    result.size == length + 1 and every weight, count in result {
      count.value()
        == all_words(length).count(word => @plan.is_codeword(word) and weight_of(word) == weight)
    }
  }

  needed = @plan.counting_bytes()
  if needed > max_bytes { fail TooManyBytes { needed, max_bytes } }
  weights.count(@sections, @plan.widths, @plan.checks.dimension())
}
