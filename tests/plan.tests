import big { Nat }
import random
import trellis { Code, Options, TooManyStates }
import ../examples/codes { Matrix }
import ./common { column_order, no_tries, random_order }
import ./draw
import ./helpers { nat, sent_twice }
import ./model

test "each layer has the fewest states that any trellis could" (seed: Int) {
  matrix = draw.small_matrix(seed)
  plan = Code.new(matrix).plan(Options { order_tries: each(0, 100) })
  expect plan.order().sorted() == column_order(matrix[0].size)

  fewest = model.fewest_states_by_layer(matrix, plan.order())
  expect plan.widths.map(width => 1 << width) == fewest
  expect plan.states == fewest.sum()
}

test "a code is accepted at its limit, and refused just under it" (seed: Int) {
  code = Code.new(draw.small_matrix(seed))
  order_tries = each(0, 100)
  states = code.plan(Options { order_tries }).states
  expect code.plan(Options { max_states: states, order_tries }).states == states

  refusal = TooManyStates { needed: nat(states), max_states: states - 1 }
  expect code.plan(Options { max_states: states - 1, order_tries }) fails refusal
}

fn refusal_text(needed: Str, max_states: Size) -> Text {
  "the trellis needs {needed} states, but max_states is {max_states} "
    + "(more order_tries, or a bit order of your own, may need fewer)"
}

test "a refusal says how many states are needed, even if no integer could hold that" {
  var message = ""
  _ = sent_twice(100).plan(no_tries) catch e { message = "{e}" }

  // That's 3 * 2^100 - 2.
  expect message == refusal_text("3802951800684688204490109616126", 4_194_304)
}

test "a refusal points to a better order, as well as to the limit" {
  set_time_limit(120s)
  code = Code.from_generator(codes.two_streams(256))
  var message = ""
  _ = code.plan() catch e { message = "{e}" }
  expect message == refusal_text("19207750", 4_194_304)

  alternating = List.filled_by(516, at => 258 * (at % 2) + at / 2)
  expect code.plan_from(alternating, no_tries).states == 3070
}

test "every refusal gives its two numbers and the other way out, however it came about" (
  seed: Int,
) {
  code = Code.new(draw.small_matrix(seed))
  var rng = random.stream(seed, 1)
  order = random_order(edit rng, code.length())
  options = Options { max_states: rng.between(1, code.length()), order_tries: each(0, 100) }
  _ = (if each(false, true) {
    code.plan_from(order, options)
  } else {
    code.plan(options)
  }) catch TooManyStates(refusal) {
    expect "{refusal}" == refusal_text("{refusal.needed}", options.max_states)
    return
  }

  panic("a trellis has more layers than its code has bits")
}

test "billions of states can be planned, since a plan doesn't allocate them" {
  options = Options { ..no_tries, max_states: 1 << 32 }
  expect sent_twice(30).plan(options).states == 3 * (1 << 30) - 2
  expect sent_twice(31).plan(options) fails TooManyStates { .. }
}

test "with no tries, the order is that of the columns" {
  expect sent_twice(3).plan(no_tries).order() == [0, 1, 2, 3, 4, 5]
}

test "the search finds the Golay code's best order, whose widths are published" {
  code = Code.new(codes.golay())
  expect code.plan(no_tries).states == 12_286
  expect code.plan().widths
    == [0, 1, 2, 3, 4, 5, 6, 7, 6, 7, 8, 9, 8, 9, 8, 7, 6, 7, 6, 5, 4, 3, 2, 1, 0]
}

// The search's seed is fixed, so these figures only move when the search does. A better one may
// lower them, but none should raise them.
test "the default search narrows BCH codes as far as the README says" {
  set_time_limit(120s)
  (length, generator, in_column_order, narrowed) =
    each((63, 0x782cf, 7_864_318, 344_318), (127, 0x4377, 1_671_166, 789_214))
  code = Code.new(codes.cyclic(length, u64(generator)))
  expect code.plan(Options { ..no_tries, max_states: 1 << 32 }).states == in_column_order
  expect code.plan().states <= narrowed
}

fn with_columns_shuffled(matrix: Matrix, seed: Int) -> Matrix {
  var rng = random.new(seed)
  order = random_order(edit rng, matrix[0].size)
  matrix.map(row => model.bits_at(row, order))
}

// A Reed-Muller code's standard order is known to be its best.
test "the default search undoes the shuffling of a Reed-Muller code" {
  set_time_limit(120s)
  (variables, fewest) = each((5, 4798), (6, 324_862))
  matrix = codes.reed_muller(variables, 2)
  expect Code.new(matrix).plan(no_tries).states == fewest

  code = Code.new(with_columns_shuffled(matrix, each(1, 3)))
  expect code.plan(Options { ..no_tries, max_states: 10 * fewest }) fails TooManyStates { .. }
  expect code.plan().states == fewest
}

test "a code that's far over the limit in the order of its columns is accepted in a better one" {
  expect sent_twice(70).plan(Options { order_tries: 3000 }).states < 1000
}

test "a long code is accepted at the states of the order that's found, and refused just under" {
  set_time_limit(120s)
  code = sent_twice(300)
  expect code.plan(no_tries) fails TooManyStates { .. }

  states = code.plan().states
  expect states <= 1129
  expect code.plan(Options { max_states: states }).states == states

  refusal = TooManyStates { needed: nat(states), max_states: states - 1 }
  expect code.plan(Options { max_states: states - 1 }) fails refusal
}

test "a code of one bit has only one order" {
  plan = Code.parse(each("0", "1")).plan()
  expect plan.order() == [0] and plan.states == 2
}

test "a search that starts with more states than a float can hold still ends in a refusal" {
  expect sent_twice(1030).plan(Options { order_tries: 4 }) fails TooManyStates { .. }
}

fn states_needed(code: Code, order_tries: Size) -> Nat {
  _ = code.plan(Options { order_tries }) catch refusal { return refusal.needed }
  panic("the code is too wide to be accepted")
}

// The search can't tell the widest layers of this code apart, and proposes a worse order.
test "a refusal never asks for more states than the order of the columns has" {
  var rng = random.new(4)
  code = Code.new(draw.random_matrix(edit rng, 962, 1928, 0.5))
  expect states_needed(code, 2).compare(states_needed(code, 0)) <= 0
}

test "a plan says how much memory will be needed" {
  plan = Code.new(codes.golay()).plan()

  // Each state takes 4 bytes, and the six layers with fewer than 8 states are padded to 8.
  expect plan.decoding_bytes() == 4 * (2686 + 2 * (7 + 6 + 4))

  // Counting keeps two copies of the largest layer, whose 512 states have 14 counts of 8 bytes.
  expect plan.counting_bytes() == 2 * 512 * 14 * 8
}
