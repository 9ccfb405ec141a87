import random
import trellis { Code, Options, OrderError, TooManyStates }
import ../examples/codes
import ./common { column_order, no_tries, random_order }
import ./draw
import ./helpers { demo_code, hamming, nat, noisy_golay_word, rows, sent_twice }
import ./model

fn refusal(code: Code, order: [Int], max_states: Size) -> TooManyStates? {
  _ = code.plan_from(order, Options { ..no_tries, max_states }) catch TooManyStates(e) { return e }
  none
}

test "with no tries, a given order that beats the columns' is kept, and the limit applies to it" {
  order: List<Int> = [1, 3, 10, 13, 7, 9, 6, 11, 15, 12, 8, 4, 14, 2, 5, 0]
  plan = demo_code().plan_from(order, Options { ..no_tries, max_states: 118 })
  expect plan.order() == order and plan.states == 118
  expect plan.widths == [0, 1, 2, 2, 3, 3, 3, 4, 4, 4, 3, 3, 3, 2, 2, 1, 0]
  expect plan.decoding_bytes() == 640 and plan.counting_bytes() == 2560
  expect refusal(demo_code(), order, 117) == TooManyStates { needed: nat(118), max_states: 117 }
}

test "a code that's made from a generator decodes to its messages in a given order" {
  code = Code.from_generator(codes.golay_generator())
  order = [9, 16, 21, 7, 8, 19, 0, 5, 22, 4, 14, 15, 20, 1, 17, 10, 18, 13, 2, 6, 3, 12, 11]
  var graph = code.plan_from(order, no_tries).build()
  expect graph.plan.states == 2174

  decoded = graph.decode_messages(noisy_golay_word)
  second = decoded.runner_up else panic("the code has many words")
  expect "{decoded.best}" == "101100111000 (word 10010011001100001001000, score 180)"
  expect "{second}" == "000100100100 (word 00010111001010011101100, score 140)"
}

test "interleaved blocks can be taken one after another, and the search doesn't spoil that" {
  set_time_limit(120s)
  code = Code.new(codes.interleaved(rows("11111111 01010101 00110011 00001111"), 64))
  order = List.filled_by(512, at => 64 * (at % 8) + at / 8)
  plan = code.plan_from(order, no_tries)
  expect plan.states == 2113
  expect plan.build().count_by_weight()[4] == nat(896)
  expect code.plan_from(order).states <= 2113
}

test "a code that's refused in the order of its columns is accepted in a given one" {
  code = sent_twice(300)
  expect code.plan(no_tries) fails TooManyStates { .. }
  expect code.plan_from(List.filled_by(600, at => 300 * (at % 2) + at / 2), no_tries).states == 901
}

test "a code that fits in the order of its columns is accepted in a far worse one" {
  code = Code.new(List.filled_by(30, check => List.filled_by(60, at => u8(Int(at / 2 == check)))))
  evens_then_odds = List.filled_by(60, at => 2 * (at % 30) + at / 30)
  plan = code.plan_from(evens_then_odds, Options { ..no_tries, max_states: each(91, 1 << 32) })
  expect plan.order() == column_order(60) and plan.states == 91
  expect refusal(code, evens_then_odds, 90) == TooManyStates { needed: nat(91), max_states: 90 }
}

test "a given order gives way to the order of the columns if that's better, but not in a tie" {
  worse = hamming().plan_from([6, 5, 4, 1, 2, 3, 0], no_tries)
  expect worse.order() == column_order(7)
  expect worse.widths == [0, 1, 2, 2, 3, 2, 1, 0] and worse.states == 26

  tied = hamming().plan_from([6, 5, 4, 3, 2, 1, 0], no_tries)
  expect tied.order() == [6, 5, 4, 3, 2, 1, 0] and tied.states == 26
}

test "a plan that falls back on the order of the columns keeps the code's message positions" {
  code = hamming().with_message_positions([6, 0, 5, 2])
  var graph = code.plan_from([6, 5, 4, 1, 2, 3, 0], no_tries).build()
  expect graph.plan.order() == column_order(7)

  decoded = graph.decode_messages([3, -8, -2, 6, 1, -7, 4])
  expect "{decoded.best}" == "0011 (word 0110110, score 29)"
  expect decoded.runner_up is some(second) and "{second}" == "0010 (word 0101010, score 15)"
}

test "a code with no checks keeps the order that's given, since every order ties" {
  var graph = Code.parse("000").plan_from([2, 0, 1]).build()
  expect graph.plan.order() == [2, 0, 1] and graph.plan.states == 4
  expect graph.count_by_weight() == [1, 3, 3, 1].map(count => nat(count))

  decoded = graph.decode([3, -1, 2])
  expect "{decoded.best}" == "010 (score 6)"
  expect decoded.runner_up is some(second) and "{second}" == "000 (score 4)"
}

test "a code of dimension 0 takes no message positions, and keeps the order that's given" {
  code = Code.parse("10\n01")
  plan = each(code, code.with_message_positions([])).plan_from([1, 0], no_tries)
  expect plan.order() == [1, 0] and plan.states == 3
  expect plan.build().count_by_weight() == [1, 0, 0].map(count => nat(count))
}

test "orders are compared exactly, even if no integer could hold their states" {
  var order = column_order(200)
  order.swap(99, 100)

  // That's 9 * 2^98 - 2, where the order of the columns needs 12 * 2^98 - 2.
  expect sent_twice(100).plan_from(order, no_tries) fails TooManyStates(error)
    and "{error.needed}" == "2852213850513516153367582212094"
}

// This order has 638 states, and three tries from it reach 422.
test "the order of the columns is compared with the one that the tries reach" {
  order: List<Int> = [15, 9, 5, 4, 7, 3, 2, 6, 12, 13, 1, 10, 14, 11, 0, 8]
  expect demo_code().plan_from(order).states == 118

  order_tries = each(0, 3)
  plan = demo_code().plan_from(order, Options { order_tries })
  expect plan.order() == column_order(16) and plan.states == 382
  expect demo_code()
    .plan_from(order, Options { max_states: 381, order_tries }) fails TooManyStates {
      needed: nat(382),
      max_states: 381,
    }
}

test "no plan has more states than the given order or that of the columns, or is refused for more" (
  seed: Int,
) {
  matrix = draw.small_matrix(seed)
  var rng = random.stream(seed, 1)
  order = random_order(edit rng, matrix[0].size)
  in_given_order = model.fewest_states_by_layer(matrix, order).sum()
  in_column_order = model.fewest_states_by_layer(matrix, column_order(order.size)).sum()
  options = Options {
    max_states: min(in_given_order, in_column_order),
    order_tries: each(0, 3, 100),
  }

  plan = Code.new(matrix).plan_from(order, options)
  expect plan.widths.map(width => 1 << width) == model.fewest_states_by_layer(matrix, plan.order())
  expect plan.states <= options.max_states

  // A plan leaves the given order only for one with fewer states.
  expect plan.order() == order
    or plan.states < in_given_order
      and (options.order_tries > 0 or plan.order() == column_order(order.size))

  max_states = plan.states - 1
  expect Code.new(matrix).plan_from(order, Options { ..options, max_states }) fails TooManyStates {
    needed: nat(plan.states),
    max_states,
  }
}

test "the tries are spent as they would be if the columns were in the given order" (seed: Int) {
  var rng = random.new(seed)
  matrix = draw.random_matrix(edit rng, 8, 20, 0.3)
  order = random_order(edit rng, 20)
  options = Options { order_tries: each(5, 100) }
  reached = Code.new(matrix.map(row => model.bits_at(row, order))).plan(options)
  by_columns = Code.new(matrix).plan(no_tries)
  expect Code.new(matrix).plan_from(order, options).order()
    == if by_columns.states < reached.states {
      by_columns.order()
    } else {
      reached.order().map(at => order[at])
    }
}

test "more tries can do worse, but not from the best order so far" {
  set_time_limit(120s)
  code = Code.new(codes.cyclic(63, 0x1db2777))
  max_states = 10_000_000
  best = code.plan(Options { max_states, order_tries: 50_000 })
  expect best.states == 9_193_982

  longer = Options { max_states, order_tries: 100_000 }
  expect code.plan(longer) fails TooManyStates { needed: nat(20_213_758), max_states }
  expect code.plan_from(best.order(), longer).states <= best.states
}

test "words and counts are in the order of the columns, whatever order is given" (seed: Int) {
  matrix = draw.small_matrix(seed)
  var rng = random.stream(seed, 1)
  order = random_order(edit rng, matrix[0].size)
  var graph = Code.new(matrix).plan_from(order, Options { order_tries: each(0, 100) }).build()
  expect graph.count_by_weight() == model.counts_by_weight(matrix).map(count => nat(count))

  confidences = List.filled_by(order.size, _ => i32(rng.between(-9, 9)))
  decoded = graph.decode(confidences)
  found = [decoded.best, decoded.runner_up].filter_map(candidate => candidate)
  expect found.all(candidate => model.is_codeword(matrix, candidate.word))
  expect found.map(candidate => model.score(candidate.word, confidences))
    == model.two_best_scores(matrix, confidences)
}

test "an order is refused for its size or its first bad column, before its states are" {
  options = each(Options {}, Options { max_states: 1 })
  expect hamming().plan_from([0, 1, 2], options) fails :wrong_count(3, 7)
  expect hamming().plan_from([], options) fails :wrong_count(0, 7)
  expect hamming().plan_from([9, 0, 1, 2, 3, 4, 5, 6], options) fails :wrong_count(8, 7)
  expect hamming().plan_from([0, 1, 2, 3, 4, 5, 7], options) fails :outside(7)
  expect hamming().plan_from([0, -1, 2, 2, 4, 5, 6], options) fails :outside(-1)
  expect hamming().plan_from([3, 1, 3, 9, 4, 5, 6], options) fails :repeated(3)
  expect hamming().plan_from([0, 1, 1, 0, 4, 5, 6], options) fails :repeated(1)

  far = each(Int.min_value(), Int.max_value())
  expect hamming().plan_from([0, 1, 2, far, 4, 5, 6], options) fails :outside(far)
}

test "a refusal says what was wrong with the order" {
  expect "{OrderError.wrong_count(3, 7)}" == "the order lists 3 columns, but needs 7"
  expect "{OrderError.outside(-1)}" == "column -1 in the order is outside the word"
  expect "{OrderError.repeated(3)}" == "column 3 in the order is repeated"
  expect hamming().plan_from([0]) fails error
    and "{error}" == "the order lists 1 column, but needs 7"
}
