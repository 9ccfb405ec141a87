import random
import trellis { Code, DependentRow, TooManyStates }
import ../examples/codes { Matrix }
import ./common { no_tries, random_bits }
import ./draw
import ./helpers { bits, nat, rows }
import ./model

test "the Golay code encodes by the rows that it's made from" {
  generator = codes.golay_generator()
  code = Code.from_generator(generator)
  expect code.message_positions() is none
  expect generator.size == 12 and code.generator() == generator
  expect code.encode(bits("101100111000")) == bits("10010011001100001001000")
  expect code.plan(no_tries).states == 8190
  expect code.plan().build().count_by_weight()[7] == nat(253)
  expect code.check_matrix().size == 11

  again = Code.new(code.check_matrix())
  expect again.dimension() == 12 and model.sums(generator, 23).all(word => again.has(word))
}

test "positions can be chosen for a code that's made from a generator" {
  code = Code.parse_generator("1100\n0110")
  expect code.with_message_positions([1, 0]).encode(bits("10")) == bits("0110")
  expect code.with_message_positions([1, 0]).message_positions() == [1, 0]
  expect code.with_message_positions([3, 0]) fails :fixed(3)
  expect code.encode(bits("11")) == bits("1010") and code.message_positions() is none
}

test "a generator may make every word" {
  code = Code.parse_generator("11\n01")
  expect code.check_matrix() == rows("00")
  expect code.encode(bits("11")) == bits("10") and code.read_message(bits("11")) == bits("10")
}

test "a row that's zero or a sum of earlier rows is refused, if the matrix is well formed" {
  expect Code.parse_generator("1100\n0110\n1010\n0000") fails DependentRow { row: 3 }
  expect Code.parse_generator("0000\n1100") fails DependentRow { row: 1 }
  expect Code.parse_generator("1100\n1100\n110") fails :uneven_row(3)
  expect "{DependentRow { row: 3 }}" == "row 3 is zero or a sum of earlier rows"
}

test "a generator has the same forms and errors as a check matrix" {
  expect Code.parse_generator("\u{feff}1 1 0\r\n\n\t011\r001").generator() == rows("110 011 001")
  expect Code.parse_generator(" \n") fails :empty
  expect Code.from_generator([]) fails :empty
  expect Code.from_generator([[]]) fails :empty
  expect Code.parse_generator("101\n1 x 1") fails :not_a_bit(2, 2)
  expect Code.from_generator([[0, 0, 0], [0, 1, 2]]) fails :not_a_bit(2, 3)
}

fn is_sum_of(row: List<u8>, earlier: [List<u8>]) -> Bool { model.sums(earlier, row.size).has(row) }

test "the first row that adds no words is the one that's refused" (seed: Int) {
  matrix = draw.small_matrix(seed)
  for index, row in matrix {
    if is_sum_of(row, matrix[..index]) {
      expect Code.from_generator(matrix) fails DependentRow { row: index + 1 }
      return
    }
  }

  expect Code.from_generator(matrix) succeeds
}

test "a code has just the sums of its rows, each with its own message" (seed: Int) {
  generator = draw.small_generator(seed)
  code = Code.from_generator(generator)
  length = generator[0].size
  expect code.length() == length and code.dimension() == generator.size
  expect code.generator() == generator
  for message in model.all_words(generator.size) {
    word = model.sum_of_rows(generator, message, length)
    expect code.encode(message) == word and code.read_message(word) == message
  }

  (sums, checks) = (Set.of(model.sums(generator, length)), code.check_matrix())
  expect checks.size == max(length - generator.size, 1)
  for word in model.all_words(length) {
    expect code.has(word) == sums.has(word) and model.is_codeword(checks, word) == sums.has(word)
    if not sums.has(word) { expect code.read_message(word) fails :not_a_codeword }
  }
}

test "a generator of several machine words encodes and reads" (seed: Int) {
  var rng = random.new(seed)
  var generator: Matrix = draw.wide_matrix(edit rng, rng.between(2, 70), rng.between(0, 60))
  for index in 1..generator.size {
    earlier = generator[rng.below(index)]
    for at, bit in earlier { generator[index][at] ^= bit }
  }

  rng.shuffle(edit generator)
  code = Code.from_generator(generator)
  message = random_bits(edit rng, generator.size)
  word = model.sum_of_rows(generator, message, code.length())
  expect code.encode(message) == word and code.has(word) and code.read_message(word) == message
}

test "a generator whose plan is refused still encodes and reads" {
  code = Code.from_generator(codes.sent_twice(300))
  expect code.plan(no_tries) fails TooManyStates { .. }

  var rng = random.new(1)
  for message in draw.random_matrix(edit rng, 4, 300, 0.5) {
    expect code.encode(message) == message + message
    expect code.read_message(message + message) == message
  }
}
