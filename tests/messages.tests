import random
import trellis { Code, EncodeError, ReadError, TooManyStates }
import ../examples/codes
import ./common { column_order, no_tries }
import ./draw
import ./helpers { bits, demo_code, hamming, sent_twice }
import ./model

test "the Hamming code carries its message in its first four bits" {
  code = hamming()
  expect code.message_positions() == [0, 1, 2, 3]
  expect code.encode(bits("1011")) == bits("1011010")
  expect code.read_message(bits("1011010")) == bits("1011")
}

test "a position that's fixed by those to its left is passed over" {
  expect demo_code().message_positions() == [0, 1, 2, 3, 4, 6, 7, 8, 9]
  expect demo_code().encode(bits("101100111")) == bits("1011000111111010")
  expect Code.parse("11000\n00100\n01011").message_positions() == [0, 3]
}

test "each codeword is the word of the message at its positions, and no other word is read" (
  seed: Int,
) {
  matrix = draw.small_matrix(seed)
  code = Code.new(matrix)
  positions = model.free_positions(model.codewords(matrix), column_order(code.length()))
  expect code.message_positions() == positions
  for word in model.all_words(code.length()) {
    if model.is_codeword(matrix, word) {
      message = model.bits_at(word, positions)
      expect code.encode(message) == word and code.read_message(word) == message
    } else {
      expect code.read_message(word) fails :not_a_codeword
    }
  }
}

test "a code of several machine words encodes and reads" (seed: Int) {
  var rng = random.new(seed)
  (height, middle) = (rng.between(1, 70), rng.between(0, 120))
  matrix = draw.wide_matrix(edit rng, height, middle)
  word = draw.random_wide_codeword(edit rng, matrix)
  expect Code.new(matrix).encode(word[..height + middle]) == word
  expect Code.new(matrix).read_message(word) == word[..height + middle]
}

// A word with few ones is worked out in another way, until it gains too many.
test "a message with any number of ones has its word, at any length" (seed: Int) {
  var rng = random.new(seed)
  length = 64 * rng.between(1, 3) + rng.between(-1, 1)
  matrix = draw.random_matrix(edit rng, rng.between(1, 40), length, [0.02, 0.1, 0.5][rng.below(3)])
  code = Code.new(matrix)
  (positions, generator) =
    (code.message_positions() else panic("it's from checks"), code.generator())
  by_rows = Code.from_generator(generator)
  var message = List.filled(code.dimension(), u8(0))
  for _ in 0..10 {
    word = code.encode(message)
    expect model.is_codeword(matrix, word) and model.bits_at(word, positions) == message
    expect code.read_message(word) == message and by_rows.read_message(word) == message
    message[rng.below(message.size)] = 1
  }
}

fn with_ones_at(ones: [Size], length: Size) -> List<u8> {
  List.filled_by(length, at => u8(Int(ones.has(at))))
}

// At this length, five ones are few. These messages start with five, six and seven.
test "a long Hamming code has the same words on both sides of having few ones" {
  by_checks = Code.new(codes.hamming(9))
  by_rows = Code.from_generator(by_checks.generator())
  cases: List<(List<Size>, List<Size>)> = [
    ([0, 1, 2, 3, 4], [509, 510]),
    ([0, 1, 2, 3, 4, 5], [506, 508, 509, 510]),
    ([0, 1, 2, 3, 4, 5, 6], []),
  ]

  for (ones, parity_ones) in cases {
    (message, word) = (with_ones_at(ones, 502), with_ones_at(ones + parity_ones, 511))
    for code in [by_checks, by_rows] {
      expect code.encode(message) == word and code.read_message(word) == message
    }
  }
}

test "at dimension 0, the empty message has the zero word" {
  code = Code.parse("10\n01")
  expect code.dimension() == 0 and code.message_positions() == List<Size>()
  expect code.encode([]) == bits("00") and code.read_message(bits("00")).is_empty()
}

test "a code whose plan is refused still encodes and reads" {
  code = sent_twice(300)
  expect code.plan(no_tries) fails TooManyStates { .. }

  var rng = random.new(1)
  for message in draw.random_matrix(edit rng, 4, 300, 0.5) {
    expect code.encode(message) == message + message
    expect code.read_message(message + message) == message
  }
}

test "a wrong length is refused first, then a value that isn't a bit, and then a wrong word" {
  code = hamming()
  expect code.encode([1, 0, 2]) fails :wrong_length(3, 4)
  expect code.encode([1, 0, 1, 1, 0]) fails :wrong_length(5, 4)
  expect code.encode([1, 0, 2, 0]) fails :not_a_bit(2)
  expect code.read_message([1, 0, 2]) fails :wrong_length(3, 7)
  expect code.read_message(bits("10001100")) fails :wrong_length(8, 7)
  expect code.read_message([1, 0, 0, 0, 1, 255, 2]) fails :not_a_bit(5)
  expect code.read_message(bits("1000111")) fails :not_a_codeword
}

test "a refusal says what was wrong with the message or the word" {
  expect "{EncodeError.wrong_length(3, 4)}" == "the message has 3 bits, but needs 4"
  expect "{EncodeError.not_a_bit(2)}" == "position 2 of the message isn't 0 or 1"
  expect "{ReadError.wrong_length(1, 7)}" == "the word has 1 bit, but needs 7"
  expect "{ReadError.not_a_bit(5)}" == "position 5 of the word isn't 0 or 1"
  expect "{ReadError.not_a_codeword}" == "the word isn't a codeword"
  expect hamming().encode([1]) fails error and "{error}" == "the message has 1 bit, but needs 4"
}
