import random
import trellis { Code, DecodedMessages, MessageCandidate, Options }
import ../examples/codes
import ./common { no_tries, random_order }
import ./draw
import ./helpers { bits, hamming, noisy_golay_word }
import ./model

fn decode(code: Code, confidences: [i32]) -> DecodedMessages {
  var graph = code.plan(each(no_tries, Options {})).build()
  graph.decode_messages(confidences)
}

fn candidate(message: Str, word: Str, score: Int) -> MessageCandidate {
  MessageCandidate { message: bits(message), word: bits(word), score }
}

test "decoding gives the messages of the best two words" {
  decoded = decode(hamming(), [-9, 7, 1, 8, -6, 2, 5])
  expect decoded.best == candidate("1000", "1000110", 34)
  expect decoded.runner_up == candidate("1010", "1010101", 26)
}

test "with other positions, the same words have other messages" {
  decoded = decode(hamming().with_message_positions([6, 0, 5, 2]), [-9, 7, 1, 8, -6, 2, 5])
  expect decoded.best == candidate("0110", "1000110", 34)
  expect decoded.runner_up == candidate("1101", "1010101", 26)
}

test "the Golay code gets its message back through three errors" {
  code = Code.from_generator(codes.golay_generator())
  decoded = decode(code, noisy_golay_word)
  expect decoded.best == candidate("101100111000", "10010011001100001001000", 180)
  expect decoded.runner_up?.message == bits("000100100100") and decoded.runner_up?.score == 140
}

test "a convolutional code of 1,000 bits gets its message back through two errors" {
  set_time_limit(120s)
  code = Code.from_generator(codes.convolutional(1000, bits("11010011111011")))
  message = List.filled_by(494, at => u8(Int(at is 0 | 1 | 493)))
  word = bits("1110011100010111" + "0".repeat(970) + "11010011111011")
  expect code.encode(message) == word and code.read_message(word) == message

  var confidences = word.map(bit => 5 - 10 * i32(bit))
  for at in [3, 500] { confidences[at] = -confidences[at] }
  decoded = decode(code, confidences)
  expect decoded.best == MessageCandidate { message, word, score: 4980 }
  expect decoded.runner_up?.score == 4900
}

test "at dimension 0, there's the empty message and no runner-up" {
  expect decode(Code.parse("10\n01"), [-3, 1])
    == DecodedMessages { best: candidate("", "00", -2), runner_up: none }
}

test "the words and scores are those of plain decoding, and each message is its word's" (
  seed: Int,
) {
  generator = draw.small_generator(seed)
  length = generator[0].size
  var rng = random.stream(seed, 1)
  positions = model.free_positions(model.sums(generator, length), random_order(edit rng, length))
  by_rows = Code.from_generator(generator)
  code = each(by_rows, by_rows.with_message_positions(positions), Code.new(by_rows.check_matrix()))

  var graph = code.plan(Options { order_tries: each(0, 100) }).build()
  confidences = List.filled_by(length, _ => i32(rng.between(-3, 3)))
  (plain, decoded) = (graph.decode(confidences), graph.decode_messages(confidences))
  second = decoded.runner_up else panic("a generator has a row")
  expect decoded.best.score
    == model.sums(generator, length).map(word => model.score(word, confidences)).max()
  expect decoded.best.word == plain.best.word and decoded.best.score == plain.best.score
  expect second.word == plain.runner_up?.word and second.score == plain.runner_up?.score
  for found in [decoded.best, second] { expect code.encode(found.message) == found.word }
}

test "the refusals are those of plain decoding" {
  expect decode(Code.parse("111"), [1, 2, 3, 4]) fails :wrong_length(4, 3)
  expect decode(Code.parse("111"), [0x7fff_ffff, 0, -1]) fails :too_confident
}

test "a candidate prints as its message, its word and its score" {
  expect "{candidate("10", "101", -4)}" == "10 (word 101, score -4)"
}
