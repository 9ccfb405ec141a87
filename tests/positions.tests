import random
import sim
import trellis { Code, Options, PositionError }
import ../examples/codes
import ./common { random_order }
import ./draw
import ./helpers { bits, demo_code, hamming }
import ./model

test "positions can be chosen in any order, and the first code stays as it was" {
  code = hamming()
  chosen = code.with_message_positions([6, 0, 5, 2])
  expect chosen.message_positions() == [6, 0, 5, 2]
  expect chosen.encode(bits("1011")) == bits("0010011")
  expect code.encode(bits("1011")) == bits("1011010")
}

test "a list is refused for its size, or else for its first bad position" {
  expect hamming().with_message_positions([0, 1, 2]) fails :wrong_count(3, 4)
  expect hamming().with_message_positions([9, 0, 1, 2, 3]) fails :wrong_count(5, 4)
  expect hamming().with_message_positions([6, 5, 4, 3]) fails :fixed(3)
  expect hamming().with_message_positions([0, 0, 1, 7]) fails :repeated(0)
  expect hamming().with_message_positions([0, 7, 1, 1]) fails :outside(7)
  expect demo_code().with_message_positions([0, 1, 2, 3, 4, 5, 6, 7, 8]) fails :fixed(5)
  expect Code.parse("100").with_message_positions([0, each(0, 3)]) fails :fixed(0)

  far = each(-1, Int.min_value(), Int.max_value())
  expect hamming().with_message_positions([0, far, 1, 2]) fails :outside(far)
}

// Judges each position in turn, by comparing the words themselves.
fn first_refusal(words: [List<u8>], positions: [Int]) -> PositionError? {
  var taken = List<Size>()
  for position in positions {
    if position < 0 or position >= words[0].size { return :outside(position) }
    if taken.has(position) { return :repeated(position) }
    if model.is_fixed(words, taken, position) { return :fixed(position) }
    taken.push(position)
  }

  none
}

test "any list of the right size is judged as it would be by trying every word" (seed: Int) {
  matrix = draw.small_matrix(seed)
  (code, words) = (Code.new(matrix), model.codewords(matrix))
  var rng = random.stream(seed, 1)
  for _ in 0..4 {
    positions: List<Int> = random_order(edit rng, code.length())[..code.dimension()]
      .map(position => if rng.chance(0.2) { rng.between(-1, code.length()) } else { position })
    if first_refusal(words, positions) is some(refusal) {
      expect code.with_message_positions(positions) fails refusal
    } else {
      expect code.with_message_positions(positions) succeeds
    }
  }
}

test "a code with chosen positions has the same words, each with its message there" (seed: Int) {
  matrix = draw.small_matrix(seed)
  words = model.codewords(matrix)
  var code = Code.new(matrix), rng = random.stream(seed, 1)
  for _ in 0..2 {
    positions = model.free_positions(words, random_order(edit rng, code.length()))
    code = code.with_message_positions(positions)
    expect code.message_positions() == positions
    expect model.all_words(code.length()).filter(word => code.has(word)) == words
    for word in words {
      message = model.bits_at(word, positions)
      expect code.encode(message) == word and code.read_message(word) == message
    }
  }
}

test "choosing positions changes no plan, count or decoded word, even in a tie" (seed: Int) {
  matrix = draw.small_matrix(seed)
  code = Code.new(matrix)
  var rng = random.stream(seed, 1)
  positions = model.free_positions(model.codewords(matrix), random_order(edit rng, code.length()))
  options = Options { order_tries: each(0, 100) }
  var before = code.plan(options).build()
  var after = code.with_message_positions(positions).plan(options).build()
  expect after.plan.order() == before.plan.order() and after.plan.widths == before.plan.widths
  expect after.count_by_weight() == before.count_by_weight()

  confidences = List.filled_by(code.length(), _ => i32(rng.between(-1, 1)))
  expect after.decode(confidences) == before.decode(confidences)
}

test "a frame of 1,500 bytes gets its CRC-8, in under 4 MiB" {
  matrix = codes.cyclic(12_008, 0x107)
  positions = List.filled_by(12_000, at => 12_007 - at)
  message = List.filled_by(12_000, at => u8(((at / 8 % 256) >> (7 - at % 8)) & 1))

  // This counts what was freed too, so it's more than is ever held at once.
  var word = List<u8>(), read_back = List<u8>()
  allocated = sim.bytes_allocated(() => {
    code = Code.new(matrix).with_message_positions(positions)
    word = code.encode(message)
    read_back = code.read_message(word)
  })

  expect word.reversed() == message + bits("01000001")
  expect read_back == message
  expect allocated < 4 << 20
}

test "a refusal says what was wrong with the positions" {
  expect "{PositionError.wrong_count(3, 4)}" == "got 3 positions for a code that needs 4"
  expect "{PositionError.outside(7)}" == "position 7 is outside the word"
  expect "{PositionError.repeated(0)}" == "position 0 is repeated"
  expect "{PositionError.fixed(3)}" == "position 3 is fixed by those listed before it"
  expect hamming().with_message_positions([0]) fails error
    and "{error}" == "got 1 position for a code that needs 4"
}
