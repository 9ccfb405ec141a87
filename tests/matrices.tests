import random
import trellis { Code }
import ./common { random_order }
import ./draw
import ./helpers { hamming, rows }
import ./model

test "a generator's row is the word for one message bit" {
  expect hamming().generator() == rows("1000110 0100101 0010011 0001111")
  expect Code.parse("11000\n00100\n01011").generator() == rows("11001 00011")
  expect Code.parse("10\n01").generator().is_empty()
}

test "a code with no checks gives one row of zeros" {
  expect Code.parse("000\n000").check_matrix() == rows("000")
}

test "the generator and the check matrix describe the code that gave them" (seed: Int) {
  matrix = draw.small_matrix(seed)
  (length, words) = (matrix[0].size, model.codewords(matrix))
  var code = Code.new(matrix), rng = random.stream(seed, 1)
  if each(false, true) {
    code = code.with_message_positions(model.free_positions(words, random_order(edit rng, length)))
  }

  generator = code.generator()
  expect 1 << generator.size == words.size
  for word in words {
    expect model.sum_of_rows(generator, code.read_message(word), length) == word
  }

  // Only independent rows could leave so few words.
  expect model.codewords(code.check_matrix()) == words
  expect code.check_matrix().size == max(length - generator.size, 1)
}
