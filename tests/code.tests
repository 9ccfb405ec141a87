import random
import trellis { Code, MatrixError }
import ./draw
import ./helpers { rows }
import ./model

test "a code has just the words that meet every check" (seed: Int) {
  matrix = draw.small_matrix(seed)
  code = Code.new(matrix)
  codewords = model.codewords(matrix)
  expect code.length() == matrix[0].size
  expect 1 << code.dimension() == codewords.size
  expect model.all_words(code.length()).filter(word => code.has(word)) == codewords
}

test "a code of several machine words has its codewords, and no word near one" (seed: Int) {
  var rng = random.new(seed)
  (height, middle) = (rng.between(1, 40), rng.between(0, 120))
  matrix = draw.wide_matrix(edit rng, height, middle)
  code = Code.new(matrix)
  expect code.dimension() == height + middle

  var word = draw.random_wide_codeword(edit rng, matrix)
  expect code.has(word)
  for _ in 0..4 {
    word[rng.below(word.size)] ^= 1
    expect code.has(word) == model.is_codeword(matrix, word)
  }
}

test "a matrix that's written out as text reads back as the same code" (seed: Int) {
  matrix = draw.small_matrix(seed)
  var text = "", rng = random.stream(seed, 1)
  for row in matrix {
    for bit in row { text.add("{bit}" + ["", " ", "\t"][rng.below(3)]) }
    text.add(["\n", "\r\n", "\n \n"][rng.below(3)])
  }

  code = Code.parse(text)
  expect model.all_words(matrix[0].size).filter(word => code.has(word)) == model.codewords(matrix)
}

test "text can have spaces, blank lines and rows that repeat others" {
  code = Code.parse("1 1 0\r\n\n\t011\n101\n")
  expect code.length() == 3 and code.dimension() == 1
  expect code.has([1, 1, 1]) and not code.has([1, 1, 0])
}

test "a row can end with a carriage return alone, or with a form feed" {
  ending = each("\r", "\u{c}")
  code = Code.parse("110{ending}011{ending}")
  expect code.length() == 3 and code.dimension() == 1
  expect code.has([1, 1, 1])
}

// Two rows that were read as one would make a valid matrix for some other code.
fn expect_rows_stay_apart(between: Char) {
  text = "110{between}011"
  match between {
    '0' | '1' => expect Code.parse(text).length() == 7
    ' ' | '\t' => expect Code.parse(text).length() == 6
    '\n' | '\r' | '\u{c}' => expect Code.parse(text).length() == 3
    else => expect Code.parse(text) fails :not_a_bit(1, 4)
  }
}

test "only spaces and tabs are skipped between bits, out of all of ASCII and Latin-1" {
  expect_rows_stay_apart(Char.of(u32(each(0..256))) else panic("it isn't a surrogate"))
}

test "that holds for any other character" (between: Char) { expect_rows_stay_apart(between) }

test "a byte order mark is skipped at the start of the text" {
  expect Code.parse("\u{feff}110\n011").has([1, 1, 1])
}

test "a list of the wrong length, or with other numbers, isn't a codeword" {
  code = Code.parse("110")
  expect not code.has([0, 0]) and not code.has([0, 0, 0, 0]) and not code.has([0, 0, 2])
}

test "a bad matrix is refused, with the place that's wrong" {
  expect Code.parse(" \n") fails :empty
  expect Code.new([[]]) fails :empty
  expect Code.parse("101\n\n10") fails :uneven_row(2)
  expect Code.parse("101\n1 x 1") fails :not_a_bit(2, 2)
  expect Code.new([[0, 1, 2]]) fails :not_a_bit(1, 3)
}

test "text is read to its end before its rows are compared, and lists are judged row by row" {
  text = "101\n10\n1x1"
  expect Code.parse(text) fails error and "{error}" == "row 3, column 2 isn't 0 or 1"
  expect Code.parse_generator(text) fails error and "{error}" == "row 3, column 2 isn't 0 or 1"

  (matrix, refusal) = each(
    (rows("101 10 121"), "row 2 isn't as long as the first row"),
    (rows("101 12"), "row 2, column 2 isn't 0 or 1"),
  )

  expect Code.new(matrix) fails error and "{error}" == refusal
  expect Code.from_generator(matrix) fails error and "{error}" == refusal
}

test "a matrix's errors are worded for the person who typed it" {
  expect "{MatrixError.empty}" == "the matrix needs at least one row and one column"
  expect "{MatrixError.uneven_row(2)}" == "row 2 isn't as long as the first row"
  expect "{MatrixError.not_a_bit(2, 5)}" == "row 2, column 5 isn't 0 or 1"
}
