import random
import trellis { Candidate, Code, DecodeError, Decoded }
import ../examples/codes { Matrix }
import ./draw
import ./helpers { build }
import ./model

fn expect_best_two(decoded: Decoded, matrix: Matrix, confidences: [i32], scores: [Int]) {
  var found: List<Candidate> = [decoded.best]
  if decoded.runner_up is some(second) {
    expect second.word != decoded.best.word
    found.push(second)
  }

  expect found.map(candidate => candidate.score) == scores
  for candidate in found {
    expect candidate.word.size == confidences.size and candidate.word.all(bit => bit <= 1)
    expect model.is_codeword(matrix, candidate.word)
    expect model.score(candidate.word, confidences) == candidate.score
  }
}

test "the two words are the best two of all the codewords" (seed: Int) {
  matrix = draw.small_matrix(seed)
  var graph = build(matrix), rng = random.stream(seed, 1)
  for _ in 0..4 {
    confidences = draw.random_confidences(edit rng, matrix[0].size)
    scores = model.two_best_scores(matrix, confidences)
    expect_best_two(graph.decode(confidences), matrix, confidences, scores)
  }
}

test "longer and wider codes agree with a plain decoder" (seed: Int) {
  var rng = random.new(seed)
  matrix =
    draw.random_matrix(edit rng, rng.between(4, 8), rng.between(12, 80), 0.1 + rng.float() / 2.0)
  confidences = draw.random_confidences(edit rng, matrix[0].size)
  var graph = build(matrix)
  scores = model.two_best_scores_by_syndrome(matrix, confidences)
  expect_best_two(graph.decode(confidences), matrix, confidences, scores)
}

test "one sure bit outweighs two doubtful ones" {
  var graph = Code.parse("110\n011").plan().build()
  expect graph.decode([2, -9, 3]) == Decoded {
    best: Candidate { word: [1, 1, 1], score: 4 },
    runner_up: Candidate { word: [0, 0, 0], score: -4 },
  }
}

test "equal scores show a tie" {
  code = Code.new(codes.golay())
  confidences = List.filled(4, i32(-1)) + List.filled(20, i32(1))
  expect model.sums(code.generator(), 24).count(word => model.score(word, confidences) == 16) == 6

  var graph = build(codes.golay())
  expect_best_two(graph.decode(confidences), codes.golay(), confidences, [16, 16])
}

test "a code with one codeword has no runner-up" {
  var graph = Code.parse("10\n11").plan().build()
  expect graph.decode([-5, -7])
    == Decoded { best: Candidate { word: [0, 0], score: -12 }, runner_up: none }
}

test "scores are exact up to the limit on confidences, and refused past it" {
  matrix: Matrix = [[1, 1, 0], [0, 1, 1]]
  var graph = build(matrix)
  confidences = [i32(each(-1, 1)) * 0x7fff_fffd, i32(each(-1, 1)), i32(each(-1, 1))]
  scores = model.two_best_scores(matrix, confidences)
  expect_best_two(graph.decode(confidences), matrix, confidences, scores)
  expect graph.decode([0x7fff_ffff, 0, -1]) fails :too_confident
  expect graph.decode([0, i32.min_value(), 0]) fails :too_confident
}

test "there has to be one confidence for each bit" {
  var graph = Code.parse("111").plan().build()
  expect graph.decode([]) fails :wrong_length(0, 3)
  expect graph.decode([1, 2, 3, 4]) fails :wrong_length(4, 3)
}

test "a candidate prints as its bits and its score" {
  expect "{Candidate { word: [1, 0, 0], score: -4 }}" == "100 (score -4)"
}

test "a refusal says what was wrong with the confidences" {
  expect "{DecodeError.wrong_length(4, 3)}" == "got 4 confidences for a code of 3 bits"
  expect "{DecodeError.too_confident}"
    == "the confidences' magnitudes add up to more than 2147483647"
}
