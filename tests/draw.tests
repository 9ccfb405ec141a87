// Random matrices, codewords and confidences for the tests.

import random
import trellis
import ../examples/codes { Matrix }
import ./common { random_bits, random_order }
import ./model

// Sparse matrices have empty rows and columns, checks on one bit and repeated rows. Dense ones have
// wide trellises.
pub fn small_matrix(seed: Int) -> Matrix {
  var rng = random.new(seed)
  length = rng.between(1, 11)
  density = [0.15, 0.3, 0.5, 0.5, 0.8][rng.below(5)]
  random_matrix(edit rng, rng.between(1, length / 2 + 3), length, density)
}

pub fn random_matrix(edit rng: random.Rng, height: Size, length: Size, density: F64) -> Matrix {
  List.filled_by(height, _ => List.filled_by(length, _ => u8(Int(rng.chance(density)))))
}

// Each check has one of the first `height` bits, some of the `middle` bits and one of the last
// `height`. So all the checks are open in the middle, and they close in a random order.
pub fn wide_matrix(edit rng: random.Rng, height: Size, middle: Size) -> Matrix {
  closing = random_order(edit rng, height)
  middles = random_matrix(edit rng, height, middle, 0.5)
  List.filled_by(height, row => unit(height, row) + middles[row] + unit(height, closing[row]))
}

fn unit(length: Size, one_at: Size) -> List<u8> {
  List.filled_by(length, at => u8(Int(at == one_at)))
}

// Starts from any word, and mends each unmet check of a `wide_matrix` by the bit that only it has.
pub fn random_wide_codeword(edit rng: random.Rng, matrix: Matrix) -> List<u8> {
  var word = random_bits(edit rng, matrix[0].size)
  for at, row in matrix {
    if not model.is_codeword([row], word) { word[at] ^= 1 }
  }

  word
}

// Draws sparse or dense rows, and keeps those that aren't sums of the ones before.
pub fn small_generator(seed: Int) -> Matrix {
  var rng = random.new(seed), generator = Matrix()
  length = rng.between(1, 10)
  density = [0.15, 0.3, 0.5, 0.5, 0.8][rng.below(5)]
  while generator.is_empty() {
    for row in random_matrix(edit rng, rng.between(1, length), length, density) {
      if not model.sums(generator, length).has(row) { generator.push(row) }
    }
  }

  generator
}

// A small range gives many ties and erasures, and the largest comes near the limit.
pub fn random_confidences(edit rng: random.Rng, length: Size) -> List<i32> {
  most = [1, 5, 1000, trellis.max_total_confidence / length][rng.below(4)]
  List.filled_by(length, _ => i32(rng.between(-most, most)))
}
