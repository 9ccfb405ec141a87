// Matrices of some well-known codes, for the examples and the tests. They're checks, unless their
// comments say otherwise.

pub type Matrix = List<List<u8>>

// Corrects one error in 2^height - 1 bits. The columns are the numbers from 1 up.
pub fn hamming(height: Size) -> Matrix {
  List.filled_by(height, row => List.filled_by((1 << height) - 1, at => u8(((at + 1) >> row) & 1)))
}

// The cyclic code with this generator polynomial. Column i is the remainder of x^i.
pub fn cyclic(length: Size, generator: u64) -> Matrix {
  degree = generator.bit_width() - 1
  var rows = List.filled(degree, List<u8>()), remainder: u64 = 1
  for _ in 0..length {
    for power in 0..degree { rows[power].push(u8((remainder >> power) & 1)) }
    remainder <<= 1
    if remainder >> degree != 0 { remainder ^= generator }
  }

  rows
}

// The generator matrix whose rows are this pattern, starting at each position where it fits.
pub fn shifts(length: Size, pattern: [u8]) -> Matrix {
  require pattern.size <= length

  spare = length - pattern.size
  List.filled_by(
    spare + 1,
    row => List.filled(row, u8(0)) + pattern + List.filled(spare - row, u8(0)),
  )
}

// A generator matrix that sends two bits for each one of the message. Row i has this pattern,
// starting at 2i.
pub fn convolutional(length: Size, pattern: [u8]) -> Matrix {
  shifts(length, pattern).chunks(2).map(pair => pair[0])
}

// A generator matrix of the convolutional code (7, 5), with one output stream after the other.
pub fn two_streams(dimension: Size) -> Matrix {
  stream = dimension + 2
  List.filled_by(dimension, row => List.filled_by(2 * stream, at => {
    u8(Int([0, 1, 2, stream, stream + 2].has(at - row)))
  }))
}

// Adds a bit that makes the weight of every word even.
pub fn extended(matrix: Matrix) -> Matrix {
  var rows = matrix.map(row => row + [0])
  rows.push(List.filled(rows[0].size, u8(1)))
  rows
}

// The extended Golay code, which has 24 bits and dimension 12.
pub fn golay() -> Matrix { extended(cyclic(23, 0xc75)) }

// A generator matrix of the Golay code that isn't extended, which has 23 bits.
pub fn golay_generator() -> Matrix { shifts(23, [1, 0, 1, 0, 1, 1, 1, 0, 0, 0, 1, 1]) }

// The Reed-Muller code of 2^variables bits whose checks are the products of up to `degree`
// variables. With 6 and 2, it has 64 bits and dimension 42.
pub fn reed_muller(variables: Size, degree: Size) -> Matrix {
  products = List.filled_by(1 << variables, product => product)
  products
    .filter(product => u64(product).count_ones() <= degree)
    .map(product => List.filled_by(1 << variables, at => u8(Int(at & product == product))))
}

// Each word is a half that's sent twice, so the layer between them has to remember the whole half.
// It may start with some bits that no check touches.
pub fn sent_twice(half: Size, unchecked: Size = 0) -> Matrix {
  rows = List.filled_by(half, row => List.filled_by(2 * half, at => u8(Int(at % half == row))))
  rows.map(row => List.filled(unchecked, u8(0)) + row)
}

// Sends the first bit of each of `count` blocks, then the second of each, and so on.
pub fn interleaved(block: Matrix, count: Size) -> Matrix {
  var rows = Matrix()
  for index in 0..count {
    for row in block {
      rows.push(List.filled_by(row.size * count, at => if at % count == index {
        row[at / count]
      } else {
        0
      }))
    }
  }

  rows
}
