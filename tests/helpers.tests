import big { Nat }
import trellis { Code, Options, Trellis }
import ./model { Matrix }

// A test runs once in the matrix's own order, and once after a short search for a better one.
pub fn build(matrix: Matrix) -> Trellis {
  Code.new(matrix).plan(Options { order_tries: each(0, 100) }).build()
}

// Each word is a half that's sent twice, so the layer between them has to remember the whole half.
// It may start with some bits that no check touches.
pub fn sent_twice(half: Size, unchecked: Size = 0) -> Code {
  rows = List.filled_by(half, row => List.filled_by(2 * half, at => u8(Int(at % half == row))))
  Code.new(rows.map(row => List.filled(unchecked, u8(0)) + row))
}

pub fn nat(number: Int) -> Nat { Nat.from_u64(u64(number)) }
