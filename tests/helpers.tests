import big { Nat }
import trellis { Code, Options, Trellis }
import ../examples/codes
import ./model { Matrix }

// A test runs once in the matrix's own order, and once after a short search for a better one.
pub fn build(matrix: Matrix) -> Trellis {
  Code.new(matrix).plan(Options { order_tries: each(0, 100) }).build()
}

pub fn sent_twice(half: Size, unchecked: Size = 0) -> Code {
  Code.new(codes.sent_twice(half, unchecked))
}

pub fn nat(number: Int) -> Nat { Nat.from_u64(u64(number)) }
