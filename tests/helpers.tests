// Codes, known answers and short ways to write values, which several files of tests use.

import big { Nat }
import trellis { Code, Options, Trellis }
import ../examples/codes { Matrix }

// A test runs once in the order of the columns, and once after a short search for a better one.
pub fn build(matrix: Matrix) -> Trellis {
  Code.new(matrix).plan(Options { order_tries: each(0, 100) }).build()
}

pub fn sent_twice(half: Size, unchecked: Size = 0) -> Code {
  Code.new(codes.sent_twice(half, unchecked))
}

pub fn nat(number: Int) -> Nat { Nat.from_u64(u64(number)) }

pub fn bits(text: Str) -> List<u8> { text.bytes.map(symbol => symbol - '0') }

pub fn rows(text: Str) -> Matrix { text.words().map(row => bits(row)) }

// The code in README.md.
pub fn hamming() -> Code { Code.parse("1101100\n1011010\n0111001") }

// The code in examples/demo.stet.
pub fn demo_code() -> Code {
  Code.parse("""
    1011001011001000
    0110100110100100
    1100011100010010
    0011110001010001
    1001100100111000
    0101010010011100
    1111111111111111
    """)
}

// The word for 101100111000 under `codes.golay_generator()`, received with three bits wrong.
pub const noisy_golay_word: List<i32> = [
  1, 10, 10, -10, 10, -2, -10, -10, 10, 10, -10, 3, 10, 10, 10, 10, -10, -4, 10, -10, 10, 10, 10,
]

// The published counts by weight of `codes.golay()`.
pub fn golay_counts() -> List<Nat> {
  published = Map.of_pairs([(0, 1), (8, 759), (12, 2576), (16, 759), (24, 1)])
  List.filled_by(25, weight => nat(published.get(weight) else 0))
}
