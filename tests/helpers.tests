import trellis { Code, Options, Trellis }
import ./model { Matrix }

// A test runs once in the matrix's own order, and once after a short search for a better one.
pub fn build(matrix: Matrix) -> Trellis {
  Code.new(matrix).plan(Options { order_tries: each(0, 100) }).build()
}
