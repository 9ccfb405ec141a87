// Times planning, decoding and counting, on codes from tiny to nearly the default limit.

import random
import trellis { Code }
import ./codes { Matrix }

fn measure(name: Str, matrix: Matrix) {
  code = Code.new(matrix)
  started = Clock.monotonic()
  plan = code.plan()
  planned = Clock.monotonic()
  var graph = plan.build(), rng = random.new(1)
  words = List.filled_by(4096, _ => List.filled_by(code.length(), _ => i32(rng.between(-999, 999))))
  repeats = 400_000_000 / (plan.states + 2000)

  // The total is printed so that the work can't be skipped, and so that builds can be compared.
  var total = 0
  built = Clock.monotonic()
  for turn in 0..repeats { total += graph.decode(words[turn % words.size]).best.score }
  decoded = Clock.monotonic()
  counts = graph.count_by_weight()
  counted = Clock.monotonic()

  distance = counts[1..].find_where(count => not count.is_zero()) else panic("a code of one word")
  micros = (decoded - built).float_seconds() * 1e6 / F64(repeats)
  Console.print(
    "{name} ({code.length()}, {code.dimension()}, {distance + 1}): {plan.states} states"
  )
  Console.print(
    "  plan {planned - started}, decode {micros.to_fixed(2)}us, count {counted - decoded}, total {total}"
  )
}

fn main() {
  measure("Hamming", codes.hamming(3))
  measure("Golay", codes.golay())
  measure("Hamming", codes.extended(codes.hamming(7)))
  measure("BCH", codes.cyclic(63, 0x1539))
  measure("BCH", codes.cyclic(127, 0x4377))
  measure("BCH", codes.cyclic(63, 0x782cf))
}
