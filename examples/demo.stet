// Measures a homemade code, counts its words, and sends some through noise to show what soft
// decoding gains over deciding each bit first.

import random
import trellis { Code, Options, Trellis }

const matrix = """
  1 0 1 1 0 0 1 0 1 1 0 0 1 0 0 0
  0 1 1 0 1 0 0 1 1 0 1 0 0 1 0 0
  1 1 0 0 0 1 1 1 0 0 0 1 0 0 1 0
  0 0 1 1 1 1 0 0 0 1 0 1 0 0 0 1
  1 0 0 1 1 0 0 1 0 0 1 1 1 0 0 0
  0 1 0 1 0 1 0 0 1 0 0 1 1 1 0 0
  1 1 1 1 1 1 1 1 1 1 1 1 1 1 1 1
  """

const words_sent = 2000

fn main() {
  code = Code.parse(matrix)
  plan = code.plan()
  Console.print("The code has {code.length()} bits and 2^{code.dimension()} words.")
  as_written = code.plan(Options { order_tries: 0 }).states
  Console.print("Its trellis has {as_written} states as written, and {plan.states} in this order:")
  Console.print("  {plan.order()}")
  Console.print(
    "Decoding needs {plan.decoding_bytes()} bytes, and counting {plan.counting_bytes()}."
  )

  var graph = plan.build()
  for weight, count in graph.count_by_weight() {
    if not count.is_zero() { Console.print("  weight {weight}: {count}") }
  }

  send_through_noise(edit graph, code.length())
}

fn send_through_noise(edit graph: Trellis, length: Size) {
  var rng = random.new(1), soft_errors = 0, hard_errors = 0
  for _ in 0..words_sent {
    // The best word for random confidences is a random codeword.
    sent = graph.decode(List.filled_by(length, _ => i32(rng.between(-9999, 9999)))).best.word

    // A 0 is sent as +1 and a 1 as -1. Scaling all the confidences alike doesn't change which word
    // is best, so floats are scaled up until rounding them loses nothing that matters.
    received = sent.map(bit => 1.0 - 2.0 * F64(bit) + 0.55 * rng.normal())
    soft = received.map(level => i32((level * 1e6).round().to_int() else panic("noise is finite")))
    hard = soft.map(confidence => confidence.sign())
    soft_errors += Int(graph.decode(soft).best.word != sent)
    hard_errors += Int(graph.decode(hard).best.word != sent)
  }

  Console.print("Of {words_sent} noisy words, {hard_errors} were decoded wrongly from hard bits,")
  Console.print("and {soft_errors} from confidences.")
}
