// Measures a homemade code, counts its words, and sends messages through noise to show what soft
// decoding gains over deciding each bit first.

import random
import trellis { Code, Options, Trellis }

const matrix = """
  1 0 1 1 0 0 1 0 1 1 0 0 1 0 0 0
  0 1 1 0 1 0 0 1 1 0 1 0 0 1 0 0
  1 1 0 0 0 1 1 1 0 0 0 1 0 0 1 0
  0 0 1 1 1 1 0 0 0 1 0 1 0 0 0 1
  1 0 0 1 1 0 0 1 0 0 1 1 1 0 0 0
  0 1 0 1 0 1 0 0 1 0 0 1 1 1 0 0
  1 1 1 1 1 1 1 1 1 1 1 1 1 1 1 1
  """

const messages_sent = 2000

fn main() {
  code = Code.parse(matrix)
  plan = code.plan()
  Console.print("The code has {code.length()} bits and 2^{code.dimension()} words.")
  if code.message_positions() is some(positions) {
    Console.print("A message's bits go at {positions}.")
  }

  as_written = code.plan(Options { order_tries: 0 }).states
  Console.print("Its trellis has {as_written} states as written, and {plan.states} in this order:")
  Console.print("  {plan.order()}")
  Console.print(
    "Decoding needs {plan.decoding_bytes()} bytes, and counting {plan.counting_bytes()}."
  )

  var graph = plan.build()
  for weight, count in graph.count_by_weight() {
    if not count.is_zero() { Console.print("  weight {weight}: {count}") }
  }

  send_through_noise(code, edit graph)
}

fn send_through_noise(code: Code, edit graph: Trellis) {
  var rng = random.new(1), soft_errors = 0, hard_errors = 0
  for _ in 0..messages_sent {
    message = List.filled_by(code.dimension(), _ => u8(rng.below(2)))
    sent = code.encode(message)

    // A 0 is sent as +1 and a 1 as -1. Scaling all the confidences alike doesn't change which word
    // is best, so floats are scaled up until rounding them loses nothing that matters.
    received = sent.map(bit => 1.0 - 2.0 * F64(bit) + 0.55 * rng.normal())
    soft = received.map(level => i32((level * 1e6).round().to_int() else panic("noise is finite")))
    hard = soft.map(confidence => confidence.sign())
    soft_errors += Int(graph.decode_messages(soft).best.message != message)
    hard_errors += Int(graph.decode_messages(hard).best.message != message)
  }

  Console.print("Of {messages_sent} noisy messages, {hard_errors} came back wrong from hard bits,")
  Console.print("and {soft_errors} from confidences.")
}
