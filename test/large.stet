// Checks optimized code, with its real vector instructions, on a trellis near the default limit.
// The code has only a million codewords, so they can all be tried.

import big { Nat }
import random
import trellis { Code, Options }
import ./mismatch { Mismatch }

const length = 41
const dimension = 20

// A word is packed into a number here, with its first bit lowest.
fn unpack(word: u64) -> List<u8> { List.filled_by(length, at => u8((word >> at) & 1)) }

fn score(word: u64, confidences: [i32]) -> Int {
  var total = 0
  for at, confidence in confidences { total += confidence * (1 - 2 * Int((word >> at) & 1)) }
  total
}

fn main() {
  // Each of the last bits is the parity of a random choice of the first ones.
  var rng = random.new(7)
  choices = List.filled_by(length - dimension, _ => u64(rng.below(1 << dimension)))
  matrix = List.filled_by(choices.size, row => unpack(choices[row] | (u64(1) << (dimension + row))))
  codewords = List.filled_by(1 << dimension, message => {
    var word = u64(message)
    for row, choice in choices {
      word |= u64((word & choice).count_ones() % 2) << (dimension + row)
    }

    word
  })

  counts = List.filled_by(
    length + 1,
    weight => Nat.from_u64(u64(codewords.count(word => word.count_ones() == weight))),
  )

  for order_tries in [0, 20_000] {
    var graph = Code.new(matrix).plan(Options { order_tries }).build()
    Console.print("{graph.plan.states} states")
    if order_tries == 0 and graph.plan.states < 1 << 21 { fail Mismatch { what: "size" } }
    if graph.count_by_weight() != counts { fail Mismatch { what: "counts" } }

    most = trellis.max_total_confidence / length
    for _ in 0..4 {
      confidences = List.filled_by(length, _ => i32(rng.between(-most, most)))
      var ranked = codewords.map(word => (score(word, confidences), word))
      ranked.sort_by_int(pair => -pair.0)
      decoded = graph.decode(confidences)
      second = decoded.runner_up else fail Mismatch { what: "runner-up" }
      for rank, found in [decoded.best, second] {
        if found.score != ranked[rank].0 or found.word != unpack(ranked[rank].1) {
          fail Mismatch { what: "word {rank + 1}" }
        }
      }
    }
  }
}
