// Decodes with optimized code on layers of 26 slots, which takes about 1 GiB. Give it an argument
// to choose another width. The most that the limit allows is 30, which takes 12 GiB.
//
// Each word is a half, and then that half again in another order. So each pair of bits is decided
// by itself, and the runner-up changes the pair that's least sure.

import random
import trellis { Candidate, Code, Options }
import ../tests/common { no_tries, random_order }
import ./mismatch { Mismatch }

fn main() {
  half = Env.args().first()?.to_int() else 26
  var rng = random.new(3)
  partners = random_order(edit rng, half).map(at => half + at)
  matrix = List.filled_by(
    half,
    row => List.filled_by(2 * half, at => u8(Int(at == row or at == partners[row]))),
  )

  var graph = Code.new(matrix).plan(Options { ..no_tries, max_states: 1 << 32 }).build()
  if graph.plan.widths.max() != half { fail Mismatch { what: "width" } }

  // The pairs in the top slots are the ones that close first.
  for closing in 0..4 {
    weakest = partners.find(half + closing) else panic("each bit has a partner")
    var confidences = List.filled(2 * half, i32(0))
    var best = Candidate { word: List.filled(2 * half, u8(0)), score: 0 }
    for at, partner in partners {
      sureness = if at == weakest { 1 } else { rng.between(2, 999) }
      bit = u8(rng.below(2))
      confidences[at] = i32(rng.between(-999, 999))
      confidences[partner] = i32(if bit == 0 { sureness } else { -sureness }) - confidences[at]
      (best.word[at], best.word[partner]) = (bit, bit)
      best.score += sureness
    }

    var second = Candidate { word: best.word, score: best.score - 2 }
    second.word[weakest] ^= 1
    second.word[partners[weakest]] ^= 1

    decoded = graph.decode(confidences)
    if decoded.best != best { fail Mismatch { what: "best word" } }
    if decoded.runner_up != second { fail Mismatch { what: "runner-up" } }
  }
}
