// A plan's checks depend on the swaps that led to its order, and those that are reduced straight to
// that order can differ. So the two trellises may number their states differently, and a tie is
// decoded alike only if the decoder takes no notice of those numbers.

import random
import trellis { Code, Options, Plan }
import ../examples/codes
import ./common { no_tries, random_order }
import ./draw

fn expect_the_same_plan_again(code: Code, first: Plan, received: [List<i32>]) {
  again = code.plan_from(first.order(), no_tries)
  expect again.order() == first.order()
  expect again.widths == first.widths and again.states == first.states
  expect again.decoding_bytes() == first.decoding_bytes()
  expect again.counting_bytes() == first.counting_bytes()

  var before = first.build(), after = again.build()
  for confidences in received {
    expect after.decode_messages(confidences) == before.decode_messages(confidences)
  }
}

// These go from all erased, where every word ties, to hard bits.
fn with_many_ties(edit rng: random.Rng, length: Size) -> List<List<i32>> {
  [0.0, 0.1, 0.3, 0.5, 0.8, 1.0].map(known => List.filled_by(length, _ => {
    i32(if rng.chance(known) { 2 * rng.below(2) - 1 } else { 0 })
  }))
}

test "the saved order of BCH (63, 45) gives its plan again" {
  set_time_limit(120s)
  code = Code.new(codes.cyclic(63, 0x782cf))
  plan = code.plan()
  expect plan.states == 344_318
  expect_the_same_plan_again(code, plan, [List.filled(63, i32(0))])
}

test "any plan's order gives that plan again, even in ties" (seed: Int) {
  var rng = random.stream(seed, 1)
  code = each(
    Code.new(draw.small_matrix(seed)),
    Code.from_generator(draw.small_generator(seed)),
    Code.new(draw.random_matrix(edit rng, 9, 30, 0.4)),
  )

  options = Options { order_tries: each(0, 100) }
  received = with_many_ties(edit rng, code.length())
  expect_the_same_plan_again(code, code.plan(options), received)

  start = random_order(edit rng, code.length())
  expect_the_same_plan_again(code, code.plan_from(start, options), received)
}
