// Holds the figures that a plan gives to what's really asked of the heap.

import random
import sim
import trellis { Code, Options, TooManyBytes, TooManyStates }
import ./common { no_tries }
import ./draw
import ./helpers { sent_twice }

// The counts of these codes take one limb, one at its fullest, two and three.
fn each_wide_code() -> Code {
  var rng = random.new(1)
  (height, middle) = each((13, 4), (10, 53), (10, 54), (10, 125))
  Code.new(draw.wide_matrix(edit rng, height, middle))
}

// The figures leave out what grows only with the matrix, such as the sections and the results. So
// the limits below allow some bytes for each bit, which come to a few percent of the figures.
test "building allocates what the plan told of" {
  code = each_wide_code()
  plan = code.plan(no_tries)
  allocated = sim.bytes_allocated(() => { _ = plan.build() })
  expect 0 <= allocated - plan.decoding_bytes() <= 192 * code.length()
}

test "planning and building copy nothing as large as a code's generator" {
  by_checks = sent_twice(4, unchecked: 400)
  by_rows = Code.from_generator(by_checks.generator())
  allocated =
    [by_checks, by_rows].map(code => sim.bytes_allocated(() => { _ = code.plan(no_tries).build() }))

  // The generator takes 51 bytes for each bit of the word.
  expect allocated[1] - allocated[0] <= 8 * by_rows.length()
}

test "decoding allocates only its two words" {
  code = each_wide_code()
  var graph = code.plan(no_tries).build()
  confidences = List.filled(code.length(), i32(-1))
  expect sim.bytes_allocated(() => { _ = graph.decode(confidences) }) <= 2 * code.length()
}

test "counting allocates what the plan told of" {
  code = each_wide_code()
  graph = code.plan(no_tries).build()
  allocated = sim.bytes_allocated(() => { _ = graph.count_by_weight() })
  expect 0 <= i128(allocated) - graph.plan.counting_bytes() <= 64 * code.length()
}

// A count takes another limb at each multiple of 64. The limit leaves room for the results, which
// is less than one more limb for the states would take.
test "counting allocates what the plan told of, however many limbs a count takes" {
  (half, dimension) =
    each((10, 191), (10, 192), (6, 255), (6, 256), (6, 511), (6, 512), (6, 1024), (6, 2048))
  code = sent_twice(half, unchecked: dimension - half)
  expect code.dimension() == dimension

  graph = code.plan(no_tries).build()
  told = graph.plan.counting_bytes()
  allocated = sim.bytes_allocated(() => { _ = graph.count_by_weight(told) })
  expect 0 <= i128(allocated) - told <= (32 + dimension / 8) * (code.length() + 1)
}

test "neither a plan nor a refusal sets memory aside for the states" {
  var rng = random.new(1)
  code = Code.new(draw.wide_matrix(edit rng, 20, 4))
  states = code.plan(Options { ..no_tries, max_states: 1 << 32 }).states
  expect states > 1 << 22

  accepting =
    sim.bytes_allocated(() => { _ = code.plan(Options { ..no_tries, max_states: states }) })
  refusing = sim.bytes_allocated(() => { expect code.plan(no_tries) fails TooManyStates { .. } })
  expect max(accepting, refusing) <= 1024 * code.length()
}

test "refusing a count of a terabyte allocates nothing" {
  graph = sent_twice(20, unchecked: 2000).plan(no_tries).build()
  refusal = TooManyBytes { needed: 1_085_016_113_152, max_bytes: 1 << 30 }
  expect graph.count_by_weight() fails refusal

  // An `expect` allocates, so the call that's measured has none.
  expect sim.bytes_allocated(() => {
    _ = graph.count_by_weight() catch _ {}
  }) == 0
}
