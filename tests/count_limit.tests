import big { Nat }
import trellis { Candidate, Code, Options, TooManyBytes }
import ../examples/codes
import ./common { no_tries }
import ./draw
import ./helpers { build, golay_counts, hamming, nat, sent_twice }
import ./model

test "a count is refused just under its need, and then made at it" (seed: Int) {
  matrix = draw.small_matrix(seed)
  graph = build(matrix)
  needed = graph.plan.counting_bytes()
  refusal = TooManyBytes { needed, max_bytes: needed - 1 }
  expect graph.count_by_weight(needed - 1) fails refusal
  expect graph.count_by_weight(needed) == model.counts_by_weight(matrix).map(count => nat(count))
}

test "the Hamming code is counted with any limit from 640 bytes up" {
  graph = hamming().plan().build()
  expect graph.count_by_weight(max_bytes: 639) fails refusal
    and "{refusal}" == "counting needs 640 bytes, but max_bytes is 639"
  expect graph.count_by_weight(0) fails TooManyBytes { needed: 640, max_bytes: 0 }

  counts = [1, 0, 0, 7, 7, 0, 0, 1].map(count => nat(count))
  expect graph.count_by_weight(640) == counts
  expect graph.count_by_weight() == counts
  expect graph.count_by_weight(Int.max_value()) == counts
  expect graph.count_by_weight(i128.max_value()) == counts
}

test "the limit is on what the Golay code needs in the order that was planned" {
  code = Code.new(codes.golay())
  expect code.plan().build().count_by_weight(114_688) == golay_counts()
  expect code.plan(no_tries).build().count_by_weight(114_688) fails TooManyBytes {
    needed: 851_968,
    max_bytes: 114_688,
  }
}

test "by default a CRC-8 on a 1,500-byte frame isn't counted, and it still decodes" {
  var graph = Code.new(codes.cyclic(12_008, 0x107)).plan(no_tries).build()
  expect graph.plan.states == 3_070_718
  expect graph.count_by_weight() fails refusal
    and "{refusal}" == "counting needs 9241346048 bytes, but max_bytes is 1073741824"

  decoded = graph.decode(List.filled(12_008, i32(1)))
  expect decoded.best == Candidate { word: List.filled(12_008, u8(0)), score: 12_008 }
  expect decoded.runner_up?.score == 12_004
}

test "a code of dimension 192 is refused one byte under its need, and counted at it" {
  code = sent_twice(10, unchecked: 182)
  graph = code.plan(no_tries).build()
  expect code.dimension() == 192 and graph.plan.counting_bytes() == 12_648_448
  expect graph.count_by_weight(12_648_447) fails TooManyBytes {
    needed: 12_648_448,
    max_bytes: 12_648_447,
  }

  counts = graph.count_by_weight(12_648_448)
  expect counts[..3] == [nat(1), nat(182), nat(16_481)]
  var total = nat(0)
  for count in counts { total = total.add(count) }
  expect total == nat(1).shl(192)
}

// The largest layer has 2^30 states, each with 2^18 counts of 2^12 limbs.
test "a need is exact even if it's too large for an Int" {
  code = sent_twice(30, unchecked: (1 << 18) - 31)
  expect code.plan(Options { ..no_tries, max_states: 1 << 32 }).counting_bytes() == i128(1) << 64
}
