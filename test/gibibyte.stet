// Counts with optimized code at exactly the default limit, which takes 1 GiB.

import big { Nat }
import trellis { Code }
import ../examples/codes
import ../tests/common { no_tries }
import ./mismatch { Mismatch }

const unchecked = 43
const half = 20

fn main() {
  graph = Code.new(codes.sent_twice(half, unchecked)).plan(no_tries).build()
  if graph.plan.counting_bytes() != 1 << 30 { fail Mismatch { what: "size" } }

  // Each unchecked bit may add 1 to a word's weight, and each bit of the half may add 2.
  var counts = List.filled(unchecked + 2 * half + 1, u64(0))
  counts[0] = 1
  for added in List.filled(unchecked, 1) + List.filled(half, 2) {
    for weight in reverse added..counts.size { counts[weight] += counts[weight - added] }
  }

  if graph.count_by_weight() != counts.map(count => Nat.from_u64(count)) {
    fail Mismatch { what: "counts" }
  }
}
