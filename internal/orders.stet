// Checks a bit order that comes from the caller.

import bitset { BitSet }
import ./checks { orders_list_each_bit_once }
import ./errors { OrderError }
import ./words { is_new }

pub fn validate(order: [Int], length: Size) fails OrderError {
  claim succeeds == is_permutation(order, range_list(0, length))
  claim if fails error { error.is_for(order, length) }

  proof orders_list_each_bit_once(order, length)
  if order.size != length { fail :wrong_count(order.size, length) }
  var listed = BitSet.new()
  for at, column in order {
    invariant every bit: Int { listed.has(bit) == order[..at].has(bit) }
    invariant every earlier in 0..at { is_new(order, earlier, length) }

    if not 0 <= column < length { fail :outside(column) }
    if not listed.add(column) { fail :repeated(column) }
  }

  proof pigeonhole_in_range(order, column => column, 0, length)
}
