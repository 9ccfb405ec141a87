// How large a trellis is, worked out from the widths of its layers alone. A layer of width w has
// 2^w states.

import big { Nat }

// A state is packed into a u32.
pub type StateLimit = Int where 1 <= it <= 1 << 32

// This is as wide as `counting_bytes()`, so any need can be given as the limit.
pub type ByteLimit = i128 where it >= 0

spec fn two_to_the(power: Int) -> Int {
  claim result >= 1
  claim if 0 <= power <= 32 { result == 1 << power }
  claim if power > 32 { result > 1 << 32 }
  claim if power >= 0 { result == big.power(2, power) }

  if power <= 0 { 1 } else { 2 * two_to_the(power - 1) }
}

pub spec fn states_in(widths: [Size]) -> Int { widths.sum(width => two_to_the(width)) }

// Returns the number of states, or none if that's over the limit.
pub fn states_within(widths: [Size], limit: StateLimit) -> Size? {
  claim (result is none) == (states_in(widths) > limit)
  claim if result is some(states) { states == states_in(widths) }

  var states = 0
  for at, width in widths {
    invariant states == states_in(widths[..at]) and 0 <= states <= limit

    if width > 32 { return none }
    states += 1 << width
    if states > limit { return none }
  }

  states
}

// Returns the number of states, however large it is.
pub fn count_states(widths: [Size]) -> Nat {
  claim result.value() == states_in(widths)

  var states = Nat.zero()
  for width in widths { states = states.add(Nat.from_u64(1).shl(width)) }

  states
}
