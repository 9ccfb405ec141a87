// The edges between two layers of a trellis. They're worked out when needed, and never stored.
//
// A state has one bit, or slot, for each open check, which holds that check's parity so far. The
// slots are sorted so that the next check to close is in the top one. Closing a check then keeps
// just the lower half of the states, which are those where its parity is even.

import ./checks { Checks }

pub type Bit = u8 where it <= 1
pub type Width = Int where 0 <= it <= 31
pub type Slot = Int where 0 <= it <= 30

pub type Kind =
  // No check opens, so each state is reached by both a 0 and a 1.
  | merges
  // A check opens in this slot, so each state is reached only by the bit that it has there.
  | opens(Slot)
  // A check opens and closes at once, so no codeword has a 1 here.
  | always_zero

pub data Section {
  bit: Size,     // Which of the caller's bits labels these edges.
  flips: u32,    // The slots, in the layer before, of the checks that this bit is in.
  width: Width,  // The number of slots in the layer after.
  kind: Kind,
}

pub fn from_checks(checks: Checks) -> List<Section> {
  var sections = List<Section>(), slots = List<Size>()
  for position, column in checks.columns {
    var flips: u32 = 0
    for slot, index in slots {
      if checks.rows[index].bits.has(column.bit) { flips |= u32(1) << slot }
    }

    var kind = Kind.merges
    if column.opener is some(index) {
      closes_at = checks.rows[index].closes_at
      slot = slots.count(other => checks.rows[other].closes_at > closes_at)
      slots.insert(slot, index)
      kind = if closes_at == position { :always_zero } else { :opens(slot) }
    }

    if column.closer is not none { slots.pop() }
    sections.push(Section { bit: column.bit, flips, width: slots.size, kind })
  }

  sections
}

// Returns where the edge with this bit leads, or none if the bit would leave a check unmet.
pub fn Section.next(self, state: u32, bit: Bit) -> u32? {
  claim if result is some(reached) { reached >> @width == 0 }

  parities = state ^ (@flips * bit)
  reached = match @kind {
    :merges => u64(parities)
    :opens(slot) => insert_slot(parities, slot, bit)
    :always_zero => if bit == 0 { u64(state) } else { return none }
  }

  if reached >> @width == 0 { u32(reached) } else { none }
}

// Returns where the edge with this bit into a state comes from, if there's such an edge.
pub fn Section.previous(self, state: u32, bit: Bit) -> u32? {
  match @kind {
    :merges => state ^ (@flips * bit)
    :opens(slot) => {
      if (state >> slot) & 1 != bit { return none }
      remove_slot(state, slot) ^ (@flips * bit)
    }
    :always_zero => if bit == 0 { state } else { none }
  }
}

// Callers walk forward and the decoder walks back, and they see the same edges.
pub proof fn both_ways_agree(section: Section, from: u32, bit: Bit, to: u32) {
  require to >> section.width == 0

  claim (section.next(from, bit) == to) == (section.previous(to, bit) == from)

  spec flipped = section.flips * bit
  flips_round_trip(from, flipped, to)
  if section.kind is :opens(slot) {
    slots_round_trip(from ^ flipped, slot, bit, to)
    flips_round_trip(from, flipped, remove_slot(to, slot))
  }
}

pub fn remove_slot(state: u32, slot: Slot) -> u32 {
  below = (u32(1) << slot) - 1
  ((state >> 1) & ~below) | (state & below)
}

fn insert_slot(state: u32, slot: Slot, bit: Bit) -> u64 {
  below = (u64(1) << slot) - 1
  ((u64(state) & ~below) << 1) | (u64(bit) << slot) | (u64(state) & below)
}

proof fn slots_round_trip(narrow: u32, slot: Slot, bit: Bit, wide: u32) {
  claim (insert_slot(narrow, slot, bit) == u64(wide))
    == ((wide >> slot) & 1 == bit and remove_slot(wide, slot) == narrow) by bits
}

proof fn flips_round_trip(before: u32, flips: u32, after: u32) {
  claim (before ^ flips == after) == (after ^ flips == before) by bits
}
