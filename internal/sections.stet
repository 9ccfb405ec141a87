// The edges between two layers of a trellis. They're worked out when needed, and never stored.
//
// A state has one bit, or slot, for each open check, which holds that check's parity so far. The
// slots are sorted so that the next check to close is in the top one. Closing a check then keeps
// just the lower half of the states, which are those where its parity is even.

part proofs/sections, proofs/minimal

import ./checks { Checks, is_odd, meets, meets_all, order_of }
import ./words { has_one, is_word }

pub type Bit = u8 where it <= 1
pub type Width = Int where 0 <= it <= 31
pub type Slot = Int where 0 <= it <= 30

pub type Kind =
  // No check opens, so each state is reached by both a 0 and a 1.
  | merges
  // A check opens in this slot, so each state is reached only by the bit that it has there.
  | opens(Slot)
  // A check opens and closes at once, so no codeword has a 1 here.
  | always_zero

pub data Section {
  bit: Size,     // Which of the caller's bits labels these edges.
  flips: u32,    // The slots, in the layer before, of the checks that this bit is in.
  width: Width,  // The number of slots in the layer after.
  kind: Kind,
}

// The section can come after a layer of this width. If it closes the check in the top slot, its bit
// is one of that check's.
pub spec fn Section.follows(self, before: Int) -> Bool {
  flips_top = has_bit32(@flips, before - 1)
  0 <= before <= 31 and @flips >> before == 0 and match @kind {
    :merges => @width == before or (@width == before - 1 and flips_top)
    :opens(slot) => slot < @width and (@width == before + 1 or (@width == before and flips_top))
    :always_zero => @width == before
  }
}

// The sections join layers of these widths, and read each of the caller's bits once.
pub spec fn are_chained(sections: [Section], widths: [Size]) -> Bool {
  widths.size == sections.size + 1
    and widths[0] == 0
    and widths[sections.size] == 0
    and (every position, section in sections {
      section.follows(widths[position]) and section.width == widths[position + 1]
    })
    and is_permutation(bits_read(sections), range_list(0, sections.size))
}

pub spec fn bits_read(sections: [Section]) -> [Int] {
  claim result.size == sections.size
  claim every position in 0..sections.size { result[position] == sections[position].bit }

  sections.map(section => Int(section.bit))
}

pub spec fn merges_in(sections: [Section]) -> Int {
  sections.count(section => section.kind is :merges)
}

pub spec fn Section.label(self, word: [u8]) -> Bit {
  if has_one(word, @bit) { 1 } else { 0 }
}

// Where a word's edges lead in this layer, or none if one of them is missing.
pub spec fn state_at(sections: [Section], word: [u8], layer: Int) -> u32? {
  require 0 <= layer <= sections.size

  if layer == 0 { return 0 }
  section = sections[layer - 1]
  section.next(try state_at(sections, word, layer - 1), section.label(word))
}

pub spec fn has_path(sections: [Section], word: [u8]) -> Bool {
  state_at(sections, word, sections.size) == 0
}

// The word has the bits of one word before this layer, and those of another after it.
pub spec fn is_spliced(word: [u8], start: [u8], ending: [u8], order: [Int], layer: Int) -> Bool {
  every position, at in order {
    has_one(word, at) == if position < layer { has_one(start, at) } else { has_one(ending, at) }
  }
}

pub fn from_checks(checks: Checks) -> List<Section> {
  claim every widths: List<Size> {
    if checks.has_widths(widths) { are_chained(result, widths) }
  }

  claim bits_read(result) == order_of(checks.columns)
  claim merges_in(result) + checks.rows.size == result.size
  claim every word: List<u8> {
    if word.size == result.size { has_path(result, word) == meets_all(word, checks.rows) }
  }

  var sections = List<Section>(), slots = List<Size>()
  spec var layers: List<List<Size>> = [[]]
  for position in 0..checks.columns.size {
    invariant sections.size == position and are_made_from(checks, sections, layers)
    invariant slots == layers[position]

    sections.push(next_section(checks, position, edit slots))
    spec layers = layers + [slots]
  }

  proof other_sections_open_checks(checks, sections, layers, sections.size)
  prove every word: List<u8> {
    if word.size == sections.size { has_path(sections, word) == meets_all(word, checks.rows) }
  } by {
    paths_are_codewords(checks, sections, layers, word)
  }

  prove every widths: List<Size> {
    if checks.has_widths(widths) { are_chained(sections, widths) }
  } by {
    layers_have_the_widths(checks, sections, layers, widths)
  }

  sections
}

// Takes the checks that are in the slots before this position, and leaves those that are after it.
fn next_section(checks: Checks, position: Size, edit slots: List<Size>) -> Section {
  proved require position < checks.columns.size and are_open(checks, position, slots)
  claim are_open(checks, position + 1, slots)
  claim is_made_from(checks, position, result, old slots, slots)

  column = checks.columns[position]
  var flips: u32 = 0
  for slot, index in slots {
    invariant every other in 0..32 {
      has_bit32(flips, other) == (other < slot and checks.rows[slots[other]].bits.has(column.bit))
    }

    if checks.rows[index].bits.has(column.bit) { flips |= u32(1) << slot }
  }

  var kind = Kind.merges
  if column.opener is some(index) {
    closes_at = checks.rows[index].closes_at
    slot = slots.count(other => checks.rows[other].closes_at > closes_at)
    proof later_closers_are_below(checks, slots, closes_at)
    slots.insert(slot, index)
    kind = if closes_at == position { :always_zero } else { :opens(slot) }
  }

  if column.closer is not none { slots.pop() }
  Section { bit: column.bit, flips, width: slots.size, kind }
}

// Returns where the edge with this bit leads, or none if the bit would leave a check unmet.
pub fn Section.next(self, state: u32, bit: Bit) -> u32? {
  claim never panics
  claim if result is some(reached) { reached >> @width == 0 }

  parities = state ^ (@flips * bit)
  reached = match @kind {
    :merges => u64(parities)
    :opens(slot) => insert_slot(parities, slot, bit)
    :always_zero => if bit == 0 { u64(state) } else { return none }
  }

  if reached >> @width == 0 { u32(reached) } else { none }
}

// Returns where the edge with this bit into a state comes from, if there's such an edge.
pub fn Section.previous(self, state: u32, bit: Bit) -> u32? {
  claim never panics

  match @kind {
    :merges => state ^ (@flips * bit)
    :opens(slot) => {
      if (state >> slot) & 1 != bit { return none }
      remove_slot(state, slot) ^ (@flips * bit)
    }
    :always_zero => if bit == 0 { state } else { none }
  }
}

// Callers walk forward and the decoder walks back, and they see the same edges.
pub proof fn both_ways_agree(section: Section, from: u32, bit: Bit, to: u32) {
  require to >> section.width == 0

  claim (section.next(from, bit) == to) == (section.previous(to, bit) == from)

  spec flipped = section.flips * bit
  flips_round_trip(from, flipped, to)
  if section.kind is :opens(slot) {
    slots_round_trip(from ^ flipped, slot, bit, to)
    flips_round_trip(from, flipped, remove_slot(to, slot))
  }
}

pub fn remove_slot(state: u32, slot: Slot) -> u32 {
  below = (u32(1) << slot) - 1
  ((state >> 1) & ~below) | (state & below)
}

fn insert_slot(state: u32, slot: Slot, bit: Bit) -> u64 {
  below = (u64(1) << slot) - 1
  ((u64(state) & ~below) << 1) | (u64(bit) << slot) | (u64(state) & below)
}
