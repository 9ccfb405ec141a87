part of sections

proof fn slots_round_trip(narrow: u32, slot: Slot, bit: Bit, wide: u32) {
  claim (insert_slot(narrow, slot, bit) == u64(wide))
    == ((wide >> slot) & 1 == bit and remove_slot(wide, slot) == narrow) by bits
}

proof fn flips_round_trip(before: u32, flips: u32, after: u32) {
  claim (before ^ flips == after) == (after ^ flips == before) by bits
}

// These are the checks that are open in this layer, with the next one to close at the end.
spec fn are_open(checks: Checks, layer: Int, slots: [Size]) -> Bool {
  slots.size <= 31
    and (every index in slots {
      index < checks.rows.size
        and checks.rows[index].opens_at < layer <= checks.rows[index].closes_at
    })
    and (every index, check in checks.rows {
      if check.opens_at < layer <= check.closes_at { slots.has(index) }
    })
    and are_by_closing(checks, slots)
}

spec fn are_by_closing(checks: Checks, slots: [Size]) -> Bool {
  (every index in slots { index < checks.rows.size }) and every upper in 0..slots.size {
    every lower in 0..upper {
      checks.rows[slots[lower]].closes_at > checks.rows[slots[upper]].closes_at
    }
  }
}

proof fn later_closers_are_below(checks: Checks, slots: [Size], closes_at: Size) {
  require are_by_closing(checks, slots)

  spec later = slots.count(other => checks.rows[other].closes_at > closes_at)
  claim 0 <= later <= slots.size
  claim every slot, index in slots { (slot < later) == (checks.rows[index].closes_at > closes_at) }

  if slots.size > 0 {
    later_closers_are_below(checks, slots[..slots.size - 1], closes_at)
  }
}

// The slot that a section adds, before it closes the top one.
spec fn Section.new_slot(self) -> Int? {
  match @kind {
    :merges => none
    :opens(slot) => slot
    :always_zero => @width
  }
}

// The slots once a section has added one, but before it has closed one.
spec fn widened(checks: Checks, position: Int, after: [Size]) -> [Size] {
  require 0 <= position < checks.columns.size

  if checks.columns[position].closer is some(index) { after + [index] } else { after }
}

spec fn is_made_from(
  checks: Checks,
  position: Int,
  section: Section,
  before: [Size],
  after: [Size],
) -> Bool {
  require 0 <= position < checks.columns.size

  column = checks.columns[position]
  section.bit == column.bit
    and section.width == after.size
    and after.size == before.size + column.growth()
    and section.follows(before.size)
    and (every index in before { index < checks.rows.size })
    and (every slot, index in before {
      has_bit32(section.flips, slot) == checks.rows[index].bits.has(column.bit)
    })
    and (section.kind is :merges) == (column.opener is none)
    and if column.opener is some(index) and section.new_slot() is some(slot) {
      slot <= before.size
        and widened(checks, position, after) == before[..slot] + [index] + before[slot..]
    } else {
      widened(checks, position, after) == before
    }
}

spec fn are_made_from(checks: Checks, sections: [Section], layers: [List<Size>]) -> Bool {
  sections.size <= checks.columns.size
    and layers.size == sections.size + 1
    and (every layer, slots in layers { are_open(checks, layer, slots) })
    and every position, section in sections {
      is_made_from(checks, position, section, layers[position], layers[position + 1])
    }
}

// What a slot holds once a section has read a bit, but before it has closed the top slot.
spec fn Section.parity_after(self, state: u32, bit: Bit, slot: Int) -> Bool {
  added = @new_slot() else 32
  from = if slot > added { slot - 1 } else { slot }
  if slot == added {
    bit == 1
  } else {
    has_bit32(state, from) != (bit == 1 and has_bit32(@flips, from))
  }
}

proof fn flips_toggle_slots(state: u32, flips: u32, bit: Bit, width: Width, slot: Width) {
  require state >> width == 0, flips >> width == 0

  claim (state ^ (flips * bit)) >> width == 0 by bits
  claim has_bit32(state ^ (flips * bit), slot)
    == (has_bit32(state, slot) != (bit == 1 and has_bit32(flips, slot))) by bits
}

proof fn inserting_moves_slots_up(state: u32, added: Slot, bit: Bit, width: Width, slot: Width) {
  require state >> width == 0, added <= width

  spec wide = insert_slot(state, added, bit)
  claim wide >> (width + 1) == 0 and wide < 1 << 32 by bits
  claim if slot < added { has_bit(wide, slot) == has_bit32(state, slot) } by bits
  claim if slot == added { has_bit(wide, slot) == (bit == 1) } by bits
  claim if slot > added { has_bit(wide, slot) == has_bit32(state, slot - 1) } by bits
}

proof fn only_top_slot_overflows(wide: u64, width: Width, slot: Width) {
  require wide >> (width + 1) == 0, wide < 1 << 32

  claim (wide >> width == 0) == not has_bit(wide, width) by bits
  claim has_bit32(u32(wide), slot) == has_bit(wide, slot) by bits
}

proof fn edges_update_parities(section: Section, before: Width, state: u32, bit: Bit, slot: Width) {
  require section.follows(before), state >> before == 0

  claim (section.next(state, bit) is none) == section.parity_after(state, bit, section.width)
  claim if section.next(state, bit) is some(reached) and slot < section.width {
    has_bit32(reached, slot) == section.parity_after(state, bit, slot)
  }

  spec parities = state ^ (section.flips * bit)
  flips_toggle_slots(state, section.flips, bit, before, slot)
  flips_toggle_slots(state, section.flips, bit, before, section.width)

  if section.kind is :opens(added) {
    flips_toggle_slots(state, section.flips, bit, before, section.width - 1)
    inserting_moves_slots_up(parities, added, bit, before, slot)
    inserting_moves_slots_up(parities, added, bit, before, section.width)
    only_top_slot_overflows(insert_slot(parities, added, bit), section.width, slot)
  }
}

// A check's parity over the bits that come before this layer.
spec fn is_odd_at(checks: Checks, index: Int, word: [u8], layer: Int) -> Bool {
  opaque

  require 0 <= index < checks.rows.size, 0 <= layer <= checks.columns.size

  is_odd(checks.rows[index].bits, word, order_of(checks.columns)[..layer])
}

proof fn parity_steps(checks: Checks, index: Int, word: [u8], position: Int) {
  require 0 <= index < checks.rows.size, 0 <= position < checks.columns.size

  spec bit = checks.columns[position].bit
  claim is_odd_at(checks, index, word, position + 1)
    == (is_odd_at(checks, index, word, position)
      != (has_one(word, bit) and checks.rows[index].bits.has(bit)))
}

proof fn parity_starts_even(checks: Checks, index: Int, word: [u8]) {
  require 0 <= index < checks.rows.size

  claim not is_odd_at(checks, index, word, checks.rows[index].opens_at)
}

proof fn parity_ends_final(checks: Checks, index: Int, word: [u8]) {
  require 0 <= index < checks.rows.size, word.size == checks.columns.size

  spec check = checks.rows[index]
  claim is_odd_at(checks, index, word, check.closes_at + 1) == not meets(word, check.bits)

  spec order = order_of(checks.columns)
  prove order == order[..check.closes_at + 1] + order[check.closes_at + 1..]
  prove is_odd(check.bits, word, order) == is_odd(check.bits, word, range_list(0, word.size))
}

spec fn holds_parities(checks: Checks, layer: Int, slots: [Size], word: [u8], state: u32) -> Bool {
  require 0 <= layer <= checks.columns.size, are_open(checks, layer, slots)

  state >> slots.size == 0 and every slot, index in slots {
    has_bit32(state, slot) == is_odd_at(checks, index, word, layer)
  }
}

// An edge keeps the parities up to date, and is missing just if it would close a check that's
// unmet.
proof fn edges_test_checks(
  checks: Checks,
  position: Int,
  section: Section,
  before: [Size],
  after: [Size],
  word: [u8],
  state: u32,
) {
  require 0 <= position < checks.columns.size, word.size == checks.columns.size
  require are_open(checks, position, before), are_open(checks, position + 1, after)
  require is_made_from(checks, position, section, before, after)
  require holds_parities(checks, position, before, word, state)

  spec bit = section.label(word)
  claim (section.next(state, bit) is none)
    == (checks.columns[position].closer is some(index) and not meets(word, checks.rows[index].bits))
  claim if section.next(state, bit) is some(reached) {
    holds_parities(checks, position + 1, after, word, reached)
  }

  spec slots = widened(checks, position, after)
  if checks.columns[position].opener is some(index) { parity_starts_even(checks, index, word) }
  if checks.columns[position].closer is some(index) { parity_ends_final(checks, index, word) }
  prove every slot in 0..slots.size {
    section.parity_after(state, bit, slot) == is_odd_at(checks, slots[slot], word, position + 1)
  } by {
    parity_steps(checks, slots[slot], word, position)
  }

  edges_update_parities(section, before.size, state, bit, 0)
  if section.next(state, bit) is some(reached) {
    prove every slot in 0..after.size {
      has_bit32(reached, slot) == section.parity_after(state, bit, slot)
    } by {
      edges_update_parities(section, before.size, state, bit, slot)
    }
  }
}

proof fn states_hold_parities(
  checks: Checks,
  sections: [Section],
  layers: [List<Size>],
  word: [u8],
  layer: Int,
) {
  require are_made_from(checks, sections, layers), word.size == checks.columns.size
  require 0 <= layer <= sections.size

  claim (state_at(sections, word, layer) is not none) == every check in checks.rows {
    if check.closes_at < layer { meets(word, check.bits) }
  }

  claim if state_at(sections, word, layer) is some(state) {
    holds_parities(checks, layer, layers[layer], word, state)
  }

  if layer > 0 {
    states_hold_parities(checks, sections, layers, word, layer - 1)
    if state_at(sections, word, layer - 1) is some(state) {
      edges_test_checks(
        checks,
        layer - 1,
        sections[layer - 1],
        layers[layer - 1],
        layers[layer],
        word,
        state,
      )
    }
  }
}

proof fn paths_are_codewords(
  checks: Checks,
  sections: [Section],
  layers: [List<Size>],
  word: [u8],
) {
  require are_made_from(checks, sections, layers)
  require sections.size == checks.columns.size, word.size == sections.size

  claim has_path(sections, word) == meets_all(word, checks.rows)

  states_hold_parities(checks, sections, layers, word, sections.size)
  prove layers[sections.size].size == 0
}

proof fn layers_have_the_widths(
  checks: Checks,
  sections: [Section],
  layers: [List<Size>],
  widths: [Size],
) {
  require are_made_from(checks, sections, layers), sections.size == checks.columns.size
  require checks.has_widths(widths)

  claim are_chained(sections, widths)

  prove layers[0].size == 0 and layers[sections.size].size == 0
  prove every layer in 0..widths.size { widths[layer] == layers[layer].size }
  prove bits_read(sections) == order_of(checks.columns)
}

// Each section either merges or opens one check.
proof fn other_sections_open_checks(
  checks: Checks,
  sections: [Section],
  layers: [List<Size>],
  layer: Int,
) {
  require are_made_from(checks, sections, layers), 0 <= layer <= sections.size

  claim merges_in(sections[..layer]) + checks.rows.count(check => check.opens_at < layer) == layer

  if layer > 0 {
    other_sections_open_checks(checks, sections, layers, layer - 1)
  }
}

pub proof fn edges_come_from_states(section: Section, before: Width, state: u32) {
  require section.follows(before), state < 1 << section.width

  spec from = if section.kind is :opens(slot) { remove_slot(state, slot) } else { state }
  claim from < 1 << before and from ^ section.flips < 1 << before

  flips_stay_in_layer(from, section.flips, before)
}

proof fn flips_stay_in_layer(state: u32, flips: u32, width: Width) {
  require state < 1 << width, flips >> width == 0

  claim state ^ flips < 1 << width by bits
}

pub proof fn no_bit_is_read_twice(sections: [Section], widths: [Size]) {
  require are_chained(sections, widths)

  claim every section in sections { section.bit < sections.size }
  claim every later in 0..sections.size {
    every position in 0..later { sections[position].bit != sections[later].bit }
  }
}

pub proof fn labels_decide_the_word(sections: [Section], widths: [Size], a: [u8], b: [u8]) {
  require are_chained(sections, widths), is_word(a, sections.size), is_word(b, sections.size)
  require every section in sections { section.label(a) == section.label(b) }

  claim a == b
}
