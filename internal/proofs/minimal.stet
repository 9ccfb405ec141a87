// Why no state can be left out, and no two can be made one.

part of sections

proof fn same_start_same_state(sections: [Section], a: [u8], b: [u8], layer: Int) {
  require 0 <= layer <= sections.size
  require every position in 0..layer { sections[position].label(a) == sections[position].label(b) }

  claim state_at(sections, a, layer) == state_at(sections, b, layer)
}

// A state and a bit also decide the state before, so the end of a path fixes where it was.
proof fn same_ending_same_state(sections: [Section], a: [u8], b: [u8], layer: Int) {
  require 0 <= layer <= sections.size, has_path(sections, a), has_path(sections, b)
  require every position in layer..sections.size {
    sections[position].label(a) == sections[position].label(b)
  }

  decreases sections.size - layer

  claim state_at(sections, a, layer) is not none
  claim state_at(sections, a, layer) == state_at(sections, b, layer)

  if layer < sections.size {
    spec section = sections[layer]
    same_ending_same_state(sections, a, b, layer + 1)
    if state_at(sections, a, layer + 1) is some(to) {
      if state_at(sections, a, layer) is some(from) {
        both_ways_agree(section, from, section.label(a), to)
      }

      if state_at(sections, b, layer) is some(from) {
        both_ways_agree(section, from, section.label(b), to)
      }
    }
  }
}

pub proof fn splices_need_one_state(
  sections: [Section],
  word: [u8],
  start: [u8],
  ending: [u8],
  layer: Int,
) {
  require 0 <= layer <= sections.size, has_path(sections, word), has_path(sections, ending)
  require is_spliced(word, start, ending, bits_read(sections), layer)

  claim state_at(sections, start, layer) == state_at(sections, ending, layer)

  same_start_same_state(sections, word, start, layer)
  same_ending_same_state(sections, word, ending, layer)
}

spec fn relabeled(word: [u8], section: Section, bit: Bit) -> [u8] {
  if section.bit < word.size { word.with_item_at(section.bit, bit) } else { word }
}

proof fn relabeling_picks_an_edge(
  sections: [Section],
  widths: [Size],
  word: [u8],
  position: Int,
  bit: Bit,
) {
  require are_chained(sections, widths), is_word(word, sections.size), 0 <= position < sections.size

  spec changed = relabeled(word, sections[position], bit)
  claim is_word(changed, sections.size) and sections[position].label(changed) == bit
  claim every earlier in 0..position {
    sections[earlier].label(changed) == sections[earlier].label(word)
  }

  claim state_at(sections, changed, position) == state_at(sections, word, position)
}

spec fn Section.bit_into(self, state: u32) -> Bit {
  if @previous(state, 0) is none { 1 } else { 0 }
}

spec fn word_to(sections: [Section], layer: Int, state: u32) -> [u8] {
  require 0 <= layer <= sections.size

  if layer == 0 { return repeated_byte(0, sections.size) }
  section = sections[layer - 1]
  bit = section.bit_into(state)
  relabeled(word_to(sections, layer - 1, section.previous(state, bit) else 0), section, bit)
}

proof fn every_state_is_reached(sections: [Section], widths: [Size], layer: Int, state: u32) {
  require are_chained(sections, widths), 0 <= layer <= sections.size, state < 1 << widths[layer]

  spec word = word_to(sections, layer, state)
  claim is_word(word, sections.size) and state_at(sections, word, layer) == state

  if layer > 0 {
    spec section = sections[layer - 1]
    spec bit = section.bit_into(state)
    spec from = section.previous(state, bit) else 0
    edges_come_from_states(section, widths[layer - 1], state)
    both_ways_agree(section, from, bit, state)
    every_state_is_reached(sections, widths, layer - 1, from)
    relabeling_picks_an_edge(sections, widths, word_to(sections, layer - 1, from), layer - 1, bit)
  }
}

spec fn Section.bit_out_of(self, state: u32) -> Bit {
  if @next(state, 0) is none { 1 } else { 0 }
}

proof fn no_state_is_a_dead_end(section: Section, before: Width, state: u32) {
  require section.follows(before), state >> before == 0

  claim section.next(state, section.bit_out_of(state)) is not none

  edges_update_parities(section, before, state, 0, 0)
  edges_update_parities(section, before, state, 1, 0)
}

// Keeps a word's bits before this layer, and chooses the rest so that they reach the end.
spec fn completed(sections: [Section], word: [u8], layer: Int) -> [u8] {
  require 0 <= layer <= sections.size
  decreases sections.size - layer

  if layer == sections.size { return word }
  bit = sections[layer].bit_out_of(state_at(sections, word, layer) else 0)
  completed(sections, relabeled(word, sections[layer], bit), layer + 1)
}

proof fn every_start_has_an_ending(sections: [Section], widths: [Size], start: [u8], layer: Int) {
  require are_chained(sections, widths), is_word(start, sections.size), 0 <= layer <= sections.size
  require state_at(sections, start, layer) is not none
  decreases sections.size - layer

  spec word = completed(sections, start, layer)
  claim is_word(word, sections.size) and has_path(sections, word)
  claim every position in 0..layer {
    sections[position].label(word) == sections[position].label(start)
  }

  spec state = state_at(sections, start, layer) else 0
  if layer < sections.size {
    spec bit = sections[layer].bit_out_of(state)
    no_state_is_a_dead_end(sections[layer], widths[layer], state)
    relabeling_picks_an_edge(sections, widths, start, layer, bit)
    every_start_has_an_ending(sections, widths, relabeled(start, sections[layer], bit), layer + 1)
  }
}

pub spec fn word_through(sections: [Section], layer: Int, state: u32) -> [u8] {
  require 0 <= layer <= sections.size

  completed(sections, word_to(sections, layer, state), layer)
}

pub proof fn every_state_is_on_a_path(sections: [Section], widths: [Size], layer: Int, state: u32) {
  require are_chained(sections, widths), 0 <= layer <= sections.size, state < 1 << widths[layer]

  spec word = word_through(sections, layer, state)
  claim is_word(word, sections.size) and has_path(sections, word)
  claim state_at(sections, word, layer) == state

  every_state_is_reached(sections, widths, layer, state)
  every_start_has_an_ending(sections, widths, word_to(sections, layer, state), layer)
  same_start_same_state(sections, word, word_to(sections, layer, state), layer)
}
