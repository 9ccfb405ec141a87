// Why adding up paths a layer at a time gives the number of words that have one.

part of weights

// How many paths with this many ones lead to a state.
spec fn paths_to(sections: [Section], layer: Int, state: u32, weight: Int) -> Int {
  require 0 <= layer <= sections.size
  claim result >= 0
  claim if weight < 0 or weight > layer { result == 0 }

  if layer == 0 {
    return if state == 0 and weight == 0 { 1 } else { 0 }
  }

  section = sections[layer - 1]
  (if section.previous(state, 0) is some(from) {
    paths_to(sections, layer - 1, from, weight)
  } else {
    0
  })
    + if section.previous(state, 1) is some(from) {
      paths_to(sections, layer - 1, from, weight - 1)
    } else {
      0
    }
}

spec fn ones_before(sections: [Section], word: [u8], layer: Int) -> Int {
  require 0 <= layer <= sections.size
  claim result == bits_read(sections)[..layer].count(at => has_one(word, at))

  if layer == 0 {
    0
  } else {
    ones_before(sections, word, layer - 1) + sections[layer - 1].label(word)
  }
}

// The word gets to a state with this weight, and has the same bits as `rest` from there on. Fixing
// those bits leaves one word for each path to the state.
spec fn arrives(
  sections: [Section],
  word: [u8],
  layer: Int,
  state: u32,
  weight: Int,
  rest: [u8],
) -> Bool {
  require 0 <= layer <= sections.size

  state_at(sections, word, layer) == state
    and ones_before(sections, word, layer) == weight
    and every position in layer..sections.size {
      sections[position].label(word) == sections[position].label(rest)
    }
}

spec fn arrivals(sections: [Section], layer: Int, state: u32, weight: Int, rest: [u8]) -> Int {
  require 0 <= layer <= sections.size

  all_words(sections.size).count(word => arrives(sections, word, layer, state, weight, rest))
}

proof fn one_word_starts(sections: [Section], widths: [Size], state: u32, weight: Int, rest: [u8]) {
  require are_chained(sections, widths), is_word(rest, sections.size)

  claim arrivals(sections, 0, state, weight, rest) == if state == 0 and weight == 0 { 1 } else { 0 }

  words.each_word_is_listed_once(rest)
  prove every word in all_words(sections.size) {
    arrives(sections, word, 0, state, weight, rest) == (state == 0 and weight == 0 and word == rest)
  } by {
    if arrives(sections, word, 0, state, weight, rest) {
      labels_decide_the_word(sections, widths, word, rest)
    }
  }
}

// The words that arrive by one edge are those that arrive where it starts, and then take it.
proof fn arrivals_by_edge(
  sections: [Section],
  widths: [Size],
  position: Int,
  state: u32,
  weight: Int,
  rest: [u8],
  bit: Bit,
) {
  require are_chained(sections, widths), is_word(rest, sections.size), 0 <= position < sections.size
  require sections[position].bit < rest.size, state < 1 << sections[position].width

  spec section = sections[position]
  spec longer = rest.with_item_at(section.bit, bit)
  claim all_words(sections.size).count(
    word => arrives(sections, word, position + 1, state, weight, rest)
      and section.label(word) == bit
  )
    == if section.previous(state, bit) is some(from) {
      arrivals(sections, position, from, weight - bit, longer)
    } else {
      0
    }

  no_bit_is_read_twice(sections, widths)

  prove every word in all_words(sections.size) {
    (arrives(sections, word, position + 1, state, weight, rest) and section.label(word) == bit)
      == (section.previous(state, bit) is some(from)
        and arrives(sections, word, position, from, weight - bit, longer))
  } by {
    if state_at(sections, word, position) is some(from) {
      both_ways_agree(section, from, bit, state)
    }
  }
}

proof fn paths_are_arrivals(
  sections: [Section],
  widths: [Size],
  layer: Int,
  state: u32,
  weight: Int,
  rest: [u8],
) {
  require are_chained(sections, widths), is_word(rest, sections.size)
  require 0 <= layer <= sections.size, state < 1 << widths[layer]

  claim paths_to(sections, layer, state, weight) == arrivals(sections, layer, state, weight, rest)

  if layer == 0 {
    one_word_starts(sections, widths, state, weight, rest)
  } else {
    spec section = sections[layer - 1]
    edges_come_from_states(section, widths[layer - 1], state)
    arrivals_by_edge(sections, widths, layer - 1, state, weight, rest, 0)
    arrivals_by_edge(sections, widths, layer - 1, state, weight, rest, 1)
    if section.previous(state, 0) is some(from) {
      paths_are_arrivals(
        sections,
        widths,
        layer - 1,
        from,
        weight,
        rest.with_item_at(section.bit, 0),
      )
    }

    if section.previous(state, 1) is some(from) {
      paths_are_arrivals(
        sections,
        widths,
        layer - 1,
        from,
        weight - 1,
        rest.with_item_at(section.bit, 1),
      )
    }
  }
}

proof fn whole_paths_are_words(sections: [Section], widths: [Size], weight: Int) {
  require are_chained(sections, widths)

  spec length = sections.size
  claim paths_to(sections, length, 0, weight)
    == all_words(length).count(word => has_path(sections, word) and weight_of(word) == weight)

  spec zeros = repeated_byte(0, length)
  paths_are_arrivals(sections, widths, length, 0, weight, zeros)
  prove every word in all_words(length) {
    arrives(sections, word, length, 0, weight, zeros)
      == (has_path(sections, word) and weight_of(word) == weight)
  }
}
