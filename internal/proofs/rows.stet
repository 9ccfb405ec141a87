// Why each row counts the paths to its state, and why no count outgrows its limbs.

part of weights

spec fn width_at(sections: [Section], layer: Int) -> Int {
  require 0 <= layer <= sections.size

  if layer == 0 { 0 } else { sections[layer - 1].width }
}

spec fn can_count(sections: [Section], limbs: Int) -> Bool {
  limbs >= 1
    and power(2, merges_in(sections)) < place_value(2 * limbs)
    and every position, section in sections { section.follows(width_at(sections, position)) }
}

// Only a section whose edges merge can double the number of paths to a state.
proof fn merges_limit_paths(sections: [Section], layer: Int, state: u32, weight: Int) {
  require 0 <= layer <= sections.size

  claim paths_to(sections, layer, state, weight) <= power(2, merges_in(sections[..layer]))

  if layer > 0 {
    spec section = sections[layer - 1]
    if section.previous(state, 0) is some(from) {
      merges_limit_paths(sections, layer - 1, from, weight)
    }

    if section.previous(state, 1) is some(from) {
      merges_limit_paths(sections, layer - 1, from, weight - 1)
    }
  }
}

proof fn counts_never_wrap(sections: [Section], limbs: Int, layer: Int, state: u32, weight: Int) {
  require can_count(sections, limbs), 0 <= layer <= sections.size

  claim paths_to(sections, layer, state, weight) < place_value(2 * limbs)

  merges_limit_paths(sections, layer, state, weight)
  prove power(2, merges_in(sections[..layer])) <= power(2, merges_in(sections))
}

spec fn can_merge(level: [u64], raised: [u64], limbs: Int) -> Bool {
  1 <= limbs <= level.size
    and level.size % limbs == 0
    and raised.size == level.size
    and every weight in 1..level.size + 1 {
      count_in(level, weight, limbs) + count_in(raised, weight - 1, limbs) < place_value(2 * limbs)
    }
}

proof fn ends_split_off(level: [u64], raised: [u64], limbs: Int, weight: Int) {
  require can_merge(level, raised, limbs)

  spec overlap = level.size - limbs
  claim count_in(level, weight, limbs)
    == count_in(level[..limbs], weight, limbs) + count_in(level[limbs..], weight - 1, limbs)
  claim count_in(raised, weight - 1, limbs)
    == count_in(raised[..overlap], weight - 1, limbs)
      + count_in(raised[overlap..], weight - level.size / limbs, limbs)
}

proof fn overlapping_sums_fit(level: [u64], raised: [u64], limbs: Int) {
  require can_merge(level, raised, limbs)

  spec overlap = level.size - limbs
  claim sums_fit(level[limbs..], raised[..overlap], limbs)

  prove every weight in 0..overlap {
    count_in(level[limbs..], weight, limbs) + count_in(raised[..overlap], weight, limbs)
      < place_value(2 * limbs)
  } by {
    ends_split_off(level, raised, limbs, weight + 1)
  }
}

proof fn merged_counts_add(level: [u64], raised: [u64], sums: [u64], limbs: Int, weight: Int) {
  spec overlap = level.size - limbs

  require can_merge(level, raised, limbs), sums.size == overlap
  require are_sums(sums, level[limbs..], raised[..overlap], limbs)

  claim count_in(level[..limbs] + (sums + raised[overlap..]), weight, limbs)
    == count_in(level, weight, limbs) + count_in(raised, weight - 1, limbs)

  joined_rows_keep_counts(sums, raised[overlap..], level.size / limbs - 1, limbs, weight - 1)
}

spec fn is_row(row: [u64], sections: [Section], layer: Int, limbs: Int, state: u32) -> Bool {
  0 <= layer <= sections.size and row.size == (layer + 1) * limbs and every weight in 0..layer + 1 {
    count_in(row, weight, limbs) == paths_to(sections, layer, state, weight)
  }
}

// The first so many states of a layer have their rows.
spec fn has_rows(rows: [u64], sections: [Section], layer: Int, limbs: Int, states: Int) -> Bool {
  states <= 1 << 32 and every state in 0..states {
    is_row(chunk_of(rows, state, (layer + 1) * limbs), sections, layer, limbs, u32(state))
  }
}

spec fn is_layer(rows: [u64], sections: [Section], layer: Int, limbs: Int) -> Bool {
  0 <= layer <= sections.size
    and has_rows(rows, sections, layer, limbs, 1 << width_at(sections, layer))
}

proof fn first_layer_has_one_path(sections: [Section], rows: [u64], limbs: Int) {
  require 1 <= limbs <= rows.size, rows[0] == 1, every at in 1..rows.size { rows[at] == 0 }

  claim is_layer(rows, sections, 0, limbs)

  big.value_of_one(rows[..limbs])
}

// A row has no counts past its end, and there are no paths of those weights either.
proof fn rows_cover_any_weight(
  row: [u64],
  sections: [Section],
  layer: Int,
  limbs: Int,
  state: u32,
) {
  require limbs >= 1, is_row(row, sections, layer, limbs, state)

  claim limbs <= row.size and row.size % limbs == 0 and layer < row.size
  claim every weight in -1..row.size + limbs {
    count_in(row, weight, limbs) == paths_to(sections, layer, state, weight)
  }
}

proof fn sources_are_rows(
  before: [u64],
  sections: [Section],
  position: Int,
  limbs: Int,
  state: u32,
) {
  require can_count(sections, limbs), 0 <= position < sections.size
  require is_layer(before, sections, position, limbs), state < 1 << sections[position].width

  spec section = sections[position]
  spec row_size = (position + 1) * limbs
  claim if section.previous(state, 0) is some(from) {
    is_row(chunk_of(before, from, row_size), sections, position, limbs, from)
  }

  claim if section.previous(state, 1) is some(from) {
    is_row(chunk_of(before, from, row_size), sections, position, limbs, from)
  }

  edges_come_from_states(section, width_at(sections, position), state)
}

proof fn last_row_has_the_counts(sections: [Section], rows: [u64], limbs: Int) {
  spec length = sections.size

  require limbs >= 1, is_layer(rows, sections, length, limbs)

  claim every weight in 0..length + 1 {
    count_in(rows, weight, limbs) == paths_to(sections, length, 0, weight)
  } by {
    spec row = chunk_of(rows, 0, (length + 1) * limbs)
    prove is_row(row, sections, length, limbs, 0)
  }
}
