// Counts the paths through a trellis by how many ones they have.
//
// Each state of layer i has a row of i + 1 counts, one for each weight so far, and each count is a
// fixed number of 64-bit limbs, lowest first. Only two layers are kept at a time.

part proofs/limbs, proofs/rows, proofs/paths

import big { Nat, limbs_value, place_value, power }
import ./sections {
  Bit, Section, are_chained, bits_read, both_ways_agree, edges_come_from_states, has_path,
  labels_decide_the_word, merges_in, no_bit_is_read_twice, state_at,
}
import ./words { all_words, has_one, is_word, weight_of }

// No count is more than the number of codewords, which is 2^dimension.
fn limbs_for(dimension: Size) -> Size { dimension / 64 + 1 }

// The most counts that any of these layers has.
spec fn most_counts(widths: [Size]) -> Int {
  width = widths.last() else return 0
  max(most_counts(widths[..widths.size - 1]), (1 << width) * widths.size)
}

// Two copies of the largest layer, whose counts each have room for dimension + 1 bits.
pub spec fn bytes_for(widths: [Size], dimension: Int) -> Int {
  2 * most_counts(widths) * 8 * (dimension + 1).ceil_div(64)
}

// No `max_states` allows more than this.
pub spec fn is_plannable(widths: [Size], dimension: Int) -> Bool {
  dimension < widths.size <= 1 << 32 and every width in widths { width <= 32 }
}

fn largest_layer(widths: [Size], dimension: Size) -> i128 {
  proved require is_plannable(widths, dimension)
  claim never panics
  claim 0 <= result <= 1 << 96
  claim if widths.size > 0 { result >= limbs_for(dimension) }
  claim 2 * 8 * result == bytes_for(widths, dimension)

  var most: i128 = 0
  for layer, width in widths {
    invariant most == most_counts(widths[..layer]) and 0 <= most <= 1 << 64

    most = max(most, i128(1 << width) * (layer + 1))
  }

  most * limbs_for(dimension)
}

pub fn working_bytes(widths: [Size], dimension: Size) -> i128 {
  proved require is_plannable(widths, dimension)
  claim result == bytes_for(widths, dimension)

  2 * 8 * largest_layer(widths, dimension)
}

// A claim can't ask about calls of `List.filled`, so the states' memory all comes from here.
fn new_layer(size: Size) -> List<u64> { List.filled(size, u64(0)) }

// Just two layers were allocated, and they have this many bytes between them.
pub spec fn made_layers_of(bytes: Int) -> Bool {
  new_layer.calls.size == 2 and every new_layer(_) returned layer { 2 * 8 * layer.size == bytes }
}

pub fn count(sections: [Section], widths: [Size], dimension: Size) -> List<Nat> {
  proved require are_chained(sections, widths) and merges_in(sections) == dimension
  proved require is_plannable(widths, dimension)
  claim made_layers_of(bytes_for(widths, dimension))
  claim result.size == widths.size
  claim every weight, paths in result {
    paths.value() == all_words(sections.size)
      .count(word => has_path(sections, word) and weight_of(word) == weight)
  }

  limbs = limbs_for(dimension)
  size = Int(largest_layer(widths, dimension))
  var before = new_layer(size), after = new_layer(size)
  before[0] = 1
  proof big.fits_in_limbs(power(2, dimension), dimension + 1)
  proof first_layer_has_one_path(sections, before, limbs)
  for position in 0..sections.size {
    invariant is_layer(before, sections, position, limbs)

    advance(sections, position, before, edit after, limbs)
    swap(edit before, edit after)
  }

  proof last_row_has_the_counts(sections, before, limbs)
  prove every weight in 0..widths.size {
    paths_to(sections, sections.size, 0, weight) == all_words(sections.size)
      .count(word => has_path(sections, word) and weight_of(word) == weight)
  } by {
    whole_paths_are_words(sections, widths, weight)
  }

  List.filled_by(widths.size, weight => Nat.from_limbs(before.chunk(weight, limbs)))
}

// Works out the layer after a position from the one before it.
simd fn advance(
  sections: [Section],
  position: Size,
  before: [u64],
  edit after: [u64],
  limbs: Size,
) {
  proved require can_count(sections, limbs) and position < sections.size
  proved require is_layer(before, sections, position, limbs)
  claim never allocates
  claim is_layer(after, sections, position + 1, limbs)

  for state in 0..1 << sections[position].width {
    invariant has_rows(after, sections, position + 1, limbs, state)

    fill_row(
      sections,
      position,
      u32(state),
      before,
      edit after.chunk(state, (position + 2) * limbs),
      limbs,
    )
  }
}

inline fn fill_row(
  sections: [Section],
  position: Size,
  state: u32,
  before: [u64],
  edit row: [u64],
  limbs: Size,
) {
  proved require can_count(sections, limbs) and position < sections.size
  proved require is_layer(before, sections, position, limbs)
  proved require state < 1 << sections[position].width and row.size == (position + 2) * limbs
  claim is_row(row, sections, position + 1, limbs, state)

  section = sections[position]
  row_size = (position + 1) * limbs
  proof sources_are_rows(before, sections, position, limbs, state)
  match (section.previous(state, 0), section.previous(state, 1)) {
    (some(by_zero), some(by_one)) => {
      level = before.chunk(by_zero, row_size)
      raised = before.chunk(by_one, row_size)
      proof rows_cover_any_weight(raised, sections, position, limbs, by_one)
      prove every weight in 1..row_size + 1 {
        count_in(level, weight, limbs) + count_in(raised, weight - 1, limbs)
          < place_value(2 * limbs)
      } by {
        counts_never_wrap(sections, limbs, position + 1, state, weight)
      }

      merge_rows(level, raised, edit row, limbs)
    }
    (some(by_zero), none) => {
      level = before.chunk(by_zero, row_size)
      proof rows_cover_any_weight(level, sections, position, limbs, by_zero)
      keep_row(level, edit row, limbs)
    }
    (none, some(by_one)) => {
      raised = before.chunk(by_one, row_size)
      proof rows_cover_any_weight(raised, sections, position, limbs, by_one)
      raise_row(raised, edit row, limbs)
    }
    (none, none) => panic("every state has an edge into it")
  }
}

// An edge with a 0 leaves each count at its weight.
inline fn keep_row(level: [u64], edit row: [u64], limbs: Size) {
  proved require limbs >= 1 and level.size % limbs == 0 and row.size == level.size + limbs
  claim every weight in 0..row.size {
    count_in(row, weight, limbs) == count_in(level, weight, limbs)
  }

  row[..level.size].copy_from(level)
  row[level.size..].fill(0)
  prove every weight in 0..row.size {
    count_in(row, weight, limbs) == count_in(level, weight, limbs)
  } by {
    zeros_count_nothing(row[level.size..], weight - level.size / limbs, limbs)
  }
}

// An edge with a 1 moves each count up by one weight.
inline fn raise_row(raised: [u64], edit row: [u64], limbs: Size) {
  proved require limbs >= 1 and row.size == raised.size + limbs
  claim every weight in 0..row.size {
    count_in(row, weight, limbs) == count_in(raised, weight - 1, limbs)
  }

  row[..limbs].fill(0)
  row[limbs..].copy_from(raised)
  prove every weight in 0..row.size {
    count_in(row, weight, limbs) == count_in(raised, weight - 1, limbs)
  } by {
    zeros_count_nothing(row[..limbs], weight, limbs)
  }
}

inline fn merge_rows(level: [u64], raised: [u64], edit row: [u64], limbs: Size) {
  proved require can_merge(level, raised, limbs) and row.size == level.size + limbs
  claim every weight in 0..row.size {
    count_in(row, weight, limbs)
      == count_in(level, weight, limbs) + count_in(raised, weight - 1, limbs)
  }

  top = level.size
  proof overlapping_sums_fit(level, raised, limbs)
  row[..limbs].copy_from(level[..limbs])
  add_counts(level[limbs..], raised[..top - limbs], edit row[limbs..top], limbs)
  spec sums = row[limbs..top]
  row[top..].copy_from(raised[top - limbs..])
  prove every weight in 0..row.size {
    count_in(row, weight, limbs)
      == count_in(level, weight, limbs) + count_in(raised, weight - 1, limbs)
  } by {
    merged_counts_add(level, raised, sums, limbs, weight)
  }
}

// Every sum fits in its own limbs, so a carry never crosses from one count to the next.
inline fn add_counts(a: [u64], b: [u64], edit sums: [u64], limbs: Size) {
  require a.size == sums.size, b.size == sums.size

  proved require sums_fit(a, b, limbs)
  claim are_sums(sums, a, b, limbs)

  if limbs == 1 {
    for at in 0..sums.size { sums[at] = a[at] +% b[at] }
    proof single_limbs_add(sums, a, b)
    return
  }

  var carry: i128 = 0
  for at in 0..sums.size {
    invariant carry == carry_into(a, b, at) and are_added(sums, a, b, at)

    sum = i128(a[at]) + b[at] + carry
    sums[at] = u64.wrap(sum)
    carry = sum >> 64
  }

  prove every weight in 0..sums.size {
    count_in(sums, weight, limbs) == count_in(a, weight, limbs) + count_in(b, weight, limbs)
  } by {
    carries_stay_in_counts(sums, a, b, limbs, weight)
  }
}
