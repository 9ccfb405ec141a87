// Finds the two cheapest paths through a trellis. A path's cost is the sum of the confidences of
// its ones.
//
// The forward pass keeps just the least cost of reaching each state. That's enough for the second
// path too. It joins the best one for the last time at some state, along the edge that lost there,
// and before that edge it's as cheap as it can be. So it's the detour that lost by the least.

part proofs/forward, proofs/backward

import ./sections {
  Bit, Section, Slot, Width, are_chained, bits_read, has_path, no_bit_is_read_twice, remove_slot,
  state_at,
}
import ./words { confidence_at, has_one, is_word, score_of, total_magnitude }

// The least cost of reaching each state, a layer at a time. Layer i begins at starts[i].
pub type CostTable {
  costs: List<i32>,
  starts: List<Size>,
  pub readonly widths: ProofOnly<List<Size>>,
}
  claim are_laid_out(@starts, @widths) and @costs.size == @starts[@widths.size]
  claim @costs.size == 0 or @costs[0] == 0

pub spec fn CostTable.bytes(self) -> Int { 4 * @costs.size }

pub data Path { word: List<u8>, cost: Int }

// The edge with this bit, into this state, from the layer at this position.
data Detour { position: Size, state: u32, bit: Bit, extra_cost: Int }

// States are worked on in blocks of this many, which is one vector.
const lanes = 8

// A narrow layer is padded to a whole block. No real state's cost depends on the padding.
fn layer_size(width: Size) -> Size { max(1 << width, lanes) }

pub fn table_bytes(widths: [Size]) -> Size {
  claim result == 4 * padded_states(widths)

  4 * widths.sum(width => layer_size(width))
}

pub spec fn padded_states(widths: [Size]) -> Int { widths.sum(width => max(1 << width, lanes)) }

pub fn CostTable.new(widths: [Size]) -> CostTable {
  claim result.widths == widths and result.bytes() == 4 * padded_states(widths)

  var starts: List<Size> = [0]
  for layer, width in widths { starts.push(starts[layer] + layer_size(width)) }
  CostTable { costs: List.filled(starts[widths.size], i32(0)), starts, widths: proof_only(widths) }
}

// There's a confidence for each section, and any sum of them fits in an i32.
pub spec fn can_decode(sections: [Section], widths: [Size], confidences: [i32]) -> Bool {
  are_chained(sections, widths)
    and confidences.size == sections.size
    and total_magnitude(confidences) <= i32.max_value()
}

// The sum of the confidences of a word's ones.
pub spec fn cost_of(word: [u8], confidences: [i32]) -> Int {
  range_list(0, word.size)
    .sum(at => if has_one(word, at) { confidence_at(confidences, at) } else { 0 })
}

pub spec fn Path.is_through(self, sections: [Section], confidences: [i32]) -> Bool {
  is_word(@word, sections.size)
    and has_path(sections, @word)
    and @cost == cost_of(@word, confidences)
}

pub fn CostTable.two_cheapest(edit self, sections: [Section], confidences: [i32]) -> (Path, Path?) {
  proved require can_decode(sections, @widths, confidences)
  claim @widths == old @widths
  claim never panics
  claim result.0.cost.abs() <= 1 << 31
    and if result.1 is some(second) { second.cost.abs() <= 1 << 34 }
  claim result.0.is_through(sections, confidences)
  claim if result.1 is some(second) {
    second.is_through(sections, confidences)
      and second.word != result.0.word
      and second.cost >= result.0.cost
  }

  claim every rival: List<u8> {
    if is_word(rival, sections.size) and has_path(sections, rival) and rival != result.0.word {
      result.1 is some(second) and cost_of(rival, confidences) >= second.cost
    }
  }

  spec graph = Graph { sections, widths: @widths, confidences }
  @fill(sections, confidences)
  cost = Int(@costs[@starts[sections.size]])
  var word = List.filled(sections.size, u8(0))
  cheapest = @trace_back(sections, confidences, sections.size, 0, edit word)
  prove graph.has_layer(@costs, @starts[sections.size], sections.size)
    and graph.has_state(sections.size, 0)
  proof traced_word_is_cheapest(graph, word)
  prove every rival: List<u8> {
    if is_word(rival, sections.size) and has_path(sections, rival) and rival != word {
      cheapest is some(detour) and cost_of(rival, confidences) >= cost + detour.extra_cost
    }
  } by {
    no_rival_beats_the_detour(graph, word, cheapest, rival)
  }

  detour = cheapest else return (Path { word, cost }, none)
  var other = copy word
  section = sections[detour.position]
  other[section.bit] = detour.bit
  from = section.previous(detour.state, detour.bit) else panic("a detour is an edge")
  proof no_bit_is_read_twice(sections, @widths)
  proof table_has_both_costs(graph, @costs, @starts, detour.position, detour.state)
  proof edges_join_states(graph, detour.position, detour.state, detour.bit)
  _ = @trace_back(sections, confidences, detour.position, from, edit other)
  proof detour_is_a_path(graph, word, detour, from, other)
  (Path { word, cost }, Path { word: other, cost: cost + detour.extra_cost })
}

simd fn CostTable.fill(edit self, sections: [Section], confidences: [i32]) {
  spec graph = Graph { sections, widths: old @widths, confidences }
  proved require can_decode(sections, @widths, confidences)
  claim never allocates
  claim @widths == old @widths and graph.is_filled(@costs, @starts, sections.size)

  for position, section in sections {
    // Every layer so far holds its states' least costs.
    invariant @costs.size == old @costs.size and graph.is_filled(@costs, @starts, position)

    (start, middle, end) = (@starts[position], @starts[position + 1], @starts[position + 2])
    proof sizes_suit_section(section, @widths[position])
    spec before = @costs
    advance(section, confidences[section.bit], @costs[start..middle], edit @costs[middle..end])
    proof advancing_fills_a_layer(graph, before, @costs, @starts, position)
  }
}

// Works out one layer's costs from those of the layer before. Each cost is a sum of different
// confidences, so the wrapping additions below never wrap, and only save a guard in each lane.
// `sums_never_wrap` proves that.
inline fn advance(section: Section, confidence: i32, before: [i32], edit after: [i32]) {
  proved require after.size == max(1 << section.width, lanes)
  proved require can_advance(section, before.size)
  claim never panics
  claim is_advanced(section, confidence, before, after)

  match section.kind {
    :merges => merge(section.flips, confidence, before, edit after)
    :opens(slot) => fork(section.flips, slot, confidence, before, edit after)
    :always_zero => after.copy_from(before)
  }
}

inline fn merge(flips: u32, confidence: i32, before: [i32], edit after: [i32]) {
  proved require is_layer_size(before.size) and is_layer_size(after.size)
  proved require flips < before.size and after.size <= before.size
  claim never panics
  claim every state in 0..after.size / lanes * lanes {
    after[state] == merged(flips, confidence, before, u32(state))
  }

  for block in 0..after.size / lanes {
    first = u32(block * lanes)
    by_zero = load(before, first)
    by_one = gather(before, first ^ flips, in_order)
    var costs = [i32(0); lanes]
    for lane in 0..lanes { costs[lane] = min(by_zero[lane], by_one[lane] +% confidence) }
    prove every lane in 0..lanes {
      costs[lane] == merged(flips, confidence, before, u32(first + lane))
    } by {
      flips_keep_blocks(first, u32(lane), flips)
    }

    for lane in 0..lanes { after[block * lanes + lane] = costs[lane] }
  }
}

inline fn fork(flips: u32, slot: Slot, confidence: i32, before: [i32], edit after: [i32]) {
  proved require is_layer_size(before.size) and is_layer_size(after.size)
  proved require flips < before.size and 1 << slot < after.size <= 2 * before.size
  claim never panics
  claim every state in 0..after.size / lanes * lanes {
    after[state] == forked(flips, slot, confidence, before, u32(state))
  }

  var offsets = [u32(0); lanes]
  for lane in 0..lanes { offsets[lane] = remove_slot(in_order[lane], slot) }
  prove every lane in 0..lanes {
    offsets[lane] == remove_slot(u32(lane), slot) and offsets[lane] < lanes
  }

  opened = u32(1) << slot
  for block in 0..after.size / lanes {
    // The blocks before this one are finished.
    invariant every state in 0..block * lanes {
      after[state] == forked(flips, slot, confidence, before, u32(state))
    }

    first = u32(block * lanes)
    from = remove_slot(first, slot)
    proof blocks_stay_in_layer(from, flips, u32(before.size))
    by_zero = gather(before, from, offsets)
    by_one = gather(before, from ^ flips, offsets)
    var costs = [i32(0); lanes]
    for lane in 0..lanes {
      is_one = (first | in_order[lane]) & opened != 0
      costs[lane] = if is_one { by_one[lane] +% confidence } else { by_zero[lane] }
    }

    prove every lane in 0..lanes {
      costs[lane] == forked(flips, slot, confidence, before, u32(first + lane))
    } by {
      slots_keep_blocks(first, u32(lane), flips, slot)
    }

    for lane in 0..lanes { after[block * lanes + lane] = costs[lane] }
  }
}

const in_order: [u32; lanes] = [0, 1, 2, 3, 4, 5, 6, 7]

// Returns the costs of the states `state ^ offset`. The offsets are less than 8, so those states
// are all in one block, and this is one load and one shuffle.
inline fn gather(layer: [i32], state: u32, offsets: [u32; lanes]) -> [i32; lanes] {
  proved require every offset in offsets { offset < lanes }
  claim every lane in 0..lanes { result[lane] == cost_at(layer, state ^ offsets[lane]) }

  block = load(layer, state & ~u32(lanes - 1))
  var costs = [i32(0); lanes]
  for lane in 0..lanes {
    costs[lane] = block[Int((state ^ offsets[lane]) & (lanes - 1))]
  }

  costs
}

inline fn load(layer: [i32], first: u32) -> [i32; lanes] {
  require Int(first) + lanes <= layer.size

  claim every lane in 0..lanes { result[lane] == layer[first + lane] }

  var costs = [i32(0); lanes]
  for lane in 0..lanes { costs[lane] = layer[Int(first) + lane] }
  costs
}

// Writes the bits of the cheapest path to a state of this layer. Returns the cheapest detour from
// it, if any other path leads there. Ties are broken by bits and positions, and never by a state's
// number, which can differ between two plans that have the same order.
fn CostTable.trace_back(
  self,
  sections: [Section],
  confidences: [i32],
  layer: Size,
  end: u32,
  edit word: [u8],
) -> Detour? {
  spec graph = Graph { sections, widths: @widths, confidences }
  proved require graph.is_valid() and graph.is_filled(@costs, @starts, sections.size)
  proved require graph.has_state(layer, end) and is_word(word, sections.size)
  claim is_word(word, sections.size) and graph.is_traced(word, layer, end, 0)
  claim every later in layer..sections.size {
    sections[later].label(word) == sections[later].label(old word)
  }

  claim graph.is_cheapest_detour(result, layer, end, 0)

  proof no_bit_is_read_twice(sections, @widths)
  var state = end, cheapest: Detour? = none
  for position, section in reverse sections[..layer] {
    invariant state == graph.best_state(layer, end, position) and graph.has_state(position, state)

    // The word has the best path's bits from here on, and the cheapest detour from those is known.
    invariant is_word(word, sections.size) and graph.is_traced(word, layer, end, position)
    invariant graph.is_cheapest_detour(cheapest, layer, end, position)

    proof table_has_both_costs(graph, @costs, @starts, position, state)
    var bit: Bit = 0
    match section.kind {
      :merges => {
        start = @starts[position]
        with_zero = Int(@costs[start + state])
        with_one = Int(@costs[start + (state ^ section.flips)]) + confidences[section.bit]
        bit = u8(Int(with_one < with_zero))
        extra_cost = (with_one - with_zero).abs()
        if extra_cost < (cheapest?.extra_cost else Int.max_value()) {
          cheapest = Detour { position, state, bit: 1 - bit, extra_cost }
        }
      }
      :opens(slot) => bit = u8((state >> slot) & 1)
      :always_zero => {}
    }

    prove bit == graph.best_bit(position, state)
    proof edges_join_states(graph, position, state, bit)
    word[section.bit] = bit
    state = section.previous(state, bit) else panic("the bit was chosen from the state's edges")
  }

  cheapest
}
