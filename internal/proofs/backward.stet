// Why tracing back finds the cheapest path, and why its cheapest detour is the next one.

part of viterbi

// The bit of the cheapest edge into a state, from the layer at this position.
spec fn Graph.best_bit(self, position: Int, state: u32) -> Bit {
  require 0 <= position < @sections.size

  match @sections[position].kind {
    :merges => if @extra_for_one(position, state) < 0 { 1 } else { 0 }
    :opens(slot) => if has_bit32(state, slot) { 1 } else { 0 }
    :always_zero => 0
  }
}

// Where two edges merge, how much more it costs to arrive by the 1 than by the 0.
spec fn Graph.extra_for_one(self, position: Int, state: u32) -> Int {
  require 0 <= position < @sections.size

  @least_cost(position, state ^ @sections[position].flips)
    + @cost_of_one(position)
    - @least_cost(position, state)
}

// Where the cheapest path to the state `end` of a layer is, in an earlier layer.
spec fn Graph.best_state(self, layer: Int, end: u32, earlier: Int) -> u32 {
  require 0 <= earlier <= layer <= @sections.size
  decreases layer - earlier

  if earlier == layer { return end }
  state = @best_state(layer, end, earlier + 1)
  @sections[earlier].previous(state, @best_bit(earlier, state)) else 0
}

// The word has that path's bits, from a position on.
spec fn Graph.is_traced(self, word: [u8], layer: Int, end: u32, from: Int) -> Bool {
  0 <= from <= layer <= @sections.size and every position in from..layer {
    @sections[position].label(word) == @best_bit(position, @best_state(layer, end, position + 1))
  }
}

// Of the edges that merge into that path from a position on, this is the one that lost by least.
spec fn Graph.is_cheapest_detour(self, found: Detour?, layer: Int, end: u32, from: Int) -> Bool {
  0 <= from <= layer <= @sections.size
    and (if found is some(detour) {
      from <= detour.position < layer
        and @sections[detour.position].kind is :merges
        and detour.state == @best_state(layer, end, detour.position + 1)
        and @has_state(detour.position + 1, detour.state)
        and detour.bit != @best_bit(detour.position, detour.state)
        and detour.extra_cost == @extra_for_one(detour.position, detour.state).abs()
    })
    and every position in from..layer {
      if @sections[position].kind is :merges {
        found is some(detour)
          and detour.extra_cost
            <= @extra_for_one(position, @best_state(layer, end, position + 1)).abs()
      }
    }
}

proof fn table_has_both_costs(
  graph: Graph,
  costs: [i32],
  starts: [Size],
  position: Int,
  state: u32,
) {
  require graph.is_valid(), graph.is_filled(costs, starts, graph.sections.size)
  require 0 <= position < graph.sections.size, graph.has_state(position + 1, state)

  spec section = graph.sections[position]
  claim graph.extra_for_one(position, state).abs() <= 1 << 33
  claim if section.kind is :merges {
    cost_at(costs, starts[position] + state) == graph.least_cost(position, state)
      and cost_at(costs, starts[position] + (state ^ section.flips))
        == graph.least_cost(position, state ^ section.flips)
  }

  sections.edges_come_from_states(section, graph.widths[position], state)
  sums_never_wrap(graph, position, state)
  sums_never_wrap(graph, position, state ^ section.flips)
}

proof fn edges_join_states(graph: Graph, position: Int, state: u32, bit: Bit) {
  require graph.is_valid(),
    0 <= position < graph.sections.size,
    graph.has_state(position + 1, state)

  spec section = graph.sections[position]
  claim if section.previous(state, bit) is some(from) {
    graph.has_state(position, from) and section.next(from, bit) == state
  }

  sections.edges_come_from_states(section, graph.widths[position], state)
  if section.previous(state, bit) is some(from) {
    sections.both_ways_agree(section, from, bit, state)
  }
}

// The best edge into a state gives its least cost, and any other is one that merges and loses.
proof fn edges_cost_their_extra(graph: Graph, position: Int, state: u32, bit: Bit) {
  require 0 <= position < graph.sections.size

  spec section = graph.sections[position]
  spec is_best = bit == graph.best_bit(position, state)
  claim (section.previous(state, bit) is not none) == (is_best or section.kind is :merges)
  claim if section.previous(state, bit) is some(from) {
    graph.least_cost(position, from) + (if bit == 1 { graph.cost_of_one(position) } else { 0 })
      == graph.least_cost(position + 1, state)
        + if is_best { 0 } else { graph.extra_for_one(position, state).abs() }
  }
}

// The cost of a word's edges before this layer.
spec fn Graph.cost_before(self, word: [u8], layer: Int) -> Int {
  require 0 <= layer <= @sections.size

  if layer == 0 { return 0 }
  @cost_before(word, layer - 1)
    + if @sections[layer - 1].label(word) == 1 { @cost_of_one(layer - 1) } else { 0 }
}

proof fn costs_are_sums(graph: Graph, word: [u8], layer: Int) {
  require 0 <= layer <= graph.sections.size

  claim graph.cost_before(word, layer)
    == bits_read(graph.sections)[..layer]
      .sum(at => if has_one(word, at) { confidence_at(graph.confidences, at) } else { 0 })

  if layer > 0 { costs_are_sums(graph, word, layer - 1) }
}

// A word costs the same in the trellis's order as in the caller's.
proof fn order_keeps_costs(graph: Graph, word: [u8]) {
  require graph.is_valid(), word.size == graph.sections.size

  claim graph.cost_before(word, word.size) == cost_of(word, graph.confidences)

  costs_are_sums(graph, word, word.size)
  permutation_sum(bits_read(graph.sections), range_list(0, word.size), at => if has_one(word, at) {
    confidence_at(graph.confidences, at)
  } else {
    0
  })
}

proof fn no_path_is_cheaper(graph: Graph, word: [u8], layer: Int) {
  require 0 <= layer <= graph.sections.size

  claim if state_at(graph.sections, word, layer) is some(state) {
    graph.cost_before(word, layer) >= graph.least_cost(layer, state)
  }

  if layer > 0
      and state_at(graph.sections, word, layer) is some(state)
      and state_at(graph.sections, word, layer - 1) is some(from) {
    spec section = graph.sections[layer - 1]
    no_path_is_cheaper(graph, word, layer - 1)
    sections.both_ways_agree(section, from, section.label(word), state)
  }
}

proof fn best_states_exist(graph: Graph, layer: Int, end: u32, earlier: Int) {
  require graph.is_valid(), graph.has_state(layer, end), 0 <= earlier <= layer
  decreases layer - earlier

  claim graph.has_state(earlier, graph.best_state(layer, end, earlier))

  if earlier < layer {
    spec state = graph.best_state(layer, end, earlier + 1)
    best_states_exist(graph, layer, end, earlier + 1)
    edges_join_states(graph, earlier, state, graph.best_bit(earlier, state))
  }
}

// A word that's on the best path in one layer, and has its bits from there on, stays on it and
// falls no further behind.
proof fn traced_bits_add_nothing(graph: Graph, word: [u8], layer: Int, end: u32, from: Int) {
  require graph.is_valid(), graph.has_state(layer, end), graph.is_traced(word, layer, end, from)
  require state_at(graph.sections, word, from) == graph.best_state(layer, end, from)
  decreases layer - from

  claim state_at(graph.sections, word, layer) == end
  claim graph.cost_before(word, layer) - graph.least_cost(layer, end)
    == graph.cost_before(word, from) - graph.least_cost(from, graph.best_state(layer, end, from))

  if from < layer {
    spec state = graph.best_state(layer, end, from + 1)
    best_states_exist(graph, layer, end, from + 1)
    edges_join_states(graph, from, state, graph.best_bit(from, state))
    edges_cost_their_extra(graph, from, state, graph.best_bit(from, state))
    traced_bits_add_nothing(graph, word, layer, end, from + 1)
  }
}

proof fn traced_word_costs_least(graph: Graph, word: [u8], layer: Int, end: u32) {
  require graph.is_valid(), graph.has_state(layer, end), graph.is_traced(word, layer, end, 0)

  claim state_at(graph.sections, word, layer) == end
  claim graph.cost_before(word, layer) == graph.least_cost(layer, end)

  best_states_exist(graph, layer, end, 0)
  traced_bits_add_nothing(graph, word, layer, end, 0)
}

proof fn traced_word_is_cheapest(graph: Graph, word: [u8]) {
  spec length = graph.sections.size

  require graph.is_valid(), word.size == length, graph.is_traced(word, length, 0, 0)

  claim has_path(graph.sections, word)
  claim cost_of(word, graph.confidences) == graph.least_cost(length, 0)

  traced_word_costs_least(graph, word, length, 0)
  order_keeps_costs(graph, word)
}

proof fn detour_is_a_path(graph: Graph, best: [u8], detour: Detour, from: u32, word: [u8]) {
  spec length = graph.sections.size
  spec section = graph.sections[detour.position]

  require graph.is_valid(), word.size == length
  require graph.is_traced(best, length, 0, 0), graph.is_cheapest_detour(detour, length, 0, 0)
  require section.previous(detour.state, detour.bit) == from, section.label(word) == detour.bit
  require graph.is_traced(word, detour.position, from, 0)
  require every later in detour.position + 1..length {
    graph.sections[later].label(word) == graph.sections[later].label(best)
  }

  claim has_path(graph.sections, word) and word != best
  claim cost_of(word, graph.confidences) == graph.least_cost(length, 0) + detour.extra_cost

  edges_join_states(graph, detour.position, detour.state, detour.bit)
  edges_cost_their_extra(graph, detour.position, detour.state, detour.bit)
  traced_word_costs_least(graph, word, detour.position, from)
  traced_bits_add_nothing(graph, word, length, 0, detour.position + 1)
  order_keeps_costs(graph, word)
}

// A path that's with the best one in some layer has either come the same way, or joined it by an
// edge that lost.
proof fn rivals_pay_to_join(graph: Graph, best: [u8], cheapest: Detour?, rival: [u8], layer: Int) {
  spec length = graph.sections.size

  require graph.is_traced(best, length, 0, 0), graph.is_cheapest_detour(cheapest, length, 0, 0)
  require 0 <= layer <= length,
    state_at(graph.sections, rival, layer) == graph.best_state(length, 0, layer)

  spec state = graph.best_state(length, 0, layer)
  claim (every position in 0..layer {
    graph.sections[position].label(rival) == graph.sections[position].label(best)
  })
    or (cheapest is some(detour)
      and graph.cost_before(rival, layer) >= graph.least_cost(layer, state) + detour.extra_cost)

  if layer > 0 and state_at(graph.sections, rival, layer - 1) is some(from) {
    spec section = graph.sections[layer - 1]
    spec bit = section.label(rival)
    sections.both_ways_agree(section, from, bit, state)
    edges_cost_their_extra(graph, layer - 1, state, bit)
    if bit == graph.best_bit(layer - 1, state) {
      rivals_pay_to_join(graph, best, cheapest, rival, layer - 1)
    } else {
      no_path_is_cheaper(graph, rival, layer - 1)
    }
  }
}

proof fn no_rival_beats_the_detour(graph: Graph, best: [u8], cheapest: Detour?, rival: [u8]) {
  spec length = graph.sections.size

  require graph.is_valid(), is_word(best, length), is_word(rival, length)
  require graph.is_traced(best, length, 0, 0), graph.is_cheapest_detour(cheapest, length, 0, 0)
  require has_path(graph.sections, rival), rival != best

  claim cheapest is some(detour)
    and cost_of(rival, graph.confidences) >= graph.least_cost(length, 0) + detour.extra_cost

  rivals_pay_to_join(graph, best, cheapest, rival, length)
  order_keeps_costs(graph, rival)
  if every section in graph.sections { section.label(rival) == section.label(best) } {
    sections.labels_decide_the_word(graph.sections, graph.widths, rival, best)
  }
}

// Each 1 turns a confidence that was added into one that's subtracted.
pub proof fn scores_follow_costs(word: [u8], confidences: [i32]) {
  require word.size == confidences.size

  claim score_of(word, confidences) == confidences.sum() - 2 * cost_of(word, confidences)
}
