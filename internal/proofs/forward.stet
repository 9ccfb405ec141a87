// Why the forward pass leaves each state's least cost in the table, with no sum wrapping.

part of viterbi

spec fn are_laid_out(starts: [Size], widths: [Size]) -> Bool {
  starts.size == widths.size + 1
    and starts[0] == 0
    and (every layer, width in widths {
      starts[layer + 1] == starts[layer] + max(1 << width, lanes)
    })
    and every later in 0..starts.size {
      every layer in 0..later { starts[layer] < starts[later] }
    }
}

spec fn cost_at(costs: [i32], at: Int) -> i32 { costs.get(at) else 0 }

// What one lane of `merge` and of `fork` works out.
spec fn merged(flips: u32, confidence: i32, before: [i32], state: u32) -> i32 {
  min(cost_at(before, state), cost_at(before, state ^ flips) +% confidence)
}

spec fn forked(flips: u32, slot: Slot, confidence: i32, before: [i32], state: u32) -> i32 {
  from = remove_slot(state, slot)
  if has_bit32(state, slot) {
    cost_at(before, from ^ flips) +% confidence
  } else {
    cost_at(before, from)
  }
}

spec fn is_advanced(section: Section, confidence: i32, before: [i32], after: [i32]) -> Bool {
  every state in 0..1 << section.width {
    cost_at(after, state) == match section.kind {
      :merges => merged(section.flips, confidence, before, u32(state))
      :opens(slot) => forked(section.flips, slot, confidence, before, u32(state))
      :always_zero => cost_at(before, state)
    }
  }
}

spec fn is_layer_size(size: Int) -> Bool {
  lanes <= size <= 1 << 31 and u32(size) & u32(size - 1) == 0
}

// The layer before a section is large enough for every block that its edges come from.
spec fn can_advance(section: Section, before: Int) -> Bool {
  after = max(1 << section.width, lanes)
  is_layer_size(before) and is_layer_size(after) and section.flips < before and match section.kind {
    :merges => after <= before
    :opens(slot) => 1 << slot < after <= 2 * before
    :always_zero => after == before
  }
}

proof fn sizes_suit_section(section: Section, before: Width) {
  require section.follows(before)

  claim can_advance(section, max(1 << before, lanes))
}

proof fn blocks_stay_in_layer(state: u32, flips: u32, size: u32) {
  require is_layer_size(size), state < size, flips < size

  claim (state & ~u32(lanes - 1)) + lanes <= size by bits
  claim ((state ^ flips) & ~u32(lanes - 1)) + lanes <= size by bits
}

proof fn flips_keep_blocks(first: u32, lane: u32, flips: u32) {
  require first % lanes == 0, lane < lanes

  claim (first ^ flips) ^ lane == u32(first + lane) ^ flips by bits
}

proof fn slots_keep_blocks(first: u32, lane: u32, flips: u32, slot: Slot) {
  require first % lanes == 0, lane < lanes

  spec state = u32(first + lane)
  claim remove_slot(lane, slot) < lanes by bits
  claim remove_slot(first, slot) ^ remove_slot(lane, slot) == remove_slot(state, slot) by bits
  claim (remove_slot(first, slot) ^ flips) ^ remove_slot(lane, slot)
    == remove_slot(state, slot) ^ flips by bits
  claim ((first | lane) & (u32(1) << slot) != 0) == has_bit32(state, slot) by bits
}

// A trellis with a cost on each edge.
spec data Graph { sections: List<Section>, widths: List<Size>, confidences: List<i32> }

spec fn Graph.is_valid(self) -> Bool { can_decode(@sections, @widths, @confidences) }

spec fn Graph.has_state(self, layer: Int, state: u32) -> Bool {
  0 <= layer < @widths.size and state < 1 << @widths[layer]
}

// What it costs to have a 1 at this position.
spec fn Graph.cost_of_one(self, position: Int) -> Int {
  require 0 <= position < @sections.size

  confidence_at(@confidences, @sections[position].bit)
}

// The plain version of the forward pass, whose sums are exact.
spec fn Graph.least_cost(self, layer: Int, state: u32) -> Int {
  require 0 <= layer <= @sections.size

  if layer == 0 { return 0 }
  section = @sections[layer - 1]
  one = @cost_of_one(layer - 1)
  match section.kind {
    :merges =>
      min(@least_cost(layer - 1, state), @least_cost(layer - 1, state ^ section.flips) + one)
    :opens(slot) => {
      from = remove_slot(state, slot)
      if has_bit32(state, slot) {
        @least_cost(layer - 1, from ^ section.flips) + one
      } else {
        @least_cost(layer - 1, from)
      }
    }
    :always_zero => @least_cost(layer - 1, state)
  }
}

spec fn Graph.magnitude_before(self, layer: Int) -> Int {
  require 0 <= layer <= @sections.size

  bits_read(@sections)[..layer].sum(at => confidence_at(@confidences, at).abs())
}

proof fn costs_are_within_magnitudes(graph: Graph, layer: Int, state: u32) {
  require 0 <= layer <= graph.sections.size

  claim graph.least_cost(layer, state).abs() <= graph.magnitude_before(layer)

  if layer > 0 {
    spec section = graph.sections[layer - 1]
    spec from = if section.kind is :opens(slot) { remove_slot(state, slot) } else { state }
    costs_are_within_magnitudes(graph, layer - 1, from)
    costs_are_within_magnitudes(graph, layer - 1, from ^ section.flips)
  }
}

proof fn magnitudes_by_position(confidences: [i32], count: Int) {
  require 0 <= count <= confidences.size

  claim range_list(0, count).sum(at => confidence_at(confidences, at).abs())
    == total_magnitude(confidences[..count])
}

// Each confidence is read once, so adding the next one to any cost gives a number that fits.
proof fn sums_never_wrap(graph: Graph, position: Int, state: u32) {
  require graph.is_valid(), 0 <= position < graph.sections.size

  claim graph.least_cost(position, state).abs() + graph.cost_of_one(position).abs()
    <= i32.max_value()

  spec bits = bits_read(graph.sections)
  costs_are_within_magnitudes(graph, position, state)
  magnitudes_by_position(graph.confidences, graph.sections.size)
  permutation_sum(bits, range_list(0, bits.size), at => confidence_at(graph.confidences, at).abs())
}

spec fn Graph.has_layer(self, costs: [i32], start: Int, layer: Int) -> Bool {
  require 0 <= layer <= @sections.size

  every state: u32 {
    if @has_state(layer, state) { cost_at(costs, start + state) == @least_cost(layer, state) }
  }
}

// The table has the least costs of all the layers up to the last one given.
spec fn Graph.is_filled(self, costs: [i32], starts: [Size], last: Int) -> Bool {
  0 <= last <= @sections.size
    and last < starts.size
    and cost_at(costs, 0) == 0
    and every layer in 0..last + 1 { @has_layer(costs, starts[layer], layer) }
}

proof fn advancing_finds_least_cost(
  graph: Graph,
  before: [i32],
  after: [i32],
  position: Int,
  state: u32,
) {
  require graph.is_valid(),
    0 <= position < graph.sections.size,
    graph.has_state(position + 1, state)
  require graph.has_layer(before, 0, position)
  require is_advanced(graph.sections[position], i32(graph.cost_of_one(position)), before, after)

  claim cost_at(after, state) == graph.least_cost(position + 1, state)

  spec section = graph.sections[position]
  spec from = if section.kind is :opens(slot) { remove_slot(state, slot) } else { state }
  sections.edges_come_from_states(section, graph.widths[position], state)
  sums_never_wrap(graph, position, from ^ section.flips)
}

proof fn advancing_fills_a_layer(
  graph: Graph,
  before: [i32],
  after: [i32],
  starts: [Size],
  position: Int,
) {
  require graph.is_valid(), are_laid_out(starts, graph.widths), 0 <= position < graph.sections.size
  require before.size == starts[starts.size - 1], after.size == before.size
  require graph.is_filled(before, starts, position)

  spec from = before[starts[position]..starts[position + 1]]
  spec to = after[starts[position + 1]..starts[position + 2]]

  require every at in 0..starts[position + 1] { after[at] == before[at] }
  require is_advanced(graph.sections[position], i32(graph.cost_of_one(position)), from, to)

  claim graph.is_filled(after, starts, position + 1)

  prove every state: u32 {
    if graph.has_state(position + 1, state) {
      cost_at(to, state) == graph.least_cost(position + 1, state)
    }
  } by {
    advancing_finds_least_cost(graph, from, to, position, state)
  }

  prove every layer in 0..position + 1 { graph.has_layer(after, starts[layer], layer) } by {
    prove starts[layer + 1] <= starts[position + 1]
  }
}
