// Finds the two cheapest paths through a trellis. A path's cost is the sum of the confidences of
// its ones.
//
// The forward pass keeps just the least cost of reaching each state. That's enough for the second
// path too. It joins the best one for the last time at some state, along the edge that lost there,
// and before that edge it's as cheap as it can be. So it's the detour that lost by the least.

import ./sections { Bit, Section }

// The least cost of reaching each state, a layer at a time. Layer i begins at starts[i].
pub type CostTable { costs: List<i32>, starts: List<Size> }

pub data Path { word: List<u8>, cost: Int }

// The edge with this bit, into this state, from the layer at this position.
data Detour { position: Size, state: u32, bit: Bit, extra_cost: Int }

fn layer_size(width: Size) -> Size { 1 << width }

pub fn table_bytes(widths: [Size]) -> Size { 4 * widths.sum(width => layer_size(width)) }

pub fn CostTable.new(widths: [Size]) -> CostTable {
  var starts: List<Size> = [0]
  for layer, width in widths { starts.push(starts[layer] + layer_size(width)) }
  CostTable { costs: List.filled(starts[widths.size], i32(0)), starts }
}

// The confidences' magnitudes have to add up to a number that fits in an i32.
pub fn CostTable.two_cheapest(edit self, sections: [Section], confidences: [i32]) -> (Path, Path?) {
  @fill(sections, confidences)
  cost = Int(@costs[@starts[sections.size]])
  var word = List.filled(sections.size, u8(0))
  detour = @trace_back(sections, confidences, 0, edit word) else return (Path { word, cost }, none)

  var other = copy word
  section = sections[detour.position]
  other[section.bit] = detour.bit
  from = section.previous(detour.state, detour.bit) else panic("a detour is an edge")
  _ = @trace_back(sections[..detour.position], confidences, from, edit other)
  (Path { word, cost }, Path { word: other, cost: cost + detour.extra_cost })
}

fn CostTable.fill(edit self, sections: [Section], confidences: [i32]) {
  for position, section in sections {
    for state in 0..1 << section.width {
      var least = i32.max_value()
      for bit in [u8(0), 1] {
        from = section.previous(u32(state), bit) else continue
        least = min(least, @costs[@starts[position] + from] + confidences[section.bit] * bit)
      }

      @costs[@starts[position + 1] + state] = least
    }
  }
}

// Writes the bits of the cheapest path to a state of the layer that follows these sections. Returns
// the cheapest detour from it, if any other path leads there.
fn CostTable.trace_back(
  self,
  sections: [Section],
  confidences: [i32],
  end: u32,
  edit word: [u8],
) -> Detour? {
  var state = end, cheapest: Detour? = none
  for position, section in reverse sections {
    var bit: Bit = 0
    match section.kind {
      :merges => {
        start = @starts[position]
        with_zero = Int(@costs[start + state])
        with_one = Int(@costs[start + (state ^ section.flips)]) + confidences[section.bit]
        bit = u8(Int(with_one < with_zero))
        extra_cost = (with_one - with_zero).abs()
        if extra_cost < (cheapest?.extra_cost else Int.max_value()) {
          cheapest = Detour { position, state, bit: 1 - bit, extra_cost }
        }
      }
      :opens(slot) => bit = u8((state >> slot) & 1)
      :always_zero => {}
    }

    word[section.bit] = bit
    state = section.previous(state, bit) else panic("the bit was chosen from the state's edges")
  }

  cheapest
}
