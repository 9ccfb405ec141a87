// The lemmas about a whole plan or trellis, which need their private fields.

part of trellis

// Checks that are reduced to a plan's order have its widths, and the columns' order is no better.
proof fn orders_bring_plans_back(code: Code, given: Checks) {
  require given.columns.size == code.checks.columns.size,
    are_same_code(given.rows, code.checks.rows)

  claim every saved: Plan {
    if saved.is_of(code) and order_of(saved.checks.columns) == order_of(given.columns) {
      given.rows.size == saved.checks.rows.size and every widths: List<Size> {
        (if given.has_widths(widths) { widths == saved.widths })
          and if code.checks.has_widths(widths) { saved.states <= sizes.states_in(widths) }
      }
    }
  } by {
    choice.column_order_has_no_fewer(code.checks, saved.checks, saved.states)
    choice.the_order_decides_the_widths(given, saved.checks, saved.widths)
  }
}

// These two say that a trellis is minimal. Each state has a codeword of its own, and any trellis
// that put two of those in one state would have a path for a word that isn't a codeword.
pub proof fn every_state_is_used(graph: Trellis, layer: Size, state: u32) {
  require layer < graph.plan.widths.size, state < 1 << graph.plan.widths[layer]

  claim any word: List<u8> {
    graph.plan.is_codeword(word) and graph.state_at(word, layer) == state
  }

  sections.every_state_is_on_a_path(graph.sections, graph.plan.widths, layer, state)
}

pub proof fn no_two_states_can_be_joined(
  graph: Trellis,
  layer: Size,
  start: List<u8>,
  ending: List<u8>,
  word: List<u8>,
) {
  require layer < graph.plan.widths.size, graph.plan.is_codeword(ending)
  require graph.state_at(start, layer) != graph.state_at(ending, layer)
  require is_spliced(word, start, ending, order_of(graph.plan.checks.columns), layer)

  claim not graph.plan.is_codeword(word)

  if graph.plan.is_codeword(word) {
    sections.splices_need_one_state(graph.sections, word, start, ending, layer)
  }
}
