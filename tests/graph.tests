import sim
import tasks { StopReport }
import trellis { Code, Trellis }
import ../examples/codes { Matrix }
import ./draw
import ./helpers { build }
import ./model

data Path { word: List<u8>, state: u32 }

// Follows every edge from the start, and expects to meet each state and no dead end on the way.
fn spelled_words(graph: Trellis) -> List<List<u8>> {
  order = graph.plan.order()
  var paths: List<Path> = [Path { word: List.filled(order.size, u8(0)), state: 0 }]
  for layer, position in order {
    var longer = List<Path>()
    for path in paths {
      before = longer.size
      for bit in [u8(0), 1] {
        state = graph.next(layer, path.state, bit) else continue
        var word = path.word
        word[position] = bit
        longer.push(Path { word, state })
      }

      expect longer.size > before
    }

    paths = longer
    states = List.filled_by(1 << graph.plan.widths[layer + 1], state => u32(state))
    expect Set.of(paths.map(path => path.state)) == Set.of(states)
  }

  expect paths.all(path => path.state == 0)
  paths.map(path => path.word)
}

test "each codeword has exactly one path, and no other word has any" (seed: Int) {
  matrix = draw.small_matrix(seed)
  expect spelled_words(build(matrix)).sorted() == model.codewords(matrix).sorted()
}

test "that holds for every matrix with 2 rows and 4 columns" {
  rows = model.all_words(4)
  matrix: Matrix = [rows[each(0..16)], rows[each(0..16)]]
  expect spelled_words(build(matrix)).sorted() == model.codewords(matrix).sorted()
}

test "asking for an edge from a layer or a state that doesn't exist panics" {
  graph = Code.parse("11").plan().build()
  expect graph.next(1, 1, 1) == 0

  sim.allow_panics(1)
  (layer, state) = each((1, 2), (2, 0))
  expect tasks.isolated(() => graph.next(layer, u32(state), 0)) fails StopReport {
    reason: :panic,
    ..,
  }
}
