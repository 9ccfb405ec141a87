import big { Nat }
import trellis { Code, Options, TooManyStates }
import ./model

test "each layer has the fewest states that any trellis could" (seed: Int) {
  matrix = model.small_matrix(seed)
  plan = Code.new(matrix).plan()
  fewest = model.fewest_states_by_layer(matrix, List.filled_by(matrix[0].size, bit => bit))
  expect plan.widths.map(width => 1 << width) == fewest
  expect plan.states == fewest.sum()
}

test "a code is accepted at its limit, and refused just under it" (seed: Int) {
  code = Code.new(model.small_matrix(seed))
  states = code.plan().states
  expect code.plan(Options { max_states: states }).states == states

  refusal = TooManyStates { needed: Nat.from_u64(u64(states)), max_states: states - 1 }
  expect code.plan(Options { max_states: states - 1 }) fails refusal
}

// Each word is a half that's sent twice, so the middle layer has to remember the whole half.
fn sent_twice(half: Size) -> Code {
  Code.new(List.filled_by(half, row => List.filled_by(2 * half, at => u8(Int(at % half == row)))))
}

test "a refusal says how many states are needed, even if no integer could hold that" {
  var message = ""
  _ = sent_twice(100).plan() catch e { message = "{e}" }

  // That's 3 * 2^100 - 2.
  expect message
    == "the trellis needs 3802951800684688204490109616126 states, but max_states is 4194304"
}

test "billions of states can be planned, since a plan doesn't allocate them" {
  expect sent_twice(30).plan(Options { max_states: 1 << 32 }).states == 3 * (1 << 30) - 2
  expect sent_twice(31).plan(Options { max_states: 1 << 32 }) fails TooManyStates { .. }
}
