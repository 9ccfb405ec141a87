import random
import ../tests/common { column_order, random_order }
import ../tests/draw
import ../tests/model

test "in any order and after any swaps, the checks are for the same code and the trellis is minimal" (
  seed: Int,
) {
  matrix = draw.small_matrix(seed)
  length = matrix[0].size
  var rng = random.stream(seed, 1)
  var order = if each(false, true) { random_order(edit rng, length) } else { column_order(length) }
  var checks = reduce(order, matrix.map(row => ones(row)))
  for _ in 0..rng.below(6 * length - 5) {
    left = rng.below(length - 1)
    checks.swap_with_next(left)
    order.swap(left, left + 1)
  }

  expect checks.columns.map(column => column.bit) == order
  expect model.all_words(length).filter(word => checks.are_met_by(ones(word)))
    == model.codewords(matrix)
  expect checks.widths().map(width => 1 << width) == model.fewest_states_by_layer(matrix, order)
  for index, check in checks.rows {
    expect order.find_where(bit => check.bits.has(bit)) == check.opens_at
    expect order.find_last_where(bit => check.bits.has(bit)) == check.closes_at
    expect checks.columns[check.opens_at].opener == index
    expect checks.columns[check.closes_at].closer == index
  }
}

fn ones(word: [u8]) -> BitSet {
  var set = BitSet.new()
  for at, bit in word {
    if bit == 1 { set.add(at) }
  }

  set
}
