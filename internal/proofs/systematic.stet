part of systematic

spec fn lists_once(order: [Int], listed: BitSet, length: Int) -> Bool {
  order.all_distinct(bit => bit)
    and (every bit in order { 0 <= bit < length })
    and every bit: Int { listed.has(bit) == order.has(bit) }
}

// The positions are the columns' bits, up to the first column where a check closes.
spec fn start_alike(positions: [Size], columns: [Column]) -> Bool {
  positions.size <= columns.size and every index, position in positions {
    position == columns[index].bit
      or any earlier in 0..index + 1 { columns[earlier].closer is not none }
  }
}
