test "the table is as large as it was said to be" {
  widths: List<Size> = [0, 1, 2, 3, 4, 5, 4, 4, 3, 2, 1, 0]
  expect 4 * CostTable.new(widths).costs.size == table_bytes(widths)
}
