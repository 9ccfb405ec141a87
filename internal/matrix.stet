// Reads a caller's matrix from text, and checks that it's well formed.

import ./errors { MatrixError }

// Two rows that were read as one would make a valid matrix for some other code, so this has more
// than the LF and CR LF of `lines`.
const line_ends = ascii_set("\n\r\u{c}")
const byte_order_mark = "\u{feff}"

// This refuses only a symbol that isn't a bit. Whether the rows make a matrix is left to
// `validate`.
pub fn parse_rows(text: Str) -> List<List<u8>> fails MatrixError {
  var rows = List<List<u8>>()
  for line in text.trim_prefix(byte_order_mark).split_in(line_ends) {
    if line.is_blank() { continue }
    var row = List<u8>()
    for symbol in line.bytes {
      if symbol is ' ' | '\t' { continue }
      if symbol is not '0' | '1' { fail :not_a_bit(rows.size + 1, row.size + 1) }
      row.push(symbol - '0')
    }

    rows.push(row)
  }

  rows
}

// Each row is judged by its values and then by its length, before the next row is looked at.
pub fn validate(rows: [List<u8>]) fails MatrixError {
  if rows.is_empty() or rows[0].is_empty() { fail :empty }
  for index, row in rows {
    if row.find_where(bit => bit > 1) is some(at) { fail :not_a_bit(index + 1, at + 1) }
    if row.size != rows[0].size { fail :uneven_row(index + 1) }
  }
}
