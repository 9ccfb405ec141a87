// Plans long codes that only fit in a better order. Their searches are too slow for a plain test.

import trellis { Code, Options }

data Mismatch { what: Text }

// Each word is some bits that no check touches, and then a half that's sent twice.
fn sent_twice(half: Size, unchecked: Size = 0) -> Code {
  rows = List.filled_by(half, row => List.filled_by(2 * half, at => u8(Int(at % half == row))))
  Code.new(rows.map(row => List.filled(unchecked, u8(0)) + row))
}

fn is_accepted(code: Code) -> Bool {
  _ = code.plan() catch _ { return false }
  true
}

fn main() {
  if not is_accepted(sent_twice(30, unchecked: 12_000)) { fail Mismatch { what: "12,060 bits" } }

  // The search stops when its tries are used up, even if more would make the code fit.
  code = sent_twice(1100)
  if is_accepted(code) { fail Mismatch { what: "the default tries" } }
  if code.plan(Options { order_tries: 100_000 }).states > 7630 {
    fail Mismatch { what: "five times the tries" }
  }
}
