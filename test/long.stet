// Plans long codes that only fit in a better order. Their searches are too slow for a plain test.

import trellis { Code, Options }
import ../examples/codes

data Mismatch { what: Text }

fn is_accepted(code: Code) -> Bool {
  _ = code.plan() catch _ { return false }
  true
}

fn main() {
  frame = Code.new(codes.sent_twice(30, unchecked: 12_000))
  if not is_accepted(frame) { fail Mismatch { what: "12,060 bits" } }

  // The search stops when its tries are used up, even if more would make the code fit.
  code = Code.new(codes.sent_twice(1100))
  if is_accepted(code) { fail Mismatch { what: "the default tries" } }
  if code.plan(Options { order_tries: 100_000 }).states > 7630 {
    fail Mismatch { what: "five times the tries" }
  }
}
