// Plans long codes that only fit in a better order. Their searches are too slow for a plain test.

import trellis { Code, Options }
import ../examples/codes
import ../tests/common { no_tries }
import ./mismatch { Mismatch }

fn is_accepted(code: Code) -> Bool {
  _ = code.plan() catch _ { return false }
  true
}

fn main() {
  frame = Code.new(codes.sent_twice(30, unchecked: 12_000))
  if not is_accepted(frame) { fail Mismatch { what: "12,060 bits" } }

  // The search stops when its tries are used up, even if more would make the code fit.
  code = Code.new(codes.sent_twice(1100))
  if is_accepted(code) { fail Mismatch { what: "the default tries" } }
  plan = code.plan(Options { order_tries: 100_000 })
  if plan.states > 7630 { fail Mismatch { what: "five times the tries" } }

  // The order that took so long to find gives that plan again with no search.
  again = code.plan_from(plan.order(), no_tries)
  if again.order() != plan.order() or again.widths != plan.widths {
    fail Mismatch { what: "the saved order" }
  }

  erased = List.filled(code.length(), i32(0))
  var before = plan.build(), after = again.build()
  if after.decode(erased) != before.decode(erased) { fail Mismatch { what: "a tie" } }
}
