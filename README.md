# trellis
The best possible decoder for a short code of your own. Give this Stet package the parity-check matrix of any binary linear code. It builds the code's minimal trellis, which is a layered graph with one path for each codeword, and uses that to find the best two words for what you received and to count the codewords by weight.

Add it to a program with `stet add PATH/TO/THIS/FOLDER local/trellis`, and then:

```stet
import local/trellis { Code }

fn main() {
  code = Code.parse("1101100\n1011010\n0111001")
  plan = code.plan() // This fails if the trellis would be too large.
  Console.print("{plan.states} states in {plan.decoding_bytes()} bytes")

  var graph = plan.build()
  decoded = graph.decode([-9, 7, 1, 8, -6, 2, 5]) // Positive favors 0, and negative favors 1.
  Console.print("best {decoded.best}")
  if decoded.runner_up is some(second) { Console.print("then {second}") }
  Console.print("by weight {graph.count_by_weight()}")
}
```
```text
26 states in 256 bytes
best 1000110 (score 34)
then 1010101 (score 26)
by weight [1, 0, 0, 7, 7, 0, 0, 1]
```

examples/demo.stet measures a homemade code and decodes floats from a noisy channel. Build and run it with `stet build examples/demo.stet -o tmp/demo && tmp/demo`.

## Calls
| Call | What it does |
|-|-|
| `Code.parse(text)`, `Code.new(rows)` | Reads and reduces a matrix, whose rows needn't be independent. A code has `length()`, `dimension()` and `has(word)`. |
| `code.plan(options)` | Tries bit orders, and measures the trellis without building it. A plan has `states`, `widths`, `order()`, `decoding_bytes()` and `counting_bytes()`. |
| `plan.build()` | Makes the trellis, and allocates its decoding table. |
| `graph.decode(confidences)` | Returns the best word and the runner-up, with their scores. A code with a single word has no runner-up. |
| `graph.count_by_weight()` | Returns the number of codewords of each weight from 0 to the length, as `big.Nat`s. |
| `graph.next(layer, state, bit)` | Follows one edge, for algorithms of your own. The bit is the one at `plan.order()[layer]` in your word. |

- **Words and confidences are always in the order of your matrix's columns.** A word, such as `decoded.best.word`, is a list of bytes that are 0 or 1.
- **A score** adds the confidences of a word's zeros and subtracts those of its ones. If they're proportional to log-likelihood ratios, the best word is the most likely one. Give 0 for an erased bit.
- **Confidences are `i32`s,** so scores are exact. Scale and round floats, as the demo does. `decode` refuses a word whose confidences' magnitudes add up to more than 2^31 - 1.
- **`Options { max_states }`** limits the states of all layers together. It's 2^22 unless you set it, and can be up to 2^32. Over the limit, `plan` fails with `TooManyStates`, which says how many were needed.
- **`Options { order_tries }`** is how long to look for a narrower order. It's 20,000 unless you set it, and 0 keeps your order. The trellis is minimal for the order that's found, but a better order may exist.
- **Memory.** Decoding takes 4 bytes for each state. Counting can take a hundred times that or more, and `max_states` is its only limit, so look at `counting_bytes()` first. Both figures are what's allocated for the states, and leave out what grows only with the matrix, such as the results.

## Speed
These are from examples/bench.stet, on one core of an x86-64 processor with AVX2.

| Code | States | Plan | Decode a word | Count |
|-|-:|-:|-:|-:|
| Hamming (7, 4) | 26 | 1 ms | 0.07 µs | 2 µs |
| Golay (24, 12) | 2,686 | 4 ms | 0.6 µs | 23 µs |
| Hamming (128, 120) | 15,342 | 10 ms | 2.7 µs | 2 ms |
| BCH (63, 45) | 344,318 | 10 ms | 37 µs | 5 ms |
| BCH (127, 113) | 789,214 | 18 ms | 74 µs | 145 ms |

A trellis of 3.2 billion states took 10 seconds to build and decode once, in the 12 GiB that its plan gave.

## What's proved
- A plan's `states` is the total that its `widths` give, and is never over `max_states`.
- By that count, a plan never has more states than your own bit order needs, and a code that fits in your own order is never refused. That the widths themselves are right is only tested.
- `decode` refuses only a wrong number of confidences or too large a total, and always refuses those.
- The decoder's forward pass doesn't allocate.
- The edges that `next` follows are the ones that the decoder traces back along.

The proofs about results cover calls that return. Indexes and sums that aren't proved safe are checked at run time, apart from the additions in the vector loops, whose range is settled before they start.

## What's only tested
- **One path for each codeword, the fewest states for the order, the best two words in your own bit order, and the counts** are compared with trying every word, on generated codes of up to 11 bits. Decoding and counting are also compared that way on one code with a million words and over two million states.
- Decoding is compared with a plain syndrome decoder on codes of up to 80 bits, and its vector code with a plain version on every section of up to 32 states.
- Counts are compared with the Golay code's published ones, and with formulas for counts of up to 200 bits.
- The search finds the Golay code's best order.
- The memory figures are checked on examples. A refusal allocates no states, which is tested by planning codes that no machine could hold.
