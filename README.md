# trellis
This Stet package is the best possible decoder for a short binary linear code of your own. You give it the code's parity-check matrix or its generator, and a confidence for each bit that you received. It returns the two best codewords and their messages. It also encodes messages, and counts the codewords of each weight.

It works on the code's minimal trellis, which is a layered graph with one path for each codeword. A plan tells you how large that will be before anything is built.

## Decoding a word
Make a program, and add the package to it:

```sh
stet new receiver tool empty
cd receiver
stet add PATH/TO/THIS/FOLDER local/trellis
```

Put this in src/main.stet, and run it with `stet run`:

```stet
import local/trellis { Code }

fn main() {
  code = Code.parse("1101100\n1011010\n0111001") // These are the checks of Hamming (7, 4).
  plan = code.plan() // This fails if the trellis would be too large.
  Console.print("{plan.states} states in {plan.decoding_bytes()} bytes")

  word = code.encode([1, 0, 0, 0]) // The word for this message is 1000110.

  // A 0 is sent as 5 and a 1 as -5. This noise turns the last 1 into a doubtful 0.
  noise: List<i32> = [-4, 2, -4, 3, -1, 7, 0]
  confidences = List.filled_by(word.size, at => 5 - 10 * i32(word[at]) + noise[at])

  var graph = plan.build()
  decoded = graph.decode_messages(confidences)
  Console.print("best {decoded.best}")
  if decoded.runner_up is some(second) { Console.print("then {second}") }
  counts = graph.count_by_weight() // This fails if counting would take over 1 GiB.
  Console.print("by weight {counts}")
}
```
```text
26 states in 256 bytes
best 1000 (word 1000110, score 34)
then 1010 (word 1010101, score 26)
by weight [1, 0, 0, 7, 7, 0, 0, 1]
```

Words and messages are lists of bytes that are 0 or 1. Words and confidences are always in the order of your matrix's columns.

A positive confidence favors 0, a negative one favors 1, and 0 marks an erased bit. A word's score adds the confidences of its zeros and subtracts those of its ones. If they're proportional to log-likelihood ratios, the best word is the most likely one.

examples/demo.stet decodes floats from a noisy channel. Run it from this package's folder with `stet build examples/demo.stet -o tmp/demo && tmp/demo`.

## What's proved
These rules hold for any code, options and confidences. proved.stet states the main ones as calls that a user would make.

- Each codeword has one path through the trellis, and no other word has any.
- The trellis is minimal for its bit order. Every state is on some codeword's path, and joining two states of a layer would let in a word that isn't a codeword.
- The two decoded words are different codewords, with the right scores. No codeword beats the best, and no other beats the runner-up, which is missing only if there's no other codeword.
- The counts by weight are exact, however large they are.
- Each message has one codeword, and each codeword has one message, which reading or decoding to it gives.
- A code that's made from a generator encodes by your rows. One with message positions puts your message there, and choosing them keeps the same words.
- `generator()` and `check_matrix()` describe the code that gave them.
- A plan has the fewest states of the columns' order, the order that you give and the one that the search finds. It's refused just if those are over `max_states`.
- `plan_from` gives an `OrderError` just if your order doesn't list each column once. It leaves your order only for one with fewer states.
- Planning from a plan's order never does worse than that plan. With no tries, it gives the same order, widths, states and memory figures.
- The search makes exactly `order_tries` tries, and returns the best order that it met, by its own estimate.
- The trellis has the widths that its plan gave, and the tables for decoding and counting have exactly the plan's sizes.
- A count is refused just if its size is over `max_bytes`, and before its tables are made.
- `Code.new`, `encode`, `read_message` and `decode` refuse only bad input, as described under Calls.
- Making a code from rows, choosing positions, getting its matrices, encoding, reading a message, planning, building, decoding and counting never loop forever.

The proofs rely on Stet's `bitset` and `big`. `decode` and `counting_bytes` are proved never to panic. For the other calls, the rules cover those that return, and an index or a sum that isn't proved safe is checked at run time.

## What's only tested
- Reading a matrix from text, `has` and the choice of default message positions are compared with trying every word of small codes.
- Refusals of generators and of positions are compared in the same way. Which error a bad matrix, message or word gets is tested by examples, as is each error's text.
- `decode_messages` is tested to accept and refuse what `decode` does.
- A saved order is tested to break ties as its first plan did. Choosing positions is tested to change no plan, count or decoded word.
- The search is tested to find the best orders of the Golay code and of shuffled Reed-Muller codes, and good ones for some longer codes.
- Memory is measured, to show that nothing large is allocated besides the tables, even by a refusal, and that a long code with few checks stays small.
- Encoding and reading are timed on convolutional and block codes. They take no longer than decoding, and decoding to messages takes at most three times as long.
- Optimized code is checked on trellises of millions of states, and on a frame of a million bits.

## What to watch for
**Ties aren't broken fairly.** A fixed rule favors zeros, and ties are common with hard or erased bits. The runner-up's score equals the best word's just if they tie. So measure error rates with random messages, and never with only the zero word. With Golay (24, 12) and 5% of hard bits flipped, about 0.5% of zero words come back wrong, but 2.5% of random ones do.

**Confidences are integers, with a limit.** They're `i32`s, so that scores are exact, and a word's magnitudes may add up to at most 2^31 - 1. Scale and round floats to fit. The demo's scale of a million is too large from about 2,100 bits.

**Counting can take far more memory than decoding.** Decoding takes 4 bytes for each state, and at least 32 for each layer. Counting can take over 3 GiB for a code of 128 bits. Running out of memory stops your program, so keep `max_bytes` to what you can spare.

**The search can raise the memory that counting needs,** since it only looks for fewer states. If a count is refused, try a plan with `order_tries: 0`.

**A count within its limit can take minutes.** A CRC-8 code of 4,056 bits takes two to five.

## Finding a better order
The size of a trellis depends on the order in which it reads the bits. `plan` searches from the order of your columns, and `plan_from` from one that you give, which lists each column once, counted from 0. Both take these `Options`:

- `max_states` limits the states of all layers together. It's 2^22 unless you set it, and can be up to 2^32.
- `order_tries` is how long to search. It's 20,000 unless you set it, and with 0 there's no search.

The search may miss the best order, and doesn't try longer before refusing. So if you get `TooManyStates`, raise `order_tries` or give another order before you raise the limit.

The three programs below read checks.txt, in the folder where you run them. It holds your parity-check matrix, with a row on each line:

```text
1101100
1011010
0111001
```

They don't build until your program may use its files. Add these lines to its package.stet, below `limits src/main.stet`:

```text
  may read checks.txt
  may edit order.json
```

### Saving an order
A long search only has to be run once. Save the plan's order:

```stet
import io
import json
import local/trellis { Code, Options }

fn main() {
  code = Code.parse(io.read_text("checks.txt"))
  plan = code.plan(Options { order_tries: 1_000_000 })
  io.save("order.json", json.encode(plan.order()))
}
```

Each time your receiver starts, hand that order back with no tries. If you raised `max_states` for the search, raise it here too.

```stet
import io
import json
import local/trellis { Code, Options }

fn main() {
  code = Code.parse(io.read_text("checks.txt"))
  order = json.decode<List<Int>>(io.read("order.json"))
  plan = code.plan_from(order, Options { order_tries: 0 }) // This fails if the order is bad.
  Console.print("{plan.states} states in {plan.decoding_bytes()} bytes")
}
```

That plan has the same graph as the first, and decodes to the same words, even in ties. Only the numbers that `next` gives a layer's states may differ.

### Searching further
**More tries can do worse,** since a longer search doesn't carry on from a shorter one. BCH (63, 39) needs 9,193,982 states after 50,000 tries, but 20,213,758 after 100,000. To search further without that risk, start from the best order so far:

```stet
import io
import local/trellis { Code, Options }

fn main() {
  code = Code.parse(io.read_text("checks.txt"))
  max_states = 10_000_000
  first = code.plan(Options { max_states, order_tries: 50_000 })
  best = code.plan_from(first.order(), Options { max_states, order_tries: 100_000 })
  Console.print("{first.states} states, and then {best.states}")
}
```

## Calls
internal/errors.stet lists each error's cases.

| Call | What it does |
|-|-|
| `Code.parse(text)`, `Code.new(rows)` | Makes a code from checks, which needn't be independent. It refuses a matrix that's empty, uneven or not all bits. |
| `Code.parse_generator(text)`, `Code.from_generator(rows)` | Makes a code that encodes by just those rows. It also refuses the first row that's zero or a sum of earlier ones. |
| `code.length()`, `code.dimension()`, `code.has(word)` | Give the sizes of a word and a message, and say whether a word is a codeword. |
| `code.encode(message)` | Returns a message's word, with no need for a plan. It refuses a wrong length or a value that isn't a bit. |
| `code.read_message(word)` | Returns a codeword's message, also with no plan. It refuses any other word, and never corrects one. |
| `code.message_positions()` | Says where each bit of a message appears in its word. A code that's made from a generator has none. |
| `code.with_message_positions(positions)` | Returns a code with the same words, which puts a message at those positions. It refuses the first that's outside the word, repeated, or fixed by those before it. |
| `code.generator()` | Returns a matrix whose row i is the word for message bit i alone. |
| `code.check_matrix()` | Returns independent checks, or one row of zeros if there are none. |
| `code.plan(options)` | Chooses a bit order, and measures the trellis. A plan has `states`, `widths`, `order()`, `decoding_bytes()` and `counting_bytes()`. |
| `code.plan_from(order, options)` | Does the same from your order. An `OrderError` gives a wrong size or the first bad column, and comes before `TooManyStates`. |
| `plan.build()` | Makes the trellis, and allocates its decoding table. |
| `graph.decode(confidences)` | Returns the best word and the runner-up, with their scores. It refuses a wrong number of confidences, or too large a total. |
| `graph.decode_messages(confidences)` | Does the same, and adds each word's message. |
| `graph.count_by_weight(max_bytes)` | Returns the number of codewords of each weight, as `big.Nat`s. `max_bytes` is 2^30 unless you give it. |
| `graph.next(layer, state, bit)` | Follows one edge, for algorithms of your own. The bit is the one at `plan.order()[layer]` in your word. |

## Speed
These times are from examples/bench.stet, on one core of an x86-64 processor with AVX2.

| Code | States | Plan | Decode a word | Count |
|-|-:|-:|-:|-:|
| Hamming (7, 4) | 26 | 1 ms | 0.07 µs | 2 µs |
| Golay (24, 12) | 2,686 | 4 ms | 0.6 µs | 23 µs |
| Hamming (128, 120) | 15,342 | 10 ms | 2.7 µs | 2 ms |
| BCH (63, 45) | 344,318 | 10 ms | 37 µs | 5 ms |
| BCH (127, 113) | 789,214 | 18 ms | 74 µs | 145 ms |

Encoding and reading take time that grows with the length times the number of checks, or times the dimension for a code that's made from a generator. For a CRC-8 frame of 12,008 bits, either takes about 0.01 ms from its checks, and up to 3.5 ms from its generator.

`plan_from` and converting between the two matrices can take time that grows with the cube of the length, which is several seconds at 12,000 bits.

## Working on the package
trellis.stet has the calls, and internal/ has the code behind them. NOTES.md has the rules that must always hold, and some finer ones.

tests/ holds the tests that `stet test` runs, unoptimized and in a sandbox. test/ holds scripts, which are whole programs that check optimized code for its answers, time and memory. `stet test --scripts` runs those too, and `stet prove` checks the proofs.
