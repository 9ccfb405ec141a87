# trellis
The best possible decoder for a short code of your own. Give this Stet package the parity-check matrix or the generator matrix of any binary linear code. It turns your messages into codewords. It also builds the code's minimal trellis, which is a layered graph with one path for each codeword, and uses that to find the best two words and their messages for what you received, and to count the codewords by weight.

Add it to a program with `stet add PATH/TO/THIS/FOLDER local/trellis`, and then:

```stet
import local/trellis { Code }

fn main() {
  code = Code.parse("1101100\n1011010\n0111001")
  plan = code.plan() // This fails if the trellis would be too large.
  Console.print("{plan.states} states in {plan.decoding_bytes()} bytes")

  word = code.encode([1, 0, 0, 0]) // The word for this message is 1000110.

  // A 0 is sent as 5 and a 1 as -5. This noise turns the last 1 into a doubtful 0.
  noise: List<i32> = [-4, 2, -4, 3, -1, 7, 0]
  confidences = List.filled_by(word.size, at => 5 - 10 * i32(word[at]) + noise[at])

  var graph = plan.build()
  decoded = graph.decode_messages(confidences) // Positive favors 0, and negative favors 1.
  Console.print("best {decoded.best}")
  if decoded.runner_up is some(second) { Console.print("then {second}") }
  counts = graph.count_by_weight() // This fails if counting would take over 1 GiB.
  Console.print("by weight {counts}")
}
```
```text
26 states in 256 bytes
best 1000 (word 1000110, score 34)
then 1010 (word 1010101, score 26)
by weight [1, 0, 0, 7, 7, 0, 0, 1]
```

examples/demo.stet measures a homemade code and decodes floats from a noisy channel. Build and run it with `stet build examples/demo.stet -o tmp/demo && tmp/demo`.

## Ties and error rates
**Ties aren't broken fairly.** When several words have the best score, the decoder chooses by a fixed rule that favors zeros. Ties are common with hard or erased bits. Equal scores show one: the runner-up's score equals the best word's just if they tie.

**So measure error rates with random messages,** as the demo does, and never by sending only the zero word. With Golay (24, 12) sent as confidences of 1 and -1, and each bit flipped with a chance of 5%, about 0.5% of zero words come back wrong, but 2.5% of random words do.

## Saving an order
A longer search can find a narrower trellis, and you only have to run it once. Save the plan's order:

```stet
import io
import json
import local/trellis { Code, Options }

fn main() {
  code = Code.parse(io.read_text("checks.txt"))
  plan = code.plan(Options { order_tries: 1_000_000 })
  io.save("order.json", json.encode(plan.order()))
}
```

Each time your receiver starts, hand that order back with no tries:

```stet
import io
import json
import local/trellis { Code, Options }

fn main() {
  code = Code.parse(io.read_text("checks.txt"))
  order = json.decode<List<Int>>(io.read("order.json"))
  plan = code.plan_from(order, Options { order_tries: 0 }) // This fails if the order is bad.
  Console.print("{plan.states} states in {plan.decoding_bytes()} bytes")
}
```

That plan has the same order, widths, states and memory figures as the first, and decodes to the same words, even in ties. Only the numbers that `next` gives a layer's states may differ. If you raised `max_states` for the search, raise it here too.

## Searching further
**More tries can do worse.** The search is a guess, and a longer one doesn't carry on from a shorter one. BCH (63, 39) needs 9,193,982 states after 50,000 tries, but 20,213,758 after 100,000. So raising `order_tries` can get a code refused that fitted. To search further without that risk, start from the best order so far:

```stet
import io
import local/trellis { Code, Options }

fn main() {
  code = Code.parse(io.read_text("checks.txt"))
  max_states = 10_000_000
  first = code.plan(Options { max_states, order_tries: 50_000 })
  best = code.plan_from(first.order(), Options { max_states, order_tries: 100_000 })
  Console.print("{first.states} states, and then {best.states}")
}
```

With the same limit, the second plan is always accepted, and never has more states than the first.

## Calls
| Call | What it does |
|-|-|
| `Code.parse(text)`, `Code.new(rows)` | Reads and reduces a parity-check matrix, whose rows needn't be independent. A code has `length()`, `dimension()` and `has(word)`. |
| `Code.parse_generator(text)`, `Code.from_generator(rows)` | Makes a code that encodes by just those rows. It refuses the same malformed matrices, and then fails with `DependentRow` at the first row that's zero or a sum of earlier ones. |
| `code.encode(message)` | Returns the word for a message of `dimension()` bits. An `EncodeError` is `wrong_length` or `not_a_bit`. |
| `code.read_message(word)` | Returns a codeword's message, and never corrects a word. A `ReadError` is `wrong_length`, `not_a_bit` or `not_a_codeword`. |
| `code.message_positions()` | Says where each bit of a message appears in its word. It's none for a code that's made from a generator. |
| `code.with_message_positions(positions)` | Returns a code with the same words, which puts a message at those positions, in that order. A `PositionError` is `wrong_count`, or names the first position that's `outside`, `repeated` or `fixed` by those before it. |
| `code.generator()` | Returns the rows whose sums are the codewords. Row i is the word for message bit i alone. |
| `code.check_matrix()` | Returns independent checks, or one row of zeros if there are none. |
| `code.plan(options)` | Tries bit orders, and measures the trellis without building it. A plan has `states`, `widths`, `order()`, `decoding_bytes()` and `counting_bytes()`. |
| `code.plan_from(order, options)` | Does the same, starting from your order. An `OrderError` is `wrong_count`, or names the first column that's `outside` or `repeated`, and comes before `TooManyStates`. |
| `plan.build()` | Makes the trellis, and allocates its decoding table. |
| `graph.decode(confidences)` | Returns the best word and the runner-up, with their scores. A code with a single word has no runner-up. |
| `graph.decode_messages(confidences)` | Does the same, and adds each word's `message` under the code that you planned. |
| `graph.count_by_weight(max_bytes)` | Returns the number of codewords of each weight from 0 to the length, as `big.Nat`s, or fails if that would take too much memory. |
| `graph.next(layer, state, bit)` | Follows one edge, for algorithms of your own. The bit is the one at `plan.order()[layer]` in your word. |

- **Codes are binary and linear.** Larger alphabets aren't supported.
- **Words and confidences are always in the order of your matrix's columns.** A word, such as `decoded.best.word`, is a list of bytes that are 0 or 1.
- **A message** is such a list too. Its word is the sum, mod 2, of the generator's rows where it has a 1. Encoding and reading need no plan, so they work on a code whose trellis would be refused.
- **Message positions** are your columns, counted from 0. A code that's made from checks takes each one from the left, unless its bit is fixed by those already taken.
- **An order** lists each of your columns once, counted from 0, as the trellis reads them. `plan` starts from the order of your columns, and `plan_from` from the one that you give. Each leaves its starting order only for one with fewer states. If the order of your columns has fewer than the one that `plan_from` reaches, it plans in that, and in a tie it keeps the one that it reached. So no plan has more states than your columns' order.
- **A long code with few checks stays small.** Making a CRC-8 code of 12,008 bits from its checks, choosing its positions, encoding and reading take under 4 MiB together. Only `generator()` grows with the square of the length, at a byte for each entry. A code that's made from a generator keeps your rows and works out all of its checks, so it does grow that way.
- **A score** adds the confidences of a word's zeros and subtracts those of its ones. If they're proportional to log-likelihood ratios, the best word is the most likely one. Give 0 for an erased bit.
- **Confidences are integers,** of type `i32`, so scores are exact. Scale and round floats, as the demo does. `decode` refuses a word whose confidences' magnitudes add up to more than 2^31 - 1.
- **`Options { max_states }`** limits the states of all layers together. It's 2^22 unless you set it, and can be up to 2^32. Over the limit, `plan` or `plan_from` fails with `TooManyStates`, which says how many were needed. Try more `order_tries` or an order of your own before you raise the limit, since a better order may need far fewer.
- **`Options { order_tries }`** is how long to look for a narrower order. It's 20,000 unless you set it, and with 0 there's no search. A code needs the states of the best order that's found in those tries, and `plan` doesn't search longer before refusing. The trellis is minimal for that order, but a better one may exist, so a code that's refused may fit with more tries. More tries can also do worse, unless you start from the best order so far, as above.
- **`max_bytes`** limits the memory of counting. It's 2^30 unless you give one, and can be any size from 0 up. If the plan's `counting_bytes()` is over it, `count_by_weight` fails before it allocates anything, with a `TooManyBytes` that holds `needed` and `max_bytes`. The trellis still decodes, and counts if you call again with a high enough limit. Planning, building and decoding take no notice of it.
- **Memory.** Decoding takes 4 bytes for each state, and at least 32 for each layer. Counting can take far more: within the default `max_states`, over 3 GiB for a code of 128 bits, and a terabyte for one of 2,000. Running out of memory stops your program, so keep `max_bytes` to what you can spare. Both figures are what's allocated for the states, and leave out what grows only with the matrix, such as the results.

## Speed
These are from examples/bench.stet, on one core of an x86-64 processor with AVX2.

| Code | States | Plan | Decode a word | Count |
|-|-:|-:|-:|-:|
| Hamming (7, 4) | 26 | 1 ms | 0.07 µs | 2 µs |
| Golay (24, 12) | 2,686 | 4 ms | 0.6 µs | 23 µs |
| Hamming (128, 120) | 15,342 | 10 ms | 2.7 µs | 2 ms |
| BCH (63, 45) | 344,318 | 10 ms | 37 µs | 5 ms |
| BCH (127, 113) | 789,214 | 18 ms | 74 µs | 145 ms |

Messages cost little beside decoding. These are microseconds for each word, from test/messages.stet. The convolutional code is the usual (171, 133), on 1,000 bits.

| Code | Made from | Decode | Decode to messages | Encode | Read |
|-|-|-:|-:|-:|-:|
| Convolutional | generator | 27 | 33 | 3.5 | 6.3 |
| The same | checks | 27 | 27 | 2.9 | 3.2 |
| Hamming (255, 247) | generator | 6.3 | 9.1 | 1.3 | 2.6 |
| The same | checks | 6.3 | 6.5 | 0.2 | 0.3 |

A trellis of 3.2 billion states took 10 seconds to build and decode once, in the 12 GiB that its plan gave.

A million tries on BCH (63, 39) take over a second, and planning from the order that they found takes 0.05 ms. `plan_from` reduces the checks again, which can take time that grows with the cube of the length: about 4 seconds for the repetition code of 12,000 bits in a random order.

Encoding and reading take time that grows with the length times the number of checks, or times the dimension for a code that's made from a generator. A CRC-8 frame of 12,008 bits takes about 0.01 ms for either. Made from its generator, it takes 0.7 ms to encode and 3.5 ms to read. Converting between the two matrices can take time that grows with the cube of the length: about 6 seconds to make the repetition code of 12,000 bits from its generator, and 0.06 for `generator()` on 2,000 dense checks of 4,000 bits.

## What's proved
These hold for any code that `Code.new` or `Code.from_generator` accepts, with any options and any confidences. proved.stet states the main ones as calls that a user would make, against your own matrix and in your own bit order. internal/words.stet defines a codeword, a sum of rows, a score and a weight.

- **One path for each codeword.** Following a word with `order()` and `next` reaches the end just if the word meets every row of your check matrix, or is a sum of your generator's rows.
- **The best two words.** Both are codewords, they differ, and their scores are right. No codeword beats the best one, and no other beats the runner-up, which is missing only if there's no other codeword. No sum overflows on the way.
- **Exact counts.** Each is the number of codewords of that weight, however large.
- **A minimal trellis for its order.** Every state is on some codeword's path, and joining any two states of a layer would let in a word that isn't a codeword.
- **The limit on states.** A plan's `widths` are those of the trellis that `build` makes. Its `states` is their total. A code needs the states of your columns' order, of the order that you give or of the one that the search finds, whichever has fewest. It's accepted just if that number is within `max_states`, and the plan's `states` or the refusal's `needed` is that number.
- **An order that you give.** The plan has your code's words and messages, and never more states than that order or your columns' order has. It leaves your order only for one with fewer states, which with no tries can only be that of your columns. It falls back on your columns' order just if that has fewer states than the order that was reached. An `OrderError` comes just if the order doesn't list each column once, whatever the limit. It gives both sizes, or else names the first bad column and says why.
- **A saved order.** Any plan's order, handed back to its code with no tries, is accepted just if that plan's states are within the limit. The new plan has the same order, widths, states and memory figures. That it breaks ties in the same way is only tested.
- **Searching further.** Planning from any plan's order, with any number of tries, never gives more states than that plan has, and is accepted if those are within the limit.
- **The search.** It makes exactly `order_tries` tries, however long the code, and returns the best order that it met, by its own estimate of the states. That the estimate is good and that the tries get anywhere is only tested.
- **The limit on counting.** A count is refused just if `counting_bytes()` is over `max_bytes`. The error holds those two numbers, and comes before any layer of counts is made.
- **Counting memory.** A count works in two tables, each the size of its largest layer of counts. Together they have exactly `counting_bytes()` bytes, for a code of any dimension. Working out that figure never allocates or overflows.
- **Decoding memory.** The table that `build` makes has exactly `decoding_bytes()` bytes. Working out one layer from the last doesn't allocate, in decoding or in counting.
- **One message for each codeword.** Every message of `dimension()` bits encodes to a codeword, and every codeword is the word of exactly one message. `read_message` gives that message.
- **Your rows and your positions.** A code that's made from a generator has just the sums of your rows as its words, and encodes by those rows. A code with message positions puts your message there. If the positions that you choose are accepted, the new code has just those positions, and the same words.
- **Decoding to messages.** When `decode_messages` answers, it gives the words and scores that `decode` does. Each message is that of its word under the code that you planned, in any bit order.
- **A code's matrices.** Row i of `generator()` is the word for message bit i alone, and every message's word is its sum of those rows. Just the codewords meet `check_matrix()`. It has `length() - dimension()` rows, so none is spare, except that a code with no checks gets one row.
- **Refusals.** `Code.new` refuses just a matrix that's empty, uneven or not all bits. `decode` refuses just a wrong number of confidences or too large a total. `encode` refuses just a wrong length or a value that isn't a bit, and `read_message` just what isn't a codeword.
- **No endless loops.** Making a code from rows, choosing its positions, getting its matrices, encoding, reading, planning, building, decoding and counting never loop forever. How long they take isn't proved.

The proofs rely on Stet's `bitset` and `big`, and these rules share three gaps:

- **Other refusals.** Nothing proves that `from_generator`, `with_message_positions` and `decode_messages` accept all that they should. That's only tested.
- **Other memory.** The proofs give the sizes of the tables. That nothing else large is allocated, even by a plan that's refused, is only tested.
- **Panics.** `decode` and `counting_bytes` are proved never to panic. For the other calls, the rules cover those that return, and an index or a sum that isn't proved safe is checked at run time. So are the layer and the state that you give `next`.

## What's only tested
- **Reading text and `has`** are compared with trying every word, on generated codes of up to 11 bits. Each of the first 256 characters, and a sample of the others, is tried between two rows of text. `has` is also tried on codes of up to 200 bits.
- **Which generators and lists of positions are refused,** which row or position a refusal names, and that the default positions are the leftmost, are compared with trying every word, on generated codes of up to 11 bits. Which error a bad message or word gets is tested by examples.
- **That `decode_messages` accepts and refuses what `decode` does.** Both are run on generated codes of up to 10 bits, and each of the two refusals is tested by an example.
- **That choosing positions changes no plan, count or decoded word,** even in a tie, is tested on the same codes. The proofs only say that the checks, which those come from, are unchanged.
- **That a saved order decodes to the same words in a tie** is tested on generated codes of up to 30 bits, with erased and hard bits, and with every bit erased on BCH (63, 45) and a code of 2,200 bits. The proofs only say that both plans find two best words.
- **That messages cost little.** The built program times the four codes in the second table above, and drawn convolutional and block codes as dense generators, as checks and with scattered positions. On each, encoding or reading takes no longer than decoding, and decoding to messages at most three times as long.
- **That a long code stays small.** The CRC-8 code of 12,008 bits is measured to ask the heap for under 4 MiB in all. The built program sends a frame of a million bits and plans it from a given order, in at most 256 bytes for each, and gets the CRC that a shift register does. Planning and building are measured not to copy a generator.
- **How good the order is.** By default the search finds the best order of the Golay code and of shuffled Reed-Muller codes of 32 and 64 bits, and gets the two BCH codes above down to the states in the table. It also finds orders that fit for interleaved codes of 600 and 12,060 bits, and with 100,000 tries for one of 2,200.
- **What's really allocated.** On four codes, whose counts take one to three machine words, the bytes that `build` and `count_by_weight` ask of the heap are those that the plan gave, plus at most 192 for each bit of the code. Counting is also measured at eight dimensions from 191 to 2,048, where it takes `counting_bytes()` and room for its results. Decoding is measured to allocate only its two words, a plan or its refusal to allocate no states, and a refused count to allocate nothing.
- **That the calls return, and that optimized code agrees.** Paths, minimality, decoding and counts are compared with trying every word on generated codes, and decoding with a plain syndrome decoder on codes of up to 80 bits. Counts are compared with published ones and with formulas. Edges are followed through layers of up to 2^31 states, which is wider than any limit allows. The built program decodes and counts a code with two million states, decodes one with a layer of 2^26, and counts one that needs exactly the default 2^30 bytes.
