# Notes

## Open questions about the spec
- **Should counting have a limit of its own, in bytes?** It has none, since the spec limits only states, and `counting_bytes()` gives the size beforehand. But a code of 2,040 bits that decodes in 12 MiB can need a terabyte to count, and a caller who doesn't look is stopped for lack of memory. The alternative is an option that makes `count_by_weight` fail, which every caller would then have to handle.
- **Does a code "need" the states of its best order, or of the best that was found?** The best that was found, since finding the best of all is NP-hard. So 1,100 bits that are sent twice are refused by default, though five times the tries finds an order with 7,630 states. The alternative is to go on searching while a code is over the limit, which makes every refusal slow.
- **Is the limit on all the states, or on the widest layer?** It's on the states of all layers added up, since that's what sets the time and the memory of decoding. For the same reason, a "narrower" bit order is one with fewer states in all.
- **Does "any block code" include codes over larger alphabets?** The spec speaks of bits and of a parity-check matrix, so codes are binary and linear.
- **Are confidences floats?** They're integers, because a sum of floats rounds, and then the best word isn't always the one that's found.

## Rules that must always hold
1. Every codeword has exactly one path through the trellis, and no other word has any.
2. No codeword scores higher than the decoded word, and no other codeword scores higher than the runner-up.
3. Confidences go in and words come out in my own bit order, whatever order the trellis uses.
4. A code that needs more states than my limit is refused before memory is set aside for them. A code that fits, in my own order or in the one that the search found, is accepted.
5. The memory that I'm told of before building is the memory that's allocated for the states.
6. The counts by weight are exact, however large they get.
7. No trellis in the same bit order has fewer states, and trying other orders never leaves me with more states than my own order has.

## Other rules
- When words tie, any of them may be the best, and the runner-up is a different word with the same score. The same matrix, options and confidences always give the same answer, but other options may break a tie another way.
- The search for an order has a fixed seed. It runs before the limit is applied, so a refusal gives the states of the best order that was found.
- A matrix needs at least one row and one column. For a code with no checks, give a row of zeros.
- In a matrix's text, a line ends at LF, CR or a form feed. Only spaces and tabs may come between a row's bits, and a byte order mark at the start is skipped.
- Errors count a matrix's rows and columns from 1, leaving out blank lines and spaces. Layers, states and the bits in `order()` count from 0.
- Calling `next` with a layer or a state that doesn't exist is the caller's bug, and panics. So does a `max_states` below 1 or above 2^32.
