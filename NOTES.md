# Notes

## Rules that must always hold
1. Every codeword has exactly one path through the trellis, and no other word has any. No trellis in the same bit order has fewer states.
2. No codeword scores higher than the decoded word, and no other codeword scores higher than the runner-up.
3. The counts by weight are exact, however large they get.
4. Confidences go in and words come out in the order of my columns, whatever order the trellis uses.
5. A plan takes whichever has the fewest states of the order that I give, the one that the search finds and the order of my columns, and the earliest of those in a tie. If I give none, the order of my columns comes first. So planning from a plan's order never does worse than that plan, however many tries I ask for.
6. A plan's order, handed back with no tries, gives the same plan: the same order, widths, states and memory figures, and the same decoded words, even in ties.
7. A plan is refused just if its states are over my limit, and a count just if its bytes are. The refusal gives the number that was needed, and comes before memory is set aside for the states.
8. The memory that I'm told of before building is the memory that's allocated for the states, in decoding and in counting, for a code of any dimension.
9. Every message encodes to a codeword, and every codeword is the word of exactly one message. Reading that word, or decoding to it, gives that message, whatever order the trellis uses.
10. A code made from a generator has just the sums of my rows as its words, and encodes by those rows.
11. A code with message positions puts my message there, and choosing them changes no plan, count or decoded word.
12. The generator and the check matrix that a code gives me describe that same code.
13. A long code with few checks takes no memory that grows with the square of its length, unless I ask for its generator or make the code from one.

## Other rules
- The same code and confidences always give the same answer in plans that have the same order, but another order may break a tie another way.
- The search for an order has a fixed seed. It runs before `max_states` is applied, so that limit never changes which order is found.
- A plan's memory figures leave out what grows only with the matrix, such as the results. A trellis whose count was refused still decodes, and counts with a high enough limit.
- A code that's made from checks takes its message positions from the left, passing over each bit that's fixed by those already taken.
- An order or a list of message positions is refused for its size before any of its entries is. A negative entry is outside the word.
- A generator is refused for being malformed before it's refused for a dependent row. A message or a word is refused for its length before its values, and confidences for their number before their total.
- A matrix needs at least one row and one column. For a code with no checks, give a row of zeros. A generator needs a row too, so a code of dimension 0 can only be made from checks.
- In a matrix's text, a line ends at LF, CR or a form feed. Only spaces and tabs may come between a row's bits, and a byte order mark at the start is skipped.
- Errors count a matrix's rows and columns from 1, leaving out blank lines and spaces. Layers, states, the columns in an order and in its refusal, message positions and the place of a value that isn't a bit in a message or a word count from 0.
- If a message or a word has several values that aren't bits, the refusal names the first.
- The check matrix that a code gives me is its reduced one, so its rows needn't be the ones that I gave.
- Calling `next` with a layer or a state that doesn't exist is the caller's bug, and panics. So does a `max_states` below 1 or above 2^32, or a `max_bytes` below 0.
