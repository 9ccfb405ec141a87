# Notes

## Open questions about the spec
None.

## Rules that must always hold
1. Every codeword has exactly one path through the trellis, and no other word has any.
2. No codeword scores higher than the decoded word, and no other codeword scores higher than the runner-up.
3. Confidences go in and words come out in my own bit order, whatever order the trellis uses.
4. A code that needs more states than my limit is refused before memory is set aside for them. A code that fits in the order of my columns, in one that I give or in the one that the search found is accepted, and a refusal gives the states of the best of those.
5. The memory that I'm told of before building is the memory that's allocated for the states, in decoding and in counting, for a code of any dimension.
6. The counts by weight are exact, however large they get.
7. No trellis in the same bit order has fewer states, and no plan has more states than the order of my columns has, whatever order I give and however many tries.
8. A count that needs more bytes than my limit is refused before memory is set aside for it, and no other count is refused.
9. Every message encodes to a codeword, and every codeword is the word of exactly one message. Reading that word, or decoding to it, gives that message, whatever order the trellis uses.
10. A code made from a generator has just the sums of my rows as its words, and encodes by those rows. A systematic code puts my message at its positions.
11. The generator and the check matrix that a code gives me describe that same code.
12. Choosing message positions changes no plan, count or decoded word.
13. A long code with few checks takes no memory that grows with the square of its length, unless I ask for its generator or make the code from one.
14. A plan never has more states than the order that I gave has, and it leaves that order only for one with fewer.
15. A plan's own order, handed back with no tries, gives the same plan: the same order, widths, states and memory figures, and the same decoded words, even in ties.
16. Planning from a plan's order, with any number of tries, never needs more states than that plan has.

## Other rules
- When words tie, any of them may be the best, the choice needn't be fair, and the runner-up is a different word with the same score. The same code and confidences always give the same answer in plans that have the same order, but another order may break a tie another way.
- On the convolutional code (171, 133) of 1,000 bits and on Hamming (255, 247), made from either matrix, encoding or reading a word takes no longer than decoding it, and decoding to messages at most three times as long.
- The search for an order has a fixed seed. It runs before `max_states` is applied, so that limit never changes which order is found.
- An order that I give must list each column once. It's refused for its size first, then for the first listed column that's outside the word or repeated, and only then for its states. A negative column is outside the word.
- Two plans of a code that have the same order have the same graph, but `next` may number a layer's states differently in each.
- A matrix needs at least one row and one column. For a code with no checks, give a row of zeros. A generator needs a row too, so a code of dimension 0 can only be made from checks.
- In a matrix's text, a line ends at LF, CR or a form feed. Only spaces and tabs may come between a row's bits, and a byte order mark at the start is skipped.
- Errors count a matrix's rows and columns from 1, leaving out blank lines and spaces. Layers, states, the columns in an order and in its refusal, message positions and the place of a value that isn't a bit in a message or a word count from 0.
- If a message or a word has several values that aren't bits, the refusal names the first. A negative message position is refused as outside the word.
- The check matrix that a code gives me is its reduced one, so its rows needn't be the ones that I gave.
- Calling `next` with a layer or a state that doesn't exist is the caller's bug, and panics. So does a `max_states` below 1 or above 2^32, or a `max_bytes` below 0.
