# Reviews

## 2027-01-08, at d12e9b8
**I found no bug.** Everything below was run in a built program that imports the package.

### What I tried
- **3,000 random matrices, against a separate model that lists every codeword.** They were checks of up to 12 bits and generators of up to 200, sparse and dense, with zero and dependent rows. I compared positions, messages, both matrices, widths, paths, counts, the best two words and refusals. Confidences were erased, hard, soft and at exactly the largest total. Orders and positions included the largest and smallest Int. Every order was saved as JSON and handed back, and gave the same figures and ties. All 144,234 calls agreed.
- **Known answers.** Counts of ten CRC and BCH codes match the MacWilliams identity, including dimensions 63 to 65, 127 to 129 and 1,024. A planted message came back through 436 million states, with two weak wrong bits and nearly the largest total.
- **Odd text,** such as stray byte order marks, Unicode spaces and line ends, commas and decimals, and the README's three programs.
- **Times** for convolutional, tail-biting, CRC, repetition and Reed-Muller codes as they get longer, and states as `order_tries` changes.

### For the owner to decide
These break no rule, and most are gaps that README.md or NOTES.md names, but each could hurt a user. The worst is first.

1. **A count that's within its memory limit can take minutes, with no warning.** With every default, the CRC-8 `codes.cyclic(n, 0x107)` counts in 1.7 s at 1,032 bits, 15 s at 2,056 and 122 s at 4,056. At that rate your 1,500-byte frame, with a raised limit, would take about 50 minutes; I didn't run it. The MacWilliams identity gives the counts for those last two in 0.1 s and 0.8 s in Python. I don't call it a bug, because the spec asks for counting by the trellis and your ticket fixed that method's memory figures. Do you want a faster way for codes with few checks, or a warning in the README, whose slowest count is 145 ms?
2. **Ties favor zeros, so a simulation that sends the zero word flatters a code.** I sent Golay (24, 12) words as confidences of 1 and -1, with four random bits flipped, so that six words tie. The zero word came back 3,000 times in 3,000, and the word of all ones never. A fair choice would give about 500 each. NOTES.md allows any choice, and the runner-up's score shows the tie, but sending zeros is a usual way to measure an error rate. Should the README warn of it?
3. **More tries can give more states.** BCH (63, 39), `codes.cyclic(63, 0x1db2777)`, gets 9,193,982 states with 50,000 tries and 20,213,758 with 100,000. So raising `order_tries` can put a code that fitted over its limit. The README says only that more tries may help. Should it say this, and that `plan_from` on the best order so far can't do worse?
4. **Very long codes are slow to make or to refuse.** A generator with one row of 32,768 ones takes 166 s to become a code, and the 16 rows of the first-order Reed-Muller code of that length take 81 s. The README warns of this cubic time. The default `plan` takes 24 s on the repetition code of 12,000 bits, and 55 s to refuse the million-bit CRC-8, against 0.1 s or less with no tries. The spec is for short codes. Do these lengths matter to you?
5. **A saved order doesn't keep the state numbers.** For the Golay (23, 12) code from its generator, 1,352 of the 4,346 possible calls of `next` answer differently in the default plan and in the one made from its order. A table that a user saves by state number would be wrong after a restart, with no error. The README says that the numbers may differ. Should "the same plan" include them?
6. **A bad order is refused though the columns' own would fit,** which is the open question in NOTES.md. Thirty bits, each sent twice in a row, need 91 states. Given the even columns and then the odd ones, with no tries, they're refused as needing 3,221,225,470. The default tries get back to 91. That's how I read the ticket too.
