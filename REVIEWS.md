# Reviews

## 2027-01-08, at d12e9b8
**I found no bug.** Everything below was run in a built program that imports the package.

### What I tried
- **3,000 random matrices, against a separate model that lists every codeword.** They were checks of up to 12 bits and generators of up to 200, sparse and dense, with zero and dependent rows. I compared positions, messages, both matrices, widths, paths, counts, the best two words and refusals. Confidences were erased, hard, soft and at exactly the largest total. Orders and positions included the largest and smallest Int. Every order was saved as JSON and handed back, and gave the same figures and ties. All 144,234 calls agreed.
- **Known answers.** Counts of ten CRC and BCH codes match the MacWilliams identity, including dimensions 63 to 65, 127 to 129 and 1,024. A planted message came back through 436 million states, with two weak wrong bits and nearly the largest total.
- **Odd text,** such as stray byte order marks, Unicode spaces and line ends, commas and decimals, and the README's three programs.
- **Times** for convolutional, tail-biting, CRC, repetition and Reed-Muller codes as they get longer, and states as `order_tries` changes.

### For the owner to decide
These break no rule, and most are gaps that README.md or NOTES.md names, but each could hurt a user. The worst is first.

1. **A count that's within its memory limit can take minutes, with no warning.** With every default, the CRC-8 `codes.cyclic(n, 0x107)` counts in 1.7 s at 1,032 bits, 15 s at 2,056 and 122 s at 4,056. At that rate your 1,500-byte frame, with a raised limit, would take about 50 minutes; I didn't run it. The MacWilliams identity gives the counts for those last two in 0.1 s and 0.8 s in Python. I don't call it a bug, because the spec asks for counting by the trellis and your ticket fixed that method's memory figures. Do you want a faster way for codes with few checks, or a warning in the README, whose slowest count is 145 ms?
2. **Ties favor zeros, so a simulation that sends the zero word flatters a code.** I sent Golay (24, 12) words as confidences of 1 and -1, with four random bits flipped, so that six words tie. The zero word came back 3,000 times in 3,000, and the word of all ones never. A fair choice would give about 500 each. NOTES.md allows any choice, and the runner-up's score shows the tie, but sending zeros is a usual way to measure an error rate. Should the README warn of it?
3. **More tries can give more states.** BCH (63, 39), `codes.cyclic(63, 0x1db2777)`, gets 9,193,982 states with 50,000 tries and 20,213,758 with 100,000. So raising `order_tries` can put a code that fitted over its limit. The README says only that more tries may help. Should it say this, and that `plan_from` on the best order so far can't do worse?
4. **Very long codes are slow to make or to refuse.** A generator with one row of 32,768 ones takes 166 s to become a code, and the 16 rows of the first-order Reed-Muller code of that length take 81 s. The README warns of this cubic time. The default `plan` takes 24 s on the repetition code of 12,000 bits, and 55 s to refuse the million-bit CRC-8, against 0.1 s or less with no tries. The spec is for short codes. Do these lengths matter to you?
5. **A saved order doesn't keep the state numbers.** For the Golay (23, 12) code from its generator, 1,352 of the 4,346 possible calls of `next` answer differently in the default plan and in the one made from its order. A table that a user saves by state number would be wrong after a restart, with no error. The README says that the numbers may differ. Should "the same plan" include them?
6. **A bad order is refused though the columns' own would fit,** which is the open question in NOTES.md. Thirty bits, each sent twice in a row, need 91 states. Given the even columns and then the odd ones, with no tries, they're refused as needing 3,221,225,470. The default tries get back to 91. That's how I read the ticket too.

## 2027-01-08, a second review, at 6f4c62a
**I found no bug.** I looked where the review above didn't, in built programs that got the package by `stet add`.

### What I tried
- **400 random codes of up to 400 bits, against a separate syndrome decoder and counter,** since most have too many words to list. Lengths were mostly at or beside multiples of 64, and the columns were shuffled. Each code was given as checks, as mixed and repeated checks, and as a dense generator. All counts and all 8,400 decodings agreed, of which 7,050 were ties. The three forms got the same order and the same words.
- **Other builds.** Those answers were identical in a plain build, one without AVX-512 and a release. On four codes, JavaScript and Wasm gave the native orders, counts and ties. Node 22 crashed while running the Wasm with its experimental WASI module, but the same file ran to the end with a small host of my own.
- **Reuse.** One plan shared by 200 parallel jobs, a copied trellis, and a trellis that had decoded or refused other words all gave the same answers as before.
- **The search, against the true best order** of 300 random codes of 10 to 17 bits. It found the best for 289, and was at most 15% over for the rest.
- **Real memory and times.** Decoding and counting 18 million states peaked at 1.20 GB, where the plan told of 1.21 GB. I also timed each call per word, and the refusal of LDPC codes of up to 8,000 bits (5 s).
- **Files that resemble a matrix.** The alist and MATLAB forms, comments, UTF-16 and trailing NULs are refused. A matrix that's pasted twice gives the same code.

### For the owner to decide
These break no rule, but each could hurt a user. The worst is first.

1. **Messages can cost far more than decoding.** Take the usual convolutional code (171, 133) on 1,000 bits, whose generator's row i is 2i zeros, then 11010011111011, then zeros. For 10,000 frames, `decode` takes 1.3 s and `decode_messages` 63 s. That's 3 ms to find each message, which plain Python does in 0.24 ms. Short codes show it too: Hamming (255, 247) decodes to messages in 208 µs if it's made from its generator, and in 13 µs from its checks, though the messages are the same. I don't call it a bug, because the README names this cost. It doesn't name the opposite one: made from its checks, that convolutional code takes 2 ms to `encode` a frame, against 24 µs from its generator, and on 1,500 bytes it takes 0.5 s. So neither form is fast both ways. Do you want these calls tuned?
2. **The search can get a count refused that fits in the columns' own order.** Take the CRC-16 `codes.cyclic(48, 0x11021)`, and then 1,024 bits that no check touches, like a checked header before a payload. With no tries it counts in 1.5 s and 588,251,136 bytes. The default plan has a seventh of the states, but its count is refused as needing 4,697,096,192 bytes. The search also raised `counting_bytes()` for 69 of 1,500 random codes of up to 40 bits, by at most 75%. The rules only promise no more states. Should the README say so, and suggest no tries when a count is refused?
3. **A file of checks that's cut at the end of a row is taken for another code, with no warning.** Without its last row, the README's Hamming matrix decodes -9, 7, 1, 8, -6, 2, 5 to 1010100, which isn't a Hamming word, and not to 1000110. A file with the checks, a blank line and then the generator is read as one matrix, and gives 1010101. Both are well formed, and the only sign is that `dimension()` is 5 or 3, and not 4. Should the README's receiver check the dimension?
4. **The default search refuses some ordinary codes that have a small trellis.** The convolutional code (7, 5) on 256 bits, with one output stream after the other, has ones in row i at i, i + 1, i + 2, i + 258 and i + 260. It's refused as needing 19,207,750 states, where alternating the streams needs 3,070. Thirty-two interleaved blocks of BCH (31, 21) are refused as needing 5.3 trillion, where one block after another needs 458,657. Both fit with 100,000 tries, as the README allows, but the error names only `max_states`, which points a user at the wrong option. Should it mention `order_tries` and `plan_from`?
5. **Scaling floats "as the demo does" fails from about 2,100 bits.** With the demo's factor of a million and its noise, a CRC-8 refused 1 word in 200 as too confident at 2,056 bits, 55 at 2,104, and every word of your 1,500-byte frame. The README gives the limit. Should it also say that the factor has to shrink with the length?
