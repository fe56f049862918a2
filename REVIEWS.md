# Reviews

## 2027-01-07, of 96e6431

No bug was found.

### What was tried
All of it was from a separate project that imports the package.
- Random insertions, removals and replacements against a Map, at every capacity under 400, and in tables for 50,000, 707,787 and 707,788 tags that were full enough to refuse. A second table made two calls for each replacement that succeeded, and was often saved and loaded. The answers, refusals, packs, listings and saved bytes all agreed.
- Fills to capacity with 17 patterns of tags, such as ASCII digits, BCD, reversed bits or bytes and a check byte, at seven sizes from 99 to four million. None was refused.
- Twenty million replacements at full capacity, at each of 14 sizes, and twenty million fills of small tables. There were 15 refused replacements and 3 refused fills, all at capacities of 90 or less.
- Rebuilding with the same seed, which inserts in the order of the hash, into larger and smaller tables of both kinds. Each took under a second.
- Saves that were cut, doubled, padded or spliced, and 520,000 that were edited and given a right checksum. Each was refused, or gave a sound table that saved to those same bytes.
- The same calls in a development build, an optimized one and a Python library, which gave saves with the same checksums. JavaScript, WebAssembly and other processors weren't tried.
- README.md's two examples, the demo and bench/main.stet, which do what it says. In an overfilled table, a refused insertion takes 40 to 130 µs.

### For the owner to decide
README.md or NOTES.md names each of these gaps, so none is counted as a bug.
1. **A spare that finds no room can put a box out of step.** In `TagTable(50_000)`, insert (n, 100 + n) for n from 1 to 54,804, and replace 1 by 1,000,022. That fails with `Full`, which the ticket doesn't list, and runner 101 keeps tag 1. A box that makes the two calls is left with neither tag, so that runner goes untimed there. Is it enough that such a box is sent only the replacements that succeeded? This is the open question in NOTES.md.
2. **Sixteen chosen tags can cause a refusal in a nearly empty table.** The hash can be undone, and the default seed is 0. In `TagTable(50_000)`, insert the tags whose hashes are 0 to 15. The last, 0x989e985a765c8a75, fails with `Full` at size 15. With seed 1 they all fit. If entrants may bring their own tags, should README.md tell callers to pick a seed at random?
3. **In a C library, each bucket lies across two cache lines by default.** With plain malloc, the buckets for 50,000 tags and for four million both began 16 bytes into a line. The answers were right, but a lookup's two buckets then span four lines, and nothing warns of it at run time. Is README.md's advice on `use_allocator` enough?
