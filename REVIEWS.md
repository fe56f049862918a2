# Reviews

## 2027-01-07, of 96e6431

No bug was found.

### What was tried
All of it was from a separate project that imports the package.
- Random insertions, removals and replacements against a Map, at every capacity under 400, and in tables for 50,000, 707,787 and 707,788 tags that were full enough to refuse. A second table made two calls for each replacement that succeeded, and was often saved and loaded. The answers, refusals, packs, listings and saved bytes all agreed.
- Fills to capacity with 17 patterns of tags, such as ASCII digits, BCD, reversed bits or bytes and a check byte, at seven sizes from 99 to four million. None was refused.
- Twenty million replacements at full capacity, at each of 14 sizes, and twenty million fills of small tables. There were 15 refused replacements and 3 refused fills, all at capacities of 90 or less.
- Rebuilding with the same seed, which inserts in the order of the hash, into larger and smaller tables of both kinds. Each took under a second.
- Saves that were cut, doubled, padded or spliced, and 520,000 that were edited and given a right checksum. Each was refused, or gave a sound table that saved to those same bytes.
- The same calls in a development build, an optimized one and a Python library, which gave saves with the same checksums. JavaScript, WebAssembly and other processors weren't tried.
- README.md's two examples, the demo and bench/main.stet, which do what it says. In an overfilled table, a refused insertion takes 40 to 130 µs.

### For the owner to decide
README.md or NOTES.md names each of these gaps, so none is counted as a bug.
1. **A spare that finds no room can put a box out of step.** In `TagTable(50_000)`, insert (n, 100 + n) for n from 1 to 54,804, and replace 1 by 1,000,022. That fails with `Full`, which the ticket doesn't list, and runner 101 keeps tag 1. A box that makes the two calls is left with neither tag, so that runner goes untimed there. Is it enough that such a box is sent only the replacements that succeeded? This is the open question in NOTES.md.
2. **Sixteen chosen tags can cause a refusal in a nearly empty table.** The hash can be undone, and the default seed is 0. In `TagTable(50_000)`, insert the tags whose hashes are 0 to 15. The last, 0x989e985a765c8a75, fails with `Full` at size 15. With seed 1 they all fit. If entrants may bring their own tags, should README.md tell callers to pick a seed at random?
3. **In a C library, each bucket lies across two cache lines by default.** With plain malloc, the buckets for 50,000 tags and for four million both began 16 bytes into a line. The answers were right, but a lookup's two buckets then span four lines, and nothing warns of it at run time. Is README.md's advice on `use_allocator` enough?

## 2027-01-07, of 1a2a810

No bug was found. The code is the same as in the review above, so this one looked elsewhere.

### What was tried
All of it was outside this repository, in a copy of the package or a project that imports it.
- JavaScript and WebAssembly, by `stet run --js` and `--wasm`, and native builds with `--no-avx512` and `--min`. Each ran the same random calls against a Map, in overfilled tables of both kinds, with tags around 0, 2^53 and 2^64. All gave the native build's counts of refusals and its saves' checksums. No other processor was tried.
- A table of 360 million tags, whose save of 4.4 GB is past what 32 bits can count. Once loaded, it gave the right answer for every tag and for 36 million strays. Saving and loading took no more memory than README.md says.
- 21,754 patterns of tags, made of two binary or decimal fields in any positions, or of one stride, in tables for 2,000 and 50,000. A seventh of them were also tried at 707,788. No insertion was refused, up to 97% of the slots.
- Four cores replacing and looking up tags in one table behind a lock, while they also saved it. Every save had each runner just once, and the table that it was copied from didn't change.
- Start lists of four million rows that were given twice, mirrored, all one row or all one runner, or that ended in a conflict. Each gave the right size or failure in under two seconds.
- Lookup times after ten replacements for each tag, which leave stale marks, and after filling a table until it refuses and removing the extra tags. Neither took more than about 1.6 times as long as a new table, on a noisy machine.
- 914 tables made among other allocations and frees, most of them on other threads. All their buckets started on a cache line.
- `stet release` of the package, and of a program whose own claims rest on `replace`. Both pass. An importer can't get around the table's rules by its fields, its private methods or a derived format.

### For the owner to decide
The three gaps above still stand. These two give no wrong answer, so neither is counted as a bug, but README.md doesn't mention them.
1. **A program that says `must not panic` can't be released if it inserts a tag.** Put that line above a `main` that makes `TagTable(50_000)` and calls `insert(1, 2)`. `stet release` fails with "`insert` may panic", though README.md rightly says that no call does. It also rejects `get_pack`, `remove`, `replace`, `rebuilt`, `from_start_list`, `save` and `load`. The same program is released with `must only panic explicitly`, or with `claim never panics` on `main` in place of the line. Should a mat's program be able to use the stricter line?
2. **As JavaScript, lookups are ten to twenty times slower than as WebAssembly.** In a release, twenty million took 13 s in a table of 50,000, and 29 s in one of three million. As WebAssembly they took 0.6 s and 2.6 s. SPEC.md asks for seconds, and names no target. If a box may run JavaScript, should README.md tell it to use WebAssembly?
