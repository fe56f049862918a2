# Notes

## Open questions
- **How wide is a tag?** SPEC.md doesn't say. A tag is any 64-bit number and a runner's number is any 32-bit one, so five entries fill a cache line, or six in a large table, which needn't store all of a tag. A reader that reports 96-bit codes has to pass the 64 bits that tell its tags apart. Storing all 96 would leave room for three whole entries in a bucket.
- **Should a full table grow by itself?** It doesn't, since that would stall one call for as long as it takes to move every tag. It refuses the insertion, and the caller chooses when to rebuild.
- **Will it be used inside a program in another language?** Stet can't ask for an alignment, so rule 5's "one cache line each" rests on the allocator. Stet's own gives it, but a C host's malloc doesn't, and a lookup there can read four lines in place of two. README.md says how such a host can mend that. For the package to mend it, its buckets would have to be allocated by C code, which every importer would have to permit.

## Rules that must always hold
1. A tag that was added, and not removed, gives the runner it was last given, however often it has been moved.
2. A stray tag, or one that was removed, is never taken for a runner.
3. No tag is stored twice.
4. An insertion that finds no room says so, and leaves the table exactly as it was.
5. A lookup reads at most two buckets of one cache line each and the stash, and nothing else, however full the table is.
6. A lookup allocates no memory, and isn't the first to touch any of the table's.
7. A table can be filled to nine-tenths of its slots, barring rare bad luck with the hash, which another seed mends.

## Other rules
- A table has ten slots for each nine tags of its capacity, rounded up, and at least ten. So a capacity of 0 still takes a few tags. A large table may have up to ten slots more than `slot_count` says, since its buckets come in pairs of twelve slots.
- `capacity` isn't a limit. Insertions succeed for as long as they find room.
- Several tags may have the same runner.
- Changing the runner of a tag that's present never fails, even in a full table.
- The same capacity, seed and calls always give the same table and the same refusals.
