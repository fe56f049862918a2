# Notes

## Open questions
None.

## Rules that must always hold
1. A tag that was added, and not removed or replaced, gives the runner it was last given, however often it has been moved. Any other tag gives none.
2. No tag is stored twice. A listing has exactly the tags that give a runner, each once, with that runner.
3. An insertion or a replacement that's refused says so, and leaves the table exactly as it was. A new tag or a spare that finds no room fails with `Full`.
4. A replacement leaves just the table that removing the lost tag and then inserting the spare would: the spare gives the lost tag's runner, the lost tag gives none, and no other tag changes. It never takes a spare from a runner who has it. A box that makes those two calls is sent only the replacements that succeeded.
5. A lookup reads at most two buckets of one cache line each and the stash, and nothing else, however full the table is. It allocates no memory, and isn't the first to touch any of the table's.
6. A table can be filled to nine-tenths of its slots, barring rare bad luck with the hash, which another seed mends.
7. A saved table always loads. The loaded one gives every tag what it gave before, saves to the same bytes, and answers every later run of calls as the original would, refusals included.
8. Saved bytes that are cut short, lengthened or changed in any one byte are refused. A few bytes that claim a huge table are refused before that memory is taken.
9. A table that was loaded, from whatever bytes, or made from a start list keeps every rule that other tables keep.
10. No call panics, whatever the tags, the bytes or the earlier calls, if a capacity is at most 2^48 and a pack has just as many places for runners as it has tags. A program that says `must not panic`, and shows those two conditions, can use every call and be released, with no warning about this package.

## Other rules
- `slot_count()` is ten for each nine tags of the capacity, rounded up to a multiple of ten, and at least ten. So a capacity of 0 still takes a few tags.
- `capacity` isn't a limit. Insertions succeed for as long as they find room.
- The same capacity, seed and calls give the same table, the same refusals and the same saved bytes on every machine.
- A reader that reports 96-bit codes has to pass the 64 bits that tell its tags apart.
- In a start list, a tag that was listed for another runner is a conflict even if the table is full by then.
- Two tables with the same listing may save to different bytes, since a save records which slot each tag is in.
- A large table's marks aren't saved. Loading makes just those that its tags need, which changes no answer.
