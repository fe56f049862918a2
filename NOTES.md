# Notes

## Open questions
None.

## Rules that must always hold
1. A tag that was added, and not removed, gives the runner it was last given, however often it has been moved.
2. A stray tag, or one that was removed, is never taken for a runner.
3. No tag is stored twice.
4. An insertion that finds no room says so, and leaves the table exactly as it was.
5. A lookup reads at most two buckets of one cache line each and the stash, and nothing else, however full the table is.
6. A lookup allocates no memory, and isn't the first to touch any of the table's.
7. A table can be filled to nine-tenths of its slots, barring rare bad luck with the hash, which another seed mends.
8. A saved table always loads, and every tag then gives just what it gave before.
9. A table that was loaded, from whatever bytes, or made from a start list keeps every rule that other tables keep.
10. A listing has exactly the tags that give a runner, each once, with that runner.
11. A loaded table saves to the same bytes as the original, and answers every later run of calls as it would, refusals included.
12. Saved bytes that are cut short, lengthened or changed in any one byte are refused. No bytes cause a panic, and a few that claim a huge table are refused before that memory is taken.
13. After a replacement, the spare gives the runner that the lost tag gave, and the lost tag gives none.
14. A replacement never changes what any other tag gives, and never takes a spare from a runner who has it.
15. A replacement leaves just the table that removing the lost tag and then inserting the spare would. One that's refused leaves the table exactly as it was.
16. No call panics, whatever the tags, the bytes or the earlier calls, if a capacity is at most 2^48 and a pack has just as many places for runners as it has tags.
17. A program that says `must not panic`, and shows those two conditions, can use every call and be released. It gets no warning about this package.
18. A spare that finds no room fails with `Full` and changes nothing. A box that makes two calls in place of `replace` is sent only the replacements that succeeded.

## Other rules
- A table has ten slots for each nine tags of its capacity, rounded up, and at least ten. So a capacity of 0 still takes a few tags. A large table may have up to ten slots more than `slot_count` says, since its buckets come in pairs of twelve slots.
- `capacity` isn't a limit. Insertions succeed for as long as they find room.
- Several tags may have the same runner.
- Changing the runner of a tag that's present never fails, even in a full table.
- The same capacity, seed and calls always give the same table, the same refusals and the same saved bytes, on every machine.
- A tag is 64 bits wide. A reader that reports 96-bit codes has to pass the 64 bits that tell its tags apart.
- A start list fails at its first row that can't be taken. A tag that was listed for another runner is a conflict even if the table is full by then.
- A save records which slot each tag is in, so two tables with the same listing may save to different bytes.
- A large table's marks aren't saved. Loading makes just those that its tags need, which changes no answer.
