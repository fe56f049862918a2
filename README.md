# tagtable

A cuckoo hash table for race timing, as a Stet package. It maps 64-bit tags to 32-bit runner numbers. A lookup reads at most two buckets of 64 bytes each and one stash of the same size, however full the table is, and it allocates nothing.

## Using it

Add this folder to your project with `stet add PATH race/tagtable`, and then:

```stet
import race/tagtable { Runner, TagTable }

fn main() {
  var tags = TagTable(50_000)
  tags.insert(0xe280_0001, 101)
  tags.insert(0xe280_0002, 102)

  // Runner 102 has lost a tag, and is given another.
  tags.insert(0xe280_0003, 102)
  _ = tags.remove(0xe280_0002)

  if tags.get(0xe280_0001) is some(runner) { Console.print("runner {runner}") }

  var runners: [Runner?; 2] = [none; 2]
  tags.get_pack([0xe280_0002, 0xe280_0003], edit runners)
  for found in runners {
    Console.print(if found is some(runner) { "runner {runner}" } else { "a stray" })
  }
}
```

This prints `runner 101`, `a stray` and `runner 102`.

| Call | What it does |
|-|-|
| `TagTable(capacity, seed = 0)` | Makes a table that's at most nine-tenths full with `capacity` tags, at about 14 bytes a tag, or 12 from 707,788 tags up. It takes all that memory at once, and never grows by itself. |
| `get(tag)` | Returns the runner, or none for a stray. |
| `get_pack(tags, edit runners)` | Looks up many tags, into a slice of the same size. It's faster than `get` for a dozen tags or more, and twice as fast for a hundred in a table of millions. |
| `insert(tag, runner)` | Adds a tag, or changes its runner. If there's no room for a new tag, it fails with `Full` and changes nothing. |
| `remove(tag)` | Takes a tag out, and returns its runner or none. |
| `rebuilt(capacity, seed)` | Returns a new table with the same entries, or fails with `Full`. |
| `size`, `slot_count()` | How many tags it holds, and how many slots it has for them. |

A large table first refuses a tag at about 99% full. A refusal below `capacity` is possible but rare: in twenty million trial fills at ten sizes it happened five times, all in tables for fewer than 70 tags. After one, call `rebuilt` with another seed or a larger capacity. The hash isn't cryptographic, so someone who chooses the tags could cause refusals, but not wrong answers or longer lookups.

## How it works

Each tag has two buckets, its homes. If both are full, a breadth-first search looks for a chain of up to four entries to move to their other homes (chain.stet), and nothing moves until it has found one. Failing that, the tag goes in a stash of five. If that's full too, a stashed tag that now fits in its own homes gives up its place.

A table's capacity decides which of two kinds of bucket it has (buckets.stet).

| | Under 707,788 tags | From 707,788 tags |
|-|-|-|
| The code | wide.stet, bucket.stet, placement.stet | compact.stet, compact_bucket.stet |
| What takes the time | Instructions, since the table is in the cache | Waiting for memory |
| A bucket holds | Five whole tags and their runners | Six runners, and 47 bits of each tag's hash. The other bits follow from the bucket's number, and the hash can be undone (scrambler.stet) |
| A new tag goes in | The emptier home | Its first home, if that has room |
| A lookup reads | Both homes, without a branch | The first home, and the second only if a mark in the first says that the tag may be there |

Stet has no way to ask for an alignment. On x86-64 Linux, its allocator has started every list of more than twenty buckets that was tried on a cache line, but not every shorter one. So even a tiny table has a list of 32, which takes 2 KB. The stash is part of the table's own record, and may lie across two lines.

If you build your program as a library for another language, its memory may come from the host instead. A C library's comes from malloc, which usually starts the list partway into a line. The answers are the same, but each bucket then lies across two lines. To avoid that, give the library's `use_allocator` functions that align to 64 bytes, as checks/watcher.c does.

## The demo and the benchmarks

The demo identifies the reads of eight mats in a simulated marathon of 50,000 runners, stray tags included. bench/load.stet times a race day and three seasons' registers, and bench/main.stet also times a table that's filled until it refuses.

    stet build demo/main.stet -o tmp/demo && tmp/demo
    stet build bench/load.stet -o tmp/load && tmp/load
    stet build bench/main.stet -o tmp/bench && tmp/bench

These are means from bench/load.stet, on one core of a shared Xeon server, with each table nine-tenths full and one lookup in ten a stray. They include the caller's own work on each answer, and they vary with the server's load.

| Table | Job | Each |
|-|-|-|
| 50,000 tags, in 0.7 MB | A mat read, by `get` | 8 to 10 ns |
| | The same, by `get_pack` in packs of 1 to 100 | 6 to 8 ns |
| 4 million tags, in 47 MB | An insertion, while it's filled | 40 to 60 ns |
| | A random lookup, by `get` | 28 to 38 ns |
| | The same, by `get_pack` | 14 to 19 ns |
| | A removal, a replacement or a change of runner | 60 to 90 ns |

## What's proved, and what's tested

Proved, for both kinds of table and any seed, tags and order of calls:
- A new table is empty, and has ten slots for each nine tags of its capacity, or more. Every table really has the slots that `slot_count` says, and at most ten more.
- After `insert`, the tag gives that runner. `remove` returns the tag's runner, and the tag then gives none. Neither changes what any other tag gives, however many entries move. So a tag gives its latest runner, and a stray or a removed tag gives none.
- A tag that gives a runner is stored in exactly one slot, of its two buckets or the stash. Nothing else is stored, and `size` counts those slots.
- An insertion that's refused leaves the table exactly as it was, and so does a removal that returns none. Only a new tag is refused, and only if both its buckets and the stash are full, so any fifteen tags fit.
- If `rebuilt` succeeds, the new table has just the same tags, runners and size. It always succeeds for up to fifteen tags.
- `get` and `get_pack` give the answer of a plain search of the stash and the tag's two buckets, so no other bucket affects it. `get` calls each of the buckets' search functions at most four times, however large or full the table is.
- No two tags have the same hash, and a tag's two buckets are different ones. In a large table, either home and the bits stored there give back the whole tag, and each tag that's in its second home has its mark in the first.
- `get`, `get_pack`, `insert`, `remove` and `rebuilt` always end, and the first four never allocate in a native build.
- Those calls and `TagTable(…)` never panic, if a pack's two slices have the same size and a capacity is at most 2^48. Those two conditions are checked at run time. Running out of memory isn't covered.

The main claims are in tagtable.stet and proofs/tagtable.stet, and `stet prove --list-claims` lists them. A build keeps some tests of indexes and counts, though they're proved never to fail. A program that imports the package proves about twenty of its claims again, the first time that it runs `stet prove`.

Only tested:
- That there's room for more than fifteen tags. The proofs show that any chain of moves that's found is safe, but not that the search finds one. Tests compare the search with a plain one, and cover a stashed tag going home, and filling tables to nine-tenths with many patterns of serial numbers (test/large.sh).
- That the same seed and calls give the same table.
- That a bucket takes 64 bytes, and starts on a cache line. test/alignment.py looks at 918 tables in a running program, including copies and rebuilt ones. It needs Python, and only runs on Linux.
- That a lookup doesn't load a third bucket and then ignore it. test/two_buckets.sh watches which pages each lookup reads, so it can't see a prefetch. It needs a C compiler, and only runs on Linux.
- That no lookup, insertion or removal waits for the system to supply a page of the table (test/paging.sh, on Linux).
- That tens of millions of lookups, or a few million insertions, take under a minute (test/full_size.sh).

The tests also compare the table with a Map, on generated steps, on hand-made collisions and at full size.
