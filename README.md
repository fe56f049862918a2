# tagtable

A cuckoo hash table for race timing, as a Stet package. It maps 64-bit tags to 32-bit runner numbers. A lookup reads at most two buckets of 64 bytes each and one stash of the same size, however full the table is, and it allocates nothing.

## Using it

Add this folder to your project with `stet add PATH race/tagtable`, and then:

```stet
import race/tagtable { Runner, TagTable }

fn main() {
  var tags = TagTable(50_000)
  tags.insert(0xe280_0001, 101)
  tags.insert(0xe280_0002, 102)

  // Runner 102 has lost a tag, and is given another.
  tags.insert(0xe280_0003, 102)
  _ = tags.remove(0xe280_0002)

  if tags.get(0xe280_0001) is some(runner) { Console.print("runner {runner}") }

  var runners: [Runner?; 2] = [none; 2]
  tags.get_pack([0xe280_0002, 0xe280_0003], edit runners)
  for found in runners {
    Console.print(if found is some(runner) { "runner {runner}" } else { "a stray" })
  }
}
```

This prints `runner 101`, `a stray` and `runner 102`.

| Call | What it does |
|-|-|
| `TagTable(capacity, seed = 0)` | Makes a table that's at most nine-tenths full with `capacity` tags, at about 14 bytes a tag, or 12 from 707,788 tags up. It never grows by itself. |
| `get(tag)` | Returns the runner, or none for a stray. |
| `get_pack(tags, edit runners)` | Looks up many tags, into a slice of the same size. It's faster than `get` for eight tags or more, and twice as fast in a table of millions. |
| `insert(tag, runner)` | Adds a tag, or changes its runner. If there's no room for a new tag, it fails with `Full` and changes nothing. |
| `remove(tag)` | Takes a tag out, and returns its runner or none. |
| `rebuilt(capacity, seed)` | Returns a new table with the same entries, or fails with `Full`. |
| `size`, `slot_count()` | How many tags it holds, and how many slots it has for them. |

A large table first refuses a tag at about 99% full. A refusal below `capacity` is possible but rare: in seven million trial fills at ten sizes it happened once, in a table for 45 tags. After one, call `rebuilt` with another seed or a larger capacity. The hash isn't cryptographic, so someone who chooses the tags could cause refusals, but not wrong answers or longer lookups.

## How it works

Each tag has two buckets, its homes. If both are full, a breadth-first search looks for a chain of up to four entries to move to their other homes (chain.stet), and nothing moves until it has found one. Failing that, the tag goes in a stash of five. If that's full too, a stashed tag that now fits in its own homes gives up its place.

A table's capacity decides which of two kinds of bucket it has (buckets.stet).

| | Under 707,788 tags | From 707,788 tags |
|-|-|-|
| The code | wide.stet, bucket.stet, placement.stet | compact.stet, compact_bucket.stet |
| What takes the time | Instructions, since the table is in the cache | Waiting for memory |
| A bucket holds | Five whole tags and their runners | Six runners, and 47 bits of each tag's hash. The other bits follow from the bucket's number, and the hash can be undone (scrambler.stet) |
| A new tag goes in | The emptier home | Its first home, if that has room |
| A lookup reads | Both homes, without a branch | The first home, and the second only if a mark in the first says that the tag may be there |

Stet has no way to ask for an alignment. On x86-64 Linux, each list of buckets that was inspected started on a cache line.

## The demo and the benchmarks

The demo identifies the reads of eight mats in a simulated marathon of 50,000 runners, stray tags included. bench/load.stet times a race day and three seasons' registers, and bench/main.stet also times a table that's filled until it refuses.

    stet build demo/main.stet -o tmp/demo && tmp/demo
    stet build bench/load.stet -o tmp/load && tmp/load
    stet build bench/main.stet -o tmp/bench && tmp/bench

These are means from bench/load.stet, on one core of a shared Xeon server, with each table nine-tenths full and one lookup in ten a stray. They include the caller's own work on each answer, and they vary with the server's load.

| Table | Job | Each |
|-|-|-|
| 50,000 tags, in 0.7 MB | A mat read, by `get` | 8 to 10 ns |
| | The same, by `get_pack` in packs of 1 to 100 | 6 to 8 ns |
| 4 million tags, in 47 MB | An insertion, while it's filled | 40 to 60 ns |
| | A random lookup, by `get` | 28 to 38 ns |
| | The same, by `get_pack` | 14 to 19 ns |
| | A removal, a replacement or a change of runner | 60 to 90 ns |

## What's proved, and what's tested

Proved:
- `get`, `get_pack`, `insert` and `remove` always end, and never allocate in a native build. `get` and `get_pack` never panic, if the pack's two slices have the same size, which is checked at run time.
- An insertion that's refused leaves the table exactly as it was, and so does a removal that returns none.
- A tag's two buckets are different ones, in a table of either kind.
- In a small table, a search of one bucket matches just the used slots that hold the tag. For any tag but 0, which takes a slower path, the search of two buckets at once finds a runner just when one of them holds the tag.
- In a large table, a search of one bucket picks out just the used slots that share 32 bits of the tag's hash. Telling those apart is only tested.

Only tested, against a Map, on hand-made collisions, and at full size in test/full_size.sh and test/large.sh:
- Each tag is stored once and gives its latest runner through moves, removals and rebuilds, and a stray gives none.
- `get_pack` agrees with `get`, and both agree with a plainer search of the same buckets.
- A large table's stored bits give back the whole tag, so two tags are never confused.
- A lookup ignores all other buckets, and a bucket takes 64 bytes.
- Insertions succeed up to nine-tenths full, for many patterns of serial numbers, and a removal finds any tag that's present.

The indexes and counts in `insert`, `remove` and `rebuilt` that the compiler can't prove safe are checked at run time.
