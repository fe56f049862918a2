# tagtable

A cuckoo hash table for race timing, as a Stet package. It maps 64-bit tags to 32-bit runner numbers. A lookup reads two buckets of 64 bytes each and one stash of the same size, however full the table is, and it allocates nothing.

## Using it

Add this folder to your project with `stet add PATH race/tagtable`, and then:

```stet
import race/tagtable { Runner, TagTable }

fn main() {
  var tags = TagTable(50_000)
  tags.insert(0xe280_0001, 101)
  tags.insert(0xe280_0002, 102)

  // Runner 102 has lost a tag, and is given another.
  tags.insert(0xe280_0003, 102)
  _ = tags.remove(0xe280_0002)

  if tags.get(0xe280_0001) is some(runner) { Console.print("runner {runner}") }

  var runners: [Runner?; 2] = [none; 2]
  tags.get_pack([0xe280_0002, 0xe280_0003], edit runners)
  for found in runners {
    Console.print(if found is some(runner) { "runner {runner}" } else { "a stray" })
  }
}
```

This prints `runner 101`, `a stray` and `runner 102`.

| Call | What it does |
|-|-|
| `TagTable(capacity, seed = 0)` | Makes a table that's at most nine-tenths full with `capacity` tags, at about 14 bytes a tag. It never grows by itself. |
| `get(tag)` | Returns the runner, or none for a stray. |
| `get_pack(tags, edit runners)` | Looks up many tags, into a slice of the same size. In a table of millions, it's twice as fast as `get`. |
| `insert(tag, runner)` | Adds a tag, or changes its runner. If there's no room for a new tag, it fails with `Full` and changes nothing. |
| `remove(tag)` | Takes a tag out, and returns its runner or none. |
| `rebuilt(capacity, seed)` | Returns a new table with the same entries, or fails with `Full`. |
| `size`, `slot_count()` | How many tags it holds, and how many slots its buckets have. |

A large table first refuses a tag at about 98% full. A refusal below `capacity` is possible but rare: in trials at 13 sizes it happened once, in nearly a million fills of a table for 36 tags. After one, call `rebuilt` with another seed or a larger capacity. The hash isn't cryptographic, so someone who chooses the tags could cause refusals, but not wrong answers or longer lookups.

## How it works

Each tag has two buckets of five entries (placement.stet, bucket.stet), and a new tag goes in the emptier one. If both are full, a breadth-first search looks for a chain of up to four entries to move to their other buckets (chain.stet), and nothing moves until it has found one. Failing that, the tag goes in a stash of five. If that's full too, a stashed tag that now fits in its own buckets gives up its place.

Stet has no way to ask for an alignment. On x86-64 Linux, tables of eight sizes, from 3 buckets to 888,891, were each seen to start on a cache line.

## The demo and the benchmark

The demo identifies the reads of eight mats in a simulated marathon of 50,000 runners, stray tags included.

    stet build demo/main.stet -o tmp/demo && tmp/demo
    stet build bench/main.stet -o tmp/bench && tmp/bench

These are means, on one core of a shared Xeon server, with the table nine-tenths full:

| Job | In all | Each |
|-|-|-|
| 20 million of the marathon's reads | 0.2 s | 10 to 15 ns |
| 20 million strays, which take the longest path | 0.3 s | 12 to 15 ns |
| Filling a table with 4 million tags | 0.5 s | 120 ns |
| 22 million random lookups in that table, by `get` | 1.2 to 1.7 s | 55 to 75 ns |
| The same, by `get_pack` | 0.6 s | 25 to 30 ns |

## What's proved, and what's tested

Proved:
- `get`, `get_pack`, `insert` and `remove` always end, and never allocate in a native build. `get` and `get_pack` never panic, if the pack's two slices have the same size, which is checked at run time.
- An insertion that's refused leaves the table exactly as it was, and so does a removal that returns none.
- A tag's two buckets are different ones. A search of one bucket matches just the used slots that hold the tag.

Only tested, against a Map, on hand-made collisions, and at full size in test/full_size.sh:
- Each tag is stored once and gives its latest runner through moves, removals and rebuilds, and a stray gives none.
- A lookup ignores all other buckets, and a bucket takes 64 bytes.
- Insertions succeed up to nine-tenths full, and a removal finds any tag that's present.

The indexes and counts in `insert`, `remove` and `rebuilt` that the compiler can't prove safe are checked at run time.
