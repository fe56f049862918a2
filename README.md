# tagtable

This Stet package tells a race's timing system which runner is wearing a tag. When a pack of runners crosses a mat, every tag has to be identified promptly, so the slowest lookup is what matters. A lookup here reads at most two buckets of 64 bytes each and one small stash, however full the table is, and it allocates no memory.

A tag is a 64-bit number and a runner is a 32-bit number. You can fill a table from a start list, replace a lost tag, and save the table as bytes for another machine to load. This page calls such a machine, at a mat, a box.

## Try it

From the folder that holds this one, which these commands call tagtable, make a project and add the package to it. The first `stet add` on a machine takes a minute or two, since it proves that the package can't panic.

    stet new timing tool empty
    cd timing
    stet add ../tagtable race/tagtable

Put this in src/main.stet, and run it with `stet run`.

```stet
import race/tagtable { Runner, TagTable }

fn main() {
  var tags = TagTable(50_000)
  tags.insert(0xe280_0001, 101)
  tags.insert(0xe280_0002, 102)

  // Runner 102 has lost a tag, and is given a spare.
  bib = tags.replace(lost: 0xe280_0002, spare: 0xe280_0003)
  Console.print("check bib {bib}")

  if tags.get(0xe280_0001) is some(runner) { Console.print("runner {runner}") }

  var runners: [Runner?; 2] = [none; 2]
  tags.get_pack([0xe280_0002, 0xe280_0003], edit runners)
  for found in runners {
    Console.print(if found is some(runner) { "runner {runner}" } else { "a stray" })
  }
}
```

It prints:

    check bib 102
    runner 101
    a stray
    runner 102

A stray is a tag that no runner has. To see a whole marathon of 50,000 runners cross eight mats, strays included, run `stet run demo/main.stet` in the package's own folder.

## What's proved, and what's only tested

`stet prove` proves these things for every seed, every tag and every order of calls:
- Looking up a tag gives the runner that it was last assigned to. A stray or a removed tag gives none. No tag is stored twice.
- A lookup's answer depends only on the tag's two buckets and the stash, and in a native build it allocates nothing.
- An insertion or a replacement that's refused leaves the table exactly as it was.
- A saved table loads with the same answers. A save that's cut short, lengthened or changed in one byte is refused.
- No call panics, under the two conditions in "If your program forbids panics", unless memory runs out.

These things are only tested:
- A table has room for as many tags as its capacity. Room is proved for just fifteen.
- A loaded table goes on to refuse the same tags as the original, and saves to the same bytes.
- Each bucket fills one cache line, and the machine code reads no third bucket.
- The calls are fast.

The last two sections of this page give both lists in full.

## The calls

| Call | What it does |
|-|-|
| `TagTable(capacity, seed = 0)` | Makes a table that's at most nine-tenths full with `capacity` tags, at about 14 bytes a tag, or 12 from 707,788 tags up. It takes all that memory at once, and never grows by itself. |
| `TagTable.from_start_list(rows, capacity, seed = 0)` | Makes the table that inserting the rows in order would give. A row may repeat an earlier one exactly. The first that can't be taken fails the call, with `Conflict { tag, first_row, row }` if its tag was listed for another runner, or with `Full { tag }`. Rows count from 0. |
| `get(tag)` | Returns the runner, or none for a stray. |
| `get_pack(tags, edit runners)` | Looks up many tags, into a slice of the same size. It's faster than `get` for a dozen tags or more, and twice as fast for a hundred in a table of millions. |
| `insert(tag, runner)` | Adds a tag, or changes its runner. If there's no room for a new tag, it fails with `Full` and changes nothing. |
| `remove(tag)` | Takes a tag out, and returns its runner or none. |
| `replace(lost, spare)` | Takes the lost tag out, gives the spare to its runner, and returns that runner. It may be refused, as below, and then changes nothing. |
| `rebuilt(capacity, seed)` | Returns a new table with the same entries, or fails with `Full`. |
| `list()` | Returns a `Row` for every tag that's present, in ascending order of tag. |
| `save()` | Returns the table as bytes, for you to store or send. |
| `TagTable.load(bytes)` | Returns the table that was saved, or fails with a `LoadError`. |
| `size`, `slot_count()` | How many tags it holds, and how many slots it has for them. |

A large table first refuses a tag when it's about 99% full. A refusal below `capacity` is possible but rare. In twenty million trial fills at ten sizes it happened five times, all in tables for fewer than 70 tags. After a refusal, call `rebuilt` with another seed or a larger capacity.

### Replacing a lost tag

`replace` leaves just the table that `remove(lost)` and then `insert(spare, runner)` would, so it saves to the same bytes, and a box that makes those two calls stays in step. The runner's other tags stay. The lost tag is then a stray, and may be handed out again.

A refusal changes nothing, and is the first of these that applies:

| Failure | When |
|-|-|
| `UnknownTag { tag }` | The lost tag gives no runner. |
| `SpareInUse { spare, runner }` | The spare already gives a runner, even the same one. So a tag can't replace itself. |
| `Full { tag }` | The spare finds no room, even with the lost tag out. That's as rare as a refused insertion. The runner keeps the lost tag, and another spare may fit. |

Send a box that makes the two calls only the replacements that succeeded. It would take a spare that's in use from its runner, and after a `Full` it would leave the runner with neither tag.

### From the start list to a mat

```stet
import race/tagtable { Row, TagTable }

fn main() {
  start_list = [Row { tag: 0xe280_0002, runner: 102 }, Row { tag: 0xe280_0001, runner: 101 }]
  desk = TagTable.from_start_list(start_list, capacity: 50_000, seed: 7)
  bytes = desk.save()

  // A mat's box needs only the bytes.
  mat = TagTable.load(bytes)
  for row in mat.list() { Console.print("{row.tag.hex(8)} is runner {row.runner}") }
}
```

This prints `e2800001 is runner 101` and `e2800002 is runner 102`.

A loaded table has each tag in the same slot as the original. So it answers every later call as the original would, refusals included, and boxes that get the same late changes stay in step. While they run, `save` and `load` need about 16 bytes a tag besides the table and its bytes.

A `LoadError` is the first of these that applies:

| Failure | When |
|-|-|
| `:not_a_saved_table` | The bytes don't begin with the whole signature. |
| `:unknown_version(number)` | All four bytes of the version are there, and it isn't 1. |
| `:damaged` | Anything else is wrong. |

## If entrants supply their own tags

Someone who knows the seed, as anyone may know the default one, can choose tags that even a nearly empty table refuses. Sixteen are enough in a table for 50,000. They can't cause a wrong answer or a longer lookup.

**Where entrants supply their own tags, draw the seed at random and keep it from them, along with any save, which holds it.** For example, write `TagTable(50_000, seed: Random.bytes(8).load_le64(0))`, and do the same for `from_start_list` and `rebuilt`.

That makes such refusals unlikely, but it's no guarantee, since the hash isn't cryptographic.

## If your program forbids panics

A program that says `must not panic` can make every call, and be released. It has to show two things, by testing them first if they depend on its input:
- A capacity is from 0 to `max_capacity`, which is 2^48.
- `get_pack` has just as many places for runners as it has tags.

checks/no_panic/ has some such programs. Like the first `stet add`, the first release of one may take a minute or two.

## Speed

The times in this table are for a native build. They are means from bench/workloads.stet, on one core of a shared Xeon server, with each table nine-tenths full and one lookup in ten a stray. They include the caller's own work on each answer, and they vary with the server's load.

| Table | Job | Each |
|-|-|-|
| 50,000 tags, in 0.7 MB | A mat read, by `get` | 8 to 10 ns |
| | The same, by `get_pack` in packs of 1 to 100 | 6 to 8 ns |
| 4 million tags, in 47 MB | An insertion, while it's filled | 40 to 60 ns |
| | A random lookup, by `get` | 28 to 38 ns |
| | The same, by `get_pack` | 14 to 19 ns |
| | A removal, a new tag in its place or a change of runner | 60 to 90 ns |

With four million tags, `from_start_list`, `list`, `save` and `load` each take half a second or less. In a table of either size, `replace` takes as long as a `get`, a `remove` and an `insert` together.

WebAssembly is several times faster than JavaScript, so choose it if you can. Twenty million lookups took 0.25 s natively, 0.6 s as WebAssembly and 4.5 s as JavaScript, with start-up.

There are two benchmarks. The first times a race day and three seasons' registers. The second times each call by itself, including those that fill a table until it refuses.

    stet build bench/workloads.stet -o tmp/workloads && tmp/workloads
    stet build bench/each_call.stet -o tmp/each_call && tmp/each_call

## How it works

This is a cuckoo hash table. Each tag has two buckets, its homes. If both are full, a breadth-first search looks for a chain of up to four entries to move to their other homes (chain.stet), and nothing moves until it has found one. Failing that, the tag goes in a stash of five. If that's full too, a stashed tag that now fits in its own homes gives up its place.

A table's capacity decides which of two kinds of bucket it has (buckets.stet).

| | Under 707,788 tags | From 707,788 tags |
|-|-|-|
| The code | wide.stet, bucket.stet, placement.stet | compact.stet, compact_bucket.stet |
| What takes the time | Instructions, since the table is in the cache | Waiting for memory |
| A bucket holds | Five whole tags and their runners | Six runners, and 47 bits of each tag's hash. The other bits follow from the bucket's number, and the hash can be undone (scrambler.stet) |
| A new tag goes in | The emptier home | Its first home, if that has room |
| A lookup reads | Both homes, without a branch | The first home, and the second only if a mark in the first says that the tag may be there |

Stet has no way to ask for an alignment. On x86-64 Linux, its allocator has started every list of more than twenty buckets that was tried on a cache line, but not every shorter one. So even a tiny table has a list of 32, which takes 2 KB. The stash is part of the table's own record, and may lie across two lines.

If you build your program as a library for another language, its memory may come from the host instead. A C library's comes from malloc, which usually starts the list partway into a line. The answers are the same, but each bucket then lies across two lines. To avoid that, give the library's `use_allocator` functions that align to 64 bytes, as checks/watcher.c does.

## The saved layout

Numbers are unsigned and little-endian, with no padding between them. A save of N tags in B buckets has exactly 41 + 12N + B bytes.

| Offset | Bytes | What it is |
|-|-|-|
| 0 | 8 | The signature, `TAGTABLE` in ASCII |
| 8 | 4 | The version, 1 |
| 12 | 8 | S, the table's `slot_count()`. It's a multiple of 10, and at least 10 |
| 20 | 8 | The seed |
| 28 | 8 | N, the number of tags |
| 36 | 12N | The entries. Each is a tag of 8 bytes, and then its runner of 4 |
| 36 + 12N | B | A mask for each bucket, in order |
| 36 + 12N + B | 1 | The stash's mask |
| 37 + 12N + B | 4 | The checksum of all the bytes before it, from the signature on |

- If S is under 786,432, then B is S / 5, and a bucket has five slots. Otherwise B is 2 × ⌈S / 12⌉, and a bucket has six. The stash always has five.
- Bit k of a mask, counting from the lowest as 0, is set if slot k is used, and its other bits are clear. Where there are five slots, the used ones come first. Where there are six, there may be gaps.
- The masks have N bits set in all, and the entries are in the order of those bits: bucket by bucket, from slot 0 up, with the stash last.
- No tag is there twice, and each is in one of its two homes or the stash.
- The checksum is the CRC-32 of zlib, gzip and PNG. Its polynomial is 0x04C11DB7, input and output are reflected, and it starts at 0xFFFFFFFF and is inverted at the end. The ASCII text `123456789` gives 0xCBF43926.

`load` checks all of that. Another program needn't know a tag's homes to read every tag and runner, as test/layout.py does. To write a save it would, and scrambler.stet, placement.stet and compact.stet define them.

## Everything that's proved

The rules below are proved for both kinds of table, and for any seed, tags and order of calls. They also hold for a table that was made from a start list, or loaded from whatever bytes.

They share one gap: room is proved for just fifteen tags. That a table takes as many as its capacity is only tested, for `insert`, `replace`, `rebuilt` and `from_start_list` alike.

Tags and runners:
- A new table is empty, and has at least ten slots for each nine tags of its capacity. Every table has the slots that `slot_count` says, and at most ten more.
- After `insert`, the tag gives that runner. `remove` returns the tag's runner, and the tag then gives none. Neither changes what any other tag gives, however many entries move. So a tag gives its latest runner, and a stray or a removed tag gives none.
- Each tag that's present is stored exactly once, in one of its two buckets or the stash. Nothing else is stored, and `size` counts those tags.
- `get` and `get_pack` give the same answer, which depends only on the stash and the tag's two buckets. Those are always two different buckets.
- `get` makes no more than a fixed number of searches, however large or full the table is.
- An insertion that's refused leaves the table exactly as it was, and so does a removal that returns none. Only a new tag is refused, and only if both its buckets and the stash are full.
- If `rebuilt` succeeds, the new table has just the same tags and runners. It always succeeds for up to fifteen tags.

Replacing a tag:
- After `replace`, the spare gives the runner that the lost tag gave, and the lost tag gives none. The call returns that runner.
- The table is then exactly what `remove` and then `insert` would leave.
- A replacement never changes what any other tag gives, and never takes a spare from a runner who has it.
- A replacement is refused in just the three cases under "Replacing a lost tag", with the first failure that applies, which names the right tag and runner. The table is then exactly as it was.

Start lists, listings and saves:
- A table from a start list gives each row's runner, and none for any other tag.
- A `Conflict` names the first row that disagrees with an earlier one, and the first row with that tag. If a start list fails with `Full`, that names a listed tag, and no conflict comes before that tag's first row.
- A listing has exactly the tags that give a runner, each once, with that runner, in ascending order.
- A saved table always loads. The loaded one has the same size, slot count and seed, and every tag gives what it gave before, from the same slot.
- A save that's cut short, lengthened or changed in any one byte is refused. Whenever `load` fails, it's with the first `LoadError` that applies.

Crashes and memory:
- No call panics, whatever the tags, the bytes or the earlier calls, if a pack's two slices have the same size and a capacity is at most 2^48. Those two conditions are checked at run time, unless the caller proves them. Running out of memory isn't covered.
- `get`, `get_pack`, `insert`, `remove` and `replace` never allocate in a native build.
- Those five always end, and so do `rebuilt`, `from_start_list`, `list`, `save` and `load`.

The main claims are in tagtable.stet, proofs/tagtable.stet and proofs/loading.stet, and proofs/start_list.stet defines the terms of those about start lists. `stet prove --list-claims` lists them, along with those on the hash and the marks that they rest on. A build keeps some tests of indexes and counts, though they're proved never to fail.

## Everything that's only tested

`stet test --thorough --scripts` runs the tests, which compare the table with a Map, on generated steps, on hand-made collisions and at full size. They also check these things, which no proof covers:
- There's room for more than fifteen tags. The proofs show that any chain of moves that's found is safe, but not that the search finds one. Tests compare the search with a plain one, send a stashed tag home, and fill tables to nine-tenths with many patterns of serial numbers (test/large.sh).
- The same seed and calls give the same table and the same saved bytes. A start list gives the very table, or the very `Full`, that inserting its rows would.
- A box with a loaded table stays in step with the original. It saves to the same bytes, and refuses just the same tags, as both get later changes and replacements (test/large.sh).
- `load` refuses bytes that have a right checksum but list a tag twice, put one outside its homes or have the wrong masks, as another program might write them. The proofs show that whatever loads is a sound table, but not that it has every tag in such bytes.
- A save takes at most 13 bytes a tag, plus one for every four slots, plus 100. A few bytes that claim a huge table are refused before its memory is taken.
- The layout is as this page says (test/layout.py), and version 1's saves still load. saving.tests keeps a sample of each kind of table.
- A bucket takes 64 bytes, and starts on a cache line. test/alignment.py looks at 1,530 tables in a running program, including copied, rebuilt and loaded ones. It needs Python, and only runs on Linux.
- A lookup doesn't load a third bucket and then ignore it. test/two_buckets.sh watches which pages each lookup reads, so it can't see a prefetch. It needs a C compiler, and only runs on Linux.
- No lookup, insertion, removal or replacement waits for the system to supply a page of the table (test/paging.sh, on Linux).
- Tens of millions of lookups, a few million insertions or replacements, or listing, saving and loading four million tags, take under a minute (test/full_size.sh).

One test takes a few minutes, so it's run by hand. slow/releases.sh tries seven separate programs that say `must not panic`, which between them make every call. It checks that each is released, and gets no warning about this package, with that line or without it.
