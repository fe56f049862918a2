import random
import ./bucket { Bucket, slots_per_bucket }
import ./compact { CompactBuckets, min_buckets, tag_between }
import ./types { Entry }
import ./wide { WideBuckets }

// Fills some buckets so that the only way out of 0 and 8 is along `path`, which starts at one of
// them. The entry that has to move is in `slot`. The others lead back, so the search meets cycles.
fn corridor(path: [Size], slot: Int) -> WideBuckets {
  var buckets = WideBuckets(16, seed: 0), tag: u64 = 0
  route = [8 - path[0]] + path
  for step in 0..route.size - 1 {
    here = route[step]
    for at in 0..slots_per_bucket {
      there = if at == slot or step == 0 { route[step + 1] } else { route[step - 1] }
      tag += 1
      while buckets.placement.homes(tag) != (min(here, there), max(here, there)) { tag += 1 }
      buckets.list[here].push(Entry { tag, runner: u32(tag) })
    }
  }

  buckets
}

fn sorted_entries(buckets: [Bucket]) -> List<Entry> {
  entries = buckets.flat_map(one => List.filled_by(one.size, slot => one.entry(slot)))
  entries.sorted_by(entry => entry.tag)
}

test "the shortest chain is found, and moves each entry to its other home" {
  path: List<Size> = each([0, 9, 1, 10, 2], [8, 1, 9, 2, 10])
  length = each(1..=4)
  var buckets = corridor(path[..=length], slot: each(0..5))
  before = sorted_entries(buckets.list)

  moves = find(buckets, (0, 8)) else panic("there's a chain")
  expect moves.size == length and moves.end == path[length]

  var newcomer = Entry { tag: u64.max_value(), runner: 7 }
  while buckets.placement.homes(newcomer.tag) != (0, 8) { newcomer.tag -= 1 }
  expect buckets.put_by_chain(newcomer, (0, 8))
  expect sorted_entries(buckets.list) == before + [newcomer]
  expect buckets.list[path[0]].matches(newcomer.tag) != 0
  for entry in before {
    (first, second) = buckets.placement.homes(entry.tag)
    expect (buckets.list[first].matches(entry.tag) | buckets.list[second].matches(entry.tag)) != 0
  }
}

test "the search gives up if the nearest room is five moves away" {
  buckets = corridor([0, 9, 1, 10, 2, 11], slot: each(0..5))
  expect find(buckets, (0, 8)) is none
}

// The fewest moves that would free a slot in one of these full homes, by a plain search. It's none
// if that takes more than four.
fn fewest_moves<B: Searchable>(buckets: B, homes: (Size, Size)) -> Int? {
  var reached = Set.of([homes.0, homes.1])
  for moves in 1..=4 {
    for bucket in reached.keys() {
      for slot in 0..buckets.slots_per_bucket() {
        reached.add(buckets.other_home(Place { bucket, slot }))
      }
    }

    if reached.any(bucket => buckets.has_room(bucket)) { return moves }
  }

  none
}

fn expect_shortest<B: Searchable>(buckets: B, homes: (Size, Size)) {
  if buckets.has_room(homes.0) or buckets.has_room(homes.1) { return }
  expect find(buckets, homes)?.size == fewest_moves(buckets, homes)
}

test "the search finds the shortest chain that there is, in a small table" (seed: u64) {
  var buckets = WideBuckets(120, seed)
  for tag in 0..610 {
    expect_shortest(buckets, buckets.placement.homes(u64(tag)))
    _ = buckets.put(Entry { tag: u64(tag), runner: 1 })
  }
}

test "the search finds the shortest chain that there is, in a corner of a large table" (seed: u64) {
  var buckets = CompactBuckets(min_buckets, seed), rng = random.new(seed)
  for variant in 0..730 {
    (even, odd) = (2 * rng.below(60), 2 * rng.below(60) + 1)
    (first, second) = if rng.chance(0.5) { (even, odd) } else { (odd, even) }
    expect_shortest(buckets, (first, second))
    _ = buckets.put(Entry { tag: tag_between(buckets, first, second, variant), runner: 1 })
  }
}
