// Fills some buckets so that the only way out of 0 and 8 is along `path`, which starts at one of
// them. The entry that has to move is in `slot`. The others lead back, so the search meets cycles.
fn corridor(placement: Placement, path: [Size], slot: Int) -> List<Bucket> {
  var buckets = List.filled(placement.bucket_count(), Bucket.new()), tag: u64 = 0
  route = [8 - path[0]] + path
  for step in 0..route.size - 1 {
    here = route[step]
    for at in 0..slot_count {
      there = if at == slot or step == 0 { route[step + 1] } else { route[step - 1] }
      tag += 1
      while placement.homes(tag) != (min(here, there), max(here, there)) { tag += 1 }
      buckets[here].push(Entry { tag, runner: u32(tag) })
    }
  }

  buckets
}

fn sorted_entries(buckets: [Bucket]) -> List<Entry> {
  entries = buckets.flat_map(one => List.filled_by(one.size, slot => one.entry(slot)))
  entries.sorted_by(entry => entry.tag)
}

test "the shortest chain is found, and moves each entry to its other home" {
  placement = Placement(8, seed: 0)
  path: List<Size> = each([0, 9, 1, 10, 2], [8, 1, 9, 2, 10])
  length = each(1..=4)
  var buckets = corridor(placement, path[..=length], slot: each(0..5))
  before = sorted_entries(buckets)

  moves = find(buckets, placement, (0, 8)) else panic("there's a chain")
  expect moves.size == length and moves.end == path[length]

  newcomer = Entry { tag: u64.max_value(), runner: 7 }
  moves.apply(edit buckets, newcomer)
  expect sorted_entries(buckets) == before + [newcomer]
  expect buckets[path[0]].matches(newcomer.tag) != 0
  for entry in before {
    (first, second) = placement.homes(entry.tag)
    expect (buckets[first].matches(entry.tag) | buckets[second].matches(entry.tag)) != 0
  }
}

test "the search gives up if the nearest room is five moves away" {
  placement = Placement(8, seed: 0)
  buckets = corridor(placement, [0, 9, 1, 10, 2, 11], slot: each(0..5))
  expect find(buckets, placement, (0, 8)) is none
}
