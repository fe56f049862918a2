// Makes a tag with these homes, one even and one odd, in a table of about the smallest size. Tags
// whose variants differ by four have the same check.
pub fn tag_between(buckets: CompactBuckets, first: Size, second: Size, variant: Size) -> u64 {
  count = buckets.list.size
  least_check = (((first + second) % count) << 32).ceil_div(count)
  key = Key { check: u32(least_check + variant % 4), rest: u16(variant / 4 * 2) }
  tag = buckets.tag_at(Home { bucket: first, key })
  home = buckets.first_home(tag)
  expect home.bucket == first and buckets.opposite(home).bucket == second
  tag
}

// The buckets store just what the model does, once each, and find all of it.
fn expect_same(buckets: CompactBuckets, model: Map<u64, u32>) {
  var stored = List<Entry>()
  for at in 0..buckets.list.size {
    for slot in 0..slots_per_bucket {
      if buckets.entry_at(Place { bucket: at, slot }) is some(entry) { stored.push(entry) }
    }
  }

  expect stored.size == model.size and Map.of(stored, entry => (entry.tag, entry.runner)) == model
  for tag, runner in model { expect buckets.get(tag) == runner }
}

test "a tag has two different homes, and either gives back the whole tag" (seed: u64, tags: [u64]) {
  buckets = CompactBuckets(min_buckets + each(0, 2, 16_668), seed)

  // The last two have the lowest and the highest hash.
  for tag in tags + [buckets.scrambler.tag(0), buckets.scrambler.tag(u64.max_value())] {
    first = buckets.first_home(tag)
    second = buckets.opposite(first)
    expect first.bucket != second.bucket and buckets.opposite(second) == first
    expect buckets.tag_at(first) == tag and buckets.tag_at(second) == tag
  }
}

test "a stray isn't taken for a tag whose hash differs in one bit" {
  var buckets = CompactBuckets(min_buckets + each(0, 2), seed: 0)
  hash = each(0, 0x1234_5678_9abc_def0, u64.max_value())
  expect buckets.put(Entry { tag: buckets.scrambler.tag(hash), runner: 1 }) is :added
  for bit in 0..64 {
    expect buckets.get(buckets.scrambler.tag(hash ^ (u64(1) << bit))) is none
  }
}

test "tags that differ only in which home is their first are told apart" {
  var buckets = CompactBuckets(min_buckets, seed: 0), model = Map<u64, u32>()
  for variant in 0..12 {
    put_in_both(edit buckets, edit model, tag_between(buckets, 2, 5, variant), 1)
  }

  // Half of those are in bucket 5, where these would be at home.
  for variant in 0..12 {
    expect buckets.get(tag_between(buckets, 5, 2, variant)) is none
  }

  expect model.size == 12
  expect_same(buckets, model)
}

test "a lookup ignores every bucket but the tag's homes" (tag: u64) {
  var buckets = CompactBuckets(min_buckets, seed: 0), decoy = CompactBucket.new()
  first = buckets.first_home(tag)
  second = buckets.opposite(first)
  decoy.push(first.key, 1)
  decoy.push(second.key, 1)
  decoy.mark(first.key)
  for edit one in buckets.list { one = decoy }
  for home in [first, second] { buckets.list[home.bucket] = CompactBucket.new() }
  buckets.list[first.bucket].mark(first.key)

  var runners: [u32?; min_group_size] = [some(9); min_group_size]
  buckets.get_pack([tag; min_group_size], edit runners)
  expect buckets.get(tag) is none and runners.all(found => found is none)
}

test "a chain has up to four moves, and each moved tag is still found" {
  var buckets = CompactBuckets(min_buckets, seed: 0), model = Map<u64, u32>()
  length = each(1..=5)

  // Each bucket of the path is filled with tags whose other home is the next one.
  for step in 0..=length {
    for variant in 0..slots_per_bucket {
      tag = tag_between(buckets, far_apart(step), far_apart(step + 1), variant)
      put_in_both(edit buckets, edit model, tag, u32(10 * step + variant))
    }
  }

  (first, second) = each((0, 1), (1, 0))
  newcomer = tag_between(buckets, far_apart(first), far_apart(second), 99)
  put_in_both(edit buckets, edit model, newcomer, 99)
  expect model.has(newcomer) == (length <= 4)
  expect_same(buckets, model)
}

test "a pack of any size gets each tag's runner, and none for each stray" {
  var buckets = CompactBuckets(min_buckets, seed: 0), model = Map<u64, u32>()
  rivals = List.filled_by(20, variant => tag_between(buckets, 2, 5, variant))
  for at, tag in rivals { put_in_both(edit buckets, edit model, tag, u32(at)) }

  // The answers start out wrong, to show that every one is written.
  pack = List.filled_by(each(0, 1, 7, 8, 128, 129, 136, 300), at => rivals[at % rivals.size])
  var runners = List<u32?>.filled(pack.size, 999)
  buckets.get_pack(pack, edit runners)
  expect runners == pack.map(tag => model.get(tag))
}

test "a tag can be put in any unused slot of either home, and nowhere else" {
  var buckets = CompactBuckets(min_buckets, seed: 0)
  (at, slot) = (each(2, 5), each(0..slots_per_bucket))
  entry = Entry { tag: tag_between(buckets, 2, 5, 0), runner: 1 }
  expect not buckets.put_at(Place { bucket: 3, slot }, entry)
  expect buckets.put_at(Place { bucket: at, slot }, entry)
  expect not buckets.put_at(
    Place { bucket: at, slot },
    Entry { tag: tag_between(buckets, 2, 5, 1), runner: 2 },
  )
  expect buckets.entry_at(Place { bucket: at, slot }) == entry and buckets.get(entry.tag) == 1
}

// Buckets that are odd and even by turns, and far enough apart that their tags get different marks.
fn far_apart(number: Int) -> Size { number * 20_001 }

fn put_in_both(edit buckets: CompactBuckets, edit model: Map<u64, u32>, tag: u64, runner: u32) {
  outcome = buckets.put(Entry { tag, runner })
  expect (outcome is :replaced) == model.has(tag)
  if outcome is not :no_room { model[tag] = runner }
}

// The tags share six buckets, so that steps often meet the same tag, the same check or a full home.
const crowd_size = 6 * 3 * 8

type CrowdMember = Int where 0 <= it < crowd_size
type Step = put(CrowdMember, u32) | put_run(CrowdMember, u32) | remove(CrowdMember)

test "crowded buckets behave like a Map" (seed: u64, steps: List<Step>) {
  var buckets = CompactBuckets(min_buckets, seed), model = Map<u64, u32>()
  crowd = List.filled_by(crowd_size, at => {
    first = at % 6
    tag_between(buckets, far_apart(first), far_apart((first + 1 + at / 6 % 3 * 2) % 6), at / 18)
  })

  var runners = List<u32?>.filled(crowd_size, none)
  for step in steps {
    match step {
      :put(at, runner) => put_in_both(edit buckets, edit model, crowd[at], runner)
      :remove(at) => expect buckets.remove(crowd[at])?.runner == model.swap_remove(crowd[at])
      :put_run(from, runner) => for at in from..from + 12 {
        put_in_both(edit buckets, edit model, crowd[at * 7 % crowd_size], runner ^ u32(at))
      }
    }

    buckets.get_pack(crowd, edit runners)
    for at, tag in crowd {
      expect buckets.get(tag) == model.get(tag) and runners[at] == model.get(tag)
      expect buckets.plain_get(tag) == model.get(tag)
    }
  }

  expect_same(buckets, model)
}
