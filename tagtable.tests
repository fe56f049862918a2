// The helpers that the table's tests share, and then the tests of its everyday calls. The others
// are in stash.tests, start_list.tests, replace.tests, rebuild.tests and saving.tests.

import ./checks/capacities { large_capacity }
import ./compact { tag_between }

// Tables, tags and rows to test with.

// The tables are tiny and the tags are few, so that steps often meet the same tag or a full table.
pub type FewTags = u64 where it < 64

pub type SmallCapacity = Int where 0 <= it <= 45

pub fn pairs_of(rows: [Row]) -> List<(Tag, Runner)> { rows.map(row => (row.tag, row.runner)) }

pub fn rows_of(pairs: [(Tag, Runner)]) -> List<Row> {
  pairs.map(((tag, runner)) => Row { tag, runner })
}

// The rows (1, 101), (2, 102) and so on.
pub fn numbered_rows(count: Size) -> List<Row> {
  List.filled_by(count, at => Row { tag: u64(at + 1), runner: u32(at + 101) })
}

// Both its buckets and its stash are full.
pub fn full_table() -> TagTable fails Conflict | Full {
  TagTable.from_start_list(numbered_rows(15), 0)
}

// The first few tags that have just these homes.
pub fn tags_at(tags: TagTable, homes: (Size, Size), count: Size) -> List<Tag> {
  :wide(wide) = tags.buckets else panic("the table is small")
  var found = List<Tag>(), tag: Tag = 0
  while found.size < count {
    if wide.placement.homes(tag) == homes { found.push(tag) }
    tag += 1
  }

  found
}

// The same, for a large table, where a search would take too long.
pub fn large_tags_at(tags: TagTable, homes: (Size, Size), count: Size) -> List<Tag> {
  :compact(large) = tags.buckets else panic("the table is large")
  List.filled_by(count, variant => tag_between(large, homes.0, homes.1, variant))
}

// What a table holds.

// Every entry in the table's memory, found without hashing.
fn TagTable.stored(self) -> List<Entry> {
  var entries = List<Entry>()
  for at in 0..=@buckets.unpadded_count() {
    for slot in 0..max_slots {
      if @entry_at(Place { bucket: at, slot }) is some(entry) { entries.push(entry) }
    }
  }

  if @buckets is :wide(small) {
    for padding in small.list[@buckets.unpadded_count()..] {
      for slot in 0..padding.size { entries.push(padding.entry(slot)) }
    }
  }

  entries
}

pub fn stashed_tags(tags: TagTable) -> List<Tag> { tags.stash.tags[..tags.stash.size] }

fn checksum_of(save: [u8]) -> u32 { save.load_le32(save.size - 4) }

pub fn expect_save(tags: TagTable, size: Size, checksum: u32) {
  save = tags.save()
  expect save.size == size and checksum_of(save) == checksum
}

// The model is a Map, which gets the same calls as the table.

// The table stores just what the model does, once each, and finds and lists all of it.
pub fn expect_same(tags: TagTable, model: Map<Tag, Runner>) {
  stored = tags.stored()
  expect tags.size == model.size and stored.size == model.size
  expect Map.of(stored, entry => (entry.tag, entry.runner)) == model
  for tag, runner in model { expect tags.get(tag) == runner }
  expect pairs_of(tags.list()) == model.map((tag, runner) => (tag, runner)).sorted()

  var runners = List<Runner?>.filled(model.size, none)
  tags.get_pack(model.keys(), edit runners)
  expect runners == model.values().map(runner => some(runner))
}

pub fn insert_in_both(edit tags: TagTable, edit model: Map<Tag, Runner>, tag: Tag, runner: Runner) {
  before = copy tags
  tags.insert(tag, runner) catch _ {
    expect tags == before and not model.has(tag) and tags.stash.size == 5
    return
  }

  model[tag] = runner
}

pub fn remove_from_both(edit tags: TagTable, edit model: Map<Tag, Runner>, tag: Tag) {
  expect tags.remove(tag) == model.swap_remove(tag)
}

// The model decides the slips, and a copy that makes the two calls decides the rest.
pub fn replace_in_both(edit tags: TagTable, edit model: Map<Tag, Runner>, lost: Tag, fresh: Tag) {
  before = copy tags
  wearer = model.get(lost) else {
    expect tags.replace(lost, fresh) fails UnknownTag { tag } and tag == lost
    expect tags == before
    return
  }

  if model.get(fresh) is some(holder) {
    expect tags.replace(lost, fresh) fails SpareInUse { spare, runner }
      and (spare, runner) == (fresh, holder)
    expect tags == before
    return
  }

  var by_two_calls = copy tags
  _ = by_two_calls.remove(lost)
  by_two_calls.insert(fresh, wearer) catch _ {
    expect tags.replace(lost, fresh) fails Full { tag } and tag == fresh
    expect tags == before
    return
  }

  expect tags.replace(lost, fresh) == wearer
  expect tags == by_two_calls
  _ = model.swap_remove(lost)
  model[fresh] = wearer
}

// Lookups and listings.

test "a tag gives its latest runner, and a stray gives none" {
  var tags = TagTable(100)
  tags.insert(0xe200_0001, 17)
  tags.insert(0xe200_0002, 18)
  tags.insert(0xe200_0001, 19)
  expect tags.get(0xe200_0001) == 19 and tags.get(0xe200_0002) == 18
  expect tags.get(0xe200_0003) is none and tags.size == 2
}

test "no tag or runner number is reserved" {
  tag = each(0, u64.max_value())
  runner = each(0, u32.max_value())
  var tags = TagTable(each(0, 1, 100))
  expect tags.get(tag) is none
  tags.insert(tag, runner)
  expect tags.get(tag) == runner
}

test "a pack of any size gets each tag's runner, and none for each stray" {
  var tags = TagTable(45)
  for runner in 0..45 { tags.insert(u64(2 * runner + 2), u32(runner + 1)) }

  // The answers start out wrong, to show that every one is written.
  pack = List.filled_by(
    each(0, 1, 7, 8, 9, 31, 32, 33, 64, 90, 128, 129, 136, 300),
    at => u64(1 + at % 90),
  )
  var runners = List<Runner?>.filled(pack.size, 999)
  tags.get_pack(pack, edit runners)
  expect runners == pack.map(tag => if tag % 2 == 0 { some(u32(tag / 2)) } else { none })
}

test "a pack finds tag 0 only if it's there, wherever it is in the pack" {
  var tags = TagTable(45), pack = List<Tag>.filled(each(3, 20, 130), 5)
  tags.insert(5, 1)
  wearer: Runner? = each(none, some(2))
  if wearer is some(runner) { tags.insert(0, runner) }

  pack[each(0, pack.size / 2, pack.size - 1)] = 0
  var runners = List<Runner?>.filled(pack.size, 999)
  tags.get_pack(pack, edit runners)
  expect runners == pack.map(tag => if tag == 0 { wearer } else { some(u32(1)) })
}

test "a listing is in ascending order of tag, in either kind of table" {
  var tags = TagTable(each(9, large_capacity))
  expect tags.list().is_empty()

  for tag in [u64(1) << 63, 30, u64.max_value(), 0, 8, 7] { tags.insert(tag, 3) }
  tags.insert(30, 4)
  _ = tags.remove(8)
  expect pairs_of(tags.list()) == [(0, 3), (7, 3), (30, 4), (1 << 63, 3), (u64.max_value(), 3)]
}

// Slots, and filling them.

test "a table has ten slots for each nine tags of its capacity" {
  expect [0, 1, 9, 10, 900].map(capacity => TagTable(capacity).slot_count())
    == [10, 10, 10, 20, 1000]
}

test "a large table has as many slots as a small one would" {
  expect TagTable(large_capacity - 1).buckets is :wide(_)
  expect TagTable(large_capacity).buckets is :compact(_)
  expect TagTable(large_capacity).slot_count() == 786_440
}

test "a table really has the slots that it counts, and a large one at most ten more" {
  tags = TagTable(each(0, 1, 10, 45, 900, large_capacity - 1, large_capacity, 1_000_003))
  match tags.buckets {
    :wide(small) => expect small.placement.unpadded_count() * 5 == tags.slot_count()
    :compact(large) => expect 0 <= large.list.size * 6 - tags.slot_count() <= 10
  }
}

test "nine-tenths of the slots can be filled, whatever the tags have in common" {
  shift = each(0, 16, 32, 48)
  var tags = TagTable(4500), model = Map<Tag, Runner>()
  for serial in 0..4500 {
    tags.insert(u64(serial) << shift, u32(serial))
    model[u64(serial) << shift] = u32(serial)
  }

  expect tags.size * 10 == tags.slot_count() * 9 and tags.stash.size == 0
  expect_same(tags, model)
}

test "a marathon's tags fit, though each has its serial number in two places" {
  var tags = TagTable(50_000)
  for serial in 0..50_000 {
    tags.insert((u64(serial) << 46) | (u64(serial) << 13), u32(serial))
  }

  expect tags.size == 50_000
}

test "a table stays usable at nine-tenths full while its tags are replaced ten times over" {
  var tags = TagTable(450), model = Map<Tag, Runner>()
  for serial in 0..4950 {
    if serial >= 450 { remove_from_both(edit tags, edit model, u64(serial - 450)) }
    tags.insert(u64(serial), u32(serial))
    model[u64(serial)] = u32(serial)
  }

  expect_same(tags, model)
}

test "a table that's filled until it refuses loses nothing" {
  var tags = TagTable(900, seed: u64(each(0..4))), model = Map<Tag, Runner>()
  for serial in 0..1020 {
    insert_in_both(edit tags, edit model, u64(serial), u32(serial))
  }

  expect 980 <= tags.size <= 1005
  expect_same(tags, model)
}

test "a refusal names the tag" {
  expect "{Full { tag: 0xe200_0001 }}" == "the table has no room for tag 00000000e2000001"
}

// Any run of calls.

test "the same capacity, seed and calls give the same table and the same refusals" (seed: u64) {
  var one = TagTable(45, seed), other = TagTable(45, seed)
  var in_one = Map<Tag, Runner>(), in_other = Map<Tag, Runner>()
  for serial in 0..70 { insert_in_both(edit one, edit in_one, u64(serial), 1) }
  for serial in 0..70 { insert_in_both(edit other, edit in_other, u64(serial), 1) }
  expect one == other and in_one == in_other and one.size < 70
}

type Step =
  | insert(FewTags, Runner)
  | insert_run(FewTags, Runner)
  | remove(FewTags)
  | replace(FewTags, FewTags)
  | rebuild(SmallCapacity, u64)

test "it behaves like a Map" (capacity: SmallCapacity, seed: u64, steps: List<Step>) {
  var tags = TagTable(capacity, seed), model = Map<Tag, Runner>()
  for step in steps {
    match step {
      :insert(tag, runner) => insert_in_both(edit tags, edit model, tag, runner)
      :remove(tag) => remove_from_both(edit tags, edit model, tag)
      :replace(lost, spare) => replace_in_both(edit tags, edit model, lost, spare)
      :rebuild(new_capacity, new_seed) => tags = tags.rebuilt(new_capacity, new_seed) catch _ {
        // Any fifteen tags fit, in two buckets and the stash.
        expect model.size > 15
        continue
      }
      :insert_run(from, runner) => for tag in from..from + 16 {
        insert_in_both(edit tags, edit model, tag, runner ^ u32(tag))
      }
    }

    expect_same(tags, model)

    // A small table has no marks or stale bytes, so it loads as the very same value.
    bytes = tags.save()
    expect TagTable.load(bytes) == tags
    expect bytes.size <= 13 * tags.size + tags.slot_count() / 4 + 100
  }

  every_tag = List.filled_by(80, tag => u64(tag))
  var runners = List<Runner?>.filled(80, none)
  tags.get_pack(every_tag, edit runners)
  for at, tag in every_tag {
    expect tags.get(tag) == model.get(tag) and runners[at] == model.get(tag)
  }
}
