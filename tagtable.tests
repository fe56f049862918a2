import codec
import ./compact { tag_between }
import ./snapshot { reseal }

// Every entry in the table's memory, found without hashing.
fn TagTable.stored(self) -> List<Entry> {
  var entries = List<Entry>()
  for at in 0..@count_with_stash() {
    for slot in 0..max_slots {
      if @entry_at(Place { bucket: at, slot }) is some(entry) { entries.push(entry) }
    }
  }

  if @buckets is :wide(small) {
    for padding in small.list[@buckets.unpadded_count()..] {
      for slot in 0..padding.size { entries.push(padding.entry(slot)) }
    }
  }

  entries
}

fn TagTable.stash_size(self) -> Int { @stash.size }

fn pairs_of(rows: [Row]) -> List<(Tag, Runner)> { rows.map(row => (row.tag, row.runner)) }

// The table stores just what the model does, once each, and finds and lists all of it.
fn expect_same(tags: TagTable, model: Map<Tag, Runner>) {
  stored = tags.stored()
  expect tags.size == model.size and stored.size == model.size
  expect Map.of(stored, entry => (entry.tag, entry.runner)) == model
  for tag, runner in model { expect tags.get(tag) == runner }
  expect pairs_of(tags.list()) == model.map((tag, runner) => (tag, runner)).sorted()

  var runners = List<Runner?>.filled(model.size, none)
  tags.get_pack(model.keys(), edit runners)
  expect runners == model.values().map(runner => some(runner))
}

// The first few tags that have just these homes.
fn tags_at(tags: TagTable, homes: (Size, Size), count: Size) -> List<Tag> {
  :wide(wide) = tags.buckets else panic("the table is small")
  var found = List<Tag>(), tag: Tag = 0
  while found.size < count {
    if wide.placement.homes(tag) == homes { found.push(tag) }
    tag += 1
  }

  found
}

// The same, for a large table, where a search would take too long.
fn large_tags_at(tags: TagTable, homes: (Size, Size), count: Size) -> List<Tag> {
  :compact(large) = tags.buckets else panic("the table is large")
  List.filled_by(count, variant => tag_between(large, homes.0, homes.1, variant))
}

test "a tag gives its latest runner, and a stray gives none" {
  var tags = TagTable(100)
  tags.insert(0xe200_0001, 17)
  tags.insert(0xe200_0002, 18)
  tags.insert(0xe200_0001, 19)
  expect tags.get(0xe200_0001) == 19 and tags.get(0xe200_0002) == 18
  expect tags.get(0xe200_0003) is none and tags.size == 2
}

test "no tag or runner number is reserved" {
  tag = each(0, u64.max_value())
  runner = each(0, u32.max_value())
  var tags = TagTable(each(0, 1, 100))
  expect tags.get(tag) is none
  tags.insert(tag, runner)
  expect tags.get(tag) == runner
}

test "a table has ten slots for each nine tags of its capacity" {
  expect [0, 1, 9, 10, 900].map(capacity => TagTable(capacity).slot_count())
    == [10, 10, 10, 20, 1000]
}

test "tags with the same homes fill those and the stash, and then one is refused" {
  var tags = TagTable(18), model = Map<Tag, Runner>()
  rivals = tags_at(tags, (0, 2), 16)
  for at, tag in rivals[..15] {
    expect tags.stash_size() == max(at - 10, 0)
    tags.insert(tag, u32(at))
    model[tag] = u32(at)
  }

  before = copy tags
  expect tags.insert(rivals[15], 99) fails Full { tag } and tag == rivals[15]
  expect tags == before and tags.get(rivals[15]) is none

  // A tag that's already there needs no room, whether it's at home or in the stash.
  for tag in rivals[..15] {
    tags.insert(tag, 1000)
    model[tag] = 1000
    expect_same(tags, model)
  }
}

test "nine-tenths of the slots can be filled, whatever the tags have in common" {
  shift = each(0, 16, 32, 48)
  var tags = TagTable(4500), model = Map<Tag, Runner>()
  for serial in 0..4500 {
    tags.insert(u64(serial) << shift, u32(serial))
    model[u64(serial) << shift] = u32(serial)
  }

  expect tags.size * 10 == tags.slot_count() * 9 and tags.stash_size() == 0
  expect_same(tags, model)
}

test "a marathon's tags fit, though each has its serial number in two places" {
  var tags = TagTable(50_000)
  for serial in 0..50_000 {
    tags.insert((u64(serial) << 46) | (u64(serial) << 13), u32(serial))
  }

  expect tags.size == 50_000
}

test "a table that's filled until it refuses loses nothing" {
  var tags = TagTable(900, seed: u64(each(0..4))), model = Map<Tag, Runner>()
  for serial in 0..1020 {
    insert_in_both(edit tags, edit model, u64(serial), u32(serial))
  }

  expect 980 <= tags.size <= 1005
  expect_same(tags, model)
}

test "a removed tag is a stray, wherever it was stored" {
  var tags = TagTable(18), model = Map<Tag, Runner>()
  rivals = tags_at(tags, (0, 2), 15)
  for at, tag in rivals { insert_in_both(edit tags, edit model, tag, u32(at)) }

  gone = rivals[each(0..15)]
  remove_from_both(edit tags, edit model, gone)
  expect tags.get(gone) is none and tags.remove(gone) is none
  expect_same(tags, model)
}

test "a stashed tag goes home once there's room, if its place is needed" {
  var tags = TagTable(18), model = Map<Tag, Runner>()
  left = tags_at(tags, (0, 2), 11)
  right = tags_at(tags, (1, 3), 15)

  // The stash gets one tag from the left and four from the right, in any order.
  turn = each(10..=14)
  for at, tag in left[..10] + right[..turn] + left[10..] + right[turn..14] {
    insert_in_both(edit tags, edit model, tag, u32(at))
  }

  expect tags.insert(right[14], 99) fails Full { .. }
  remove_from_both(edit tags, edit model, left[0])
  insert_in_both(edit tags, edit model, right[14], 99)
  expect tags.get(right[14]) == 99
  expect_same(tags, model)
}

test "a table stays usable at nine-tenths full while its tags are replaced ten times over" {
  var tags = TagTable(450), model = Map<Tag, Runner>()
  for serial in 0..4950 {
    if serial >= 450 { remove_from_both(edit tags, edit model, u64(serial - 450)) }
    tags.insert(u64(serial), u32(serial))
    model[u64(serial)] = u32(serial)
  }

  expect_same(tags, model)
}

test "a pack of any size gets each tag's runner, and none for each stray" {
  var tags = TagTable(45)
  for runner in 0..45 { tags.insert(u64(2 * runner + 2), u32(runner + 1)) }

  // The answers start out wrong, to show that every one is written.
  pack = List.filled_by(
    each(0, 1, 7, 8, 9, 31, 32, 33, 64, 90, 128, 129, 136, 300),
    at => u64(1 + at % 90),
  )
  var runners = List<Runner?>.filled(pack.size, 999)
  tags.get_pack(pack, edit runners)
  expect runners == pack.map(tag => if tag % 2 == 0 { some(u32(tag / 2)) } else { none })
}

test "a pack finds tag 0 only if it's there, wherever it is in the pack" {
  var tags = TagTable(45), pack = List<Tag>.filled(each(3, 20, 130), 5)
  tags.insert(5, 1)
  wearer: Runner? = each(none, some(2))
  if wearer is some(runner) { tags.insert(0, runner) }

  pack[each(0, pack.size / 2, pack.size - 1)] = 0
  var runners = List<Runner?>.filled(pack.size, 999)
  tags.get_pack(pack, edit runners)
  expect runners == pack.map(tag => if tag == 0 { wearer } else { some(u32(1)) })
}

test "another seed makes room for a tag that was refused" {
  var tags = TagTable(18), model = Map<Tag, Runner>()
  rivals = tags_at(tags, (0, 2), 16)
  for at, tag in rivals { insert_in_both(edit tags, edit model, tag, u32(at)) }
  expect tags.size == 15 and tags.stash_size() == 5

  tags = tags.rebuilt(18, seed: 1)
  insert_in_both(edit tags, edit model, rivals[15], 15)
  expect tags.size == 16
  expect_same(tags, model)
}

test "a table can be rebuilt larger, but not too small for its tags" {
  var tags = TagTable(45), model = Map<Tag, Runner>()
  for serial in 0..45 {
    insert_in_both(edit tags, edit model, u64(serial), u32(serial))
  }

  larger = tags.rebuilt(90, seed: 0)
  expect larger.slot_count() == 100
  expect_same(larger, model)
  expect tags.rebuilt(27, seed: 0) fails Full { .. }
}

// The least capacity whose buckets hold six tags each.
const large_capacity = 707_788

test "a large table has as many slots as a small one would" {
  expect TagTable(large_capacity - 1).buckets is :wide(_)
  expect TagTable(large_capacity).buckets is :compact(_)
  expect TagTable(large_capacity).slot_count() == 786_440
}

test "a table really has the slots that it counts, and a large one at most ten more" {
  tags = TagTable(each(0, 1, 10, 45, 900, large_capacity - 1, large_capacity, 1_000_003))
  match tags.buckets {
    :wide(small) => expect small.placement.unpadded_count() * 5 == tags.slot_count()
    :compact(large) => expect 0 <= large.list.size * 6 - tags.slot_count() <= 10
  }
}

test "a rebuild between the two kinds of table keeps every tag" (seed: u64, worn: [Tag]) {
  var tags = TagTable(900), model = Map<Tag, Runner>()
  for at, tag in worn + [0, u64.max_value()] { insert_in_both(edit tags, edit model, tag, u32(at)) }

  large = tags.rebuilt(large_capacity, seed)
  for tag, runner in model { expect large.get(tag) == runner }
  expect_same(large.rebuilt(9000, seed), model)
}

test "a large table stashes, refuses and is rebuilt as a small one is" {
  var tags = TagTable(large_capacity), model = Map<Tag, Runner>()
  rivals = large_tags_at(tags, (2, 5), 18)
  for at, tag in rivals { insert_in_both(edit tags, edit model, tag, u32(at)) }
  expect tags.size == 17 and tags.stash_size() == 5

  remove_from_both(edit tags, edit model, rivals[0])
  insert_in_both(edit tags, edit model, rivals[17], 17)
  expect tags.size == 17
  expect_same(tags, model)

  // With the same seed, these tags would crowd a small table too.
  expect_same(tags.rebuilt(45, seed: 1), model)
}

test "the same capacity, seed and calls give the same table and the same refusals" (seed: u64) {
  var one = TagTable(45, seed), other = TagTable(45, seed)
  var in_one = Map<Tag, Runner>(), in_other = Map<Tag, Runner>()
  for serial in 0..70 { insert_in_both(edit one, edit in_one, u64(serial), 1) }
  for serial in 0..70 { insert_in_both(edit other, edit in_other, u64(serial), 1) }
  expect one == other and in_one == in_other and one.size < 70
}

test "a refusal names the tag" {
  expect "{Full { tag: 0xe200_0001 }}" == "the table has no room for tag 00000000e2000001"
}

test "a listing is in ascending order of tag, in either kind of table" {
  var tags = TagTable(each(9, large_capacity))
  expect tags.list().is_empty()

  for tag in [u64(1) << 63, 30, u64.max_value(), 0, 8, 7] { tags.insert(tag, 3) }
  tags.insert(30, 4)
  _ = tags.remove(8)
  expect pairs_of(tags.list()) == [(0, 3), (7, 3), (30, 4), (1 << 63, 3), (u64.max_value(), 3)]
}

// The tables are tiny and the tags are few, so that steps often meet the same tag or a full table.
type FewTags = u64 where it < 64
type SmallCapacity = Int where 0 <= it <= 45

type Step =
  | insert(FewTags, Runner)
  | insert_run(FewTags, Runner)
  | remove(FewTags)
  | replace(FewTags, FewTags)
  | rebuild(SmallCapacity, u64)

fn insert_in_both(edit tags: TagTable, edit model: Map<Tag, Runner>, tag: Tag, runner: Runner) {
  before = copy tags
  tags.insert(tag, runner) catch _ {
    expect tags == before and not model.has(tag) and tags.stash_size() == 5
    return
  }

  model[tag] = runner
}

fn remove_from_both(edit tags: TagTable, edit model: Map<Tag, Runner>, tag: Tag) {
  expect tags.remove(tag) == model.swap_remove(tag)
}

// The model decides the slips, and a copy that makes the two calls decides the rest.
fn replace_in_both(edit tags: TagTable, edit model: Map<Tag, Runner>, lost: Tag, fresh: Tag) {
  before = copy tags
  wearer = model.get(lost) else {
    expect tags.replace(lost, fresh) fails UnknownTag { tag } and tag == lost
    expect tags == before
    return
  }

  if model.get(fresh) is some(holder) {
    expect tags.replace(lost, fresh) fails SpareInUse { spare, runner }
      and (spare, runner) == (fresh, holder)
    expect tags == before
    return
  }

  var by_two_calls = copy tags
  _ = by_two_calls.remove(lost)
  by_two_calls.insert(fresh, wearer) catch _ {
    expect tags.replace(lost, fresh) fails Full { tag } and tag == fresh
    expect tags == before
    return
  }

  expect tags.replace(lost, fresh) == wearer
  expect tags == by_two_calls
  _ = model.swap_remove(lost)
  model[fresh] = wearer
}

test "it behaves like a Map" (capacity: SmallCapacity, seed: u64, steps: List<Step>) {
  var tags = TagTable(capacity, seed), model = Map<Tag, Runner>()
  for step in steps {
    match step {
      :insert(tag, runner) => insert_in_both(edit tags, edit model, tag, runner)
      :remove(tag) => remove_from_both(edit tags, edit model, tag)
      :replace(lost, spare) => replace_in_both(edit tags, edit model, lost, spare)
      :rebuild(new_capacity, new_seed) => tags = tags.rebuilt(new_capacity, new_seed) catch _ {
        // Any fifteen tags fit, in two buckets and the stash.
        expect model.size > 15
        continue
      }
      :insert_run(from, runner) => for tag in from..from + 16 {
        insert_in_both(edit tags, edit model, tag, runner ^ u32(tag))
      }
    }

    expect_same(tags, model)

    // A small table has no marks or stale bytes, so it loads as the very same value.
    bytes = tags.save()
    expect TagTable.load(bytes) == tags
    expect bytes.size <= 13 * tags.size + tags.slot_count() / 4 + 100
  }

  every_tag = List.filled_by(80, tag => u64(tag))
  var runners = List<Runner?>.filled(80, none)
  tags.get_pack(every_tag, edit runners)
  for at, tag in every_tag {
    expect tags.get(tag) == model.get(tag) and runners[at] == model.get(tag)
  }
}

fn rows_of(pairs: [(Tag, Runner)]) -> List<Row> {
  pairs.map(((tag, runner)) => Row { tag, runner })
}

// The rows (1, 101), (2, 102) and so on.
fn numbered_rows(count: Size) -> List<Row> {
  List.filled_by(count, at => Row { tag: u64(at + 1), runner: u32(at + 101) })
}

test "a start list may repeat a row, and give a runner several tags" {
  (last_tag, last_runner) = (u64.max_value(), u32.max_value())
  rows = rows_of([(30, 3), (last_tag, 0), (0, last_runner), (30, 3), (7, 3)])
  tags = TagTable.from_start_list(rows, 9)
  expect tags.size == 4 and tags.slot_count() == 10
  expect pairs_of(tags.list()) == [(0, last_runner), (7, 3), (30, 3), (last_tag, 0)]
  expect TagTable.from_start_list(rows, large_capacity, seed: 5).list() == tags.list()
}

test "a start list fails at its first conflict, and names the tag's first row" {
  rows = rows_of([(5, 1), (6, 2), (6, 2), (6, 9), (5, 8)])
  expect TagTable.from_start_list(rows, 9) fails Conflict { tag: 6, first_row: 1, row: 3 }
  expect "{Conflict { tag: 6, first_row: 1, row: 3 }}"
    == "rows 1 and 3 give tag 0000000000000006 to different runners"
}

test "a start list fails for lack of room or for a conflict, whichever comes first" {
  var rows = numbered_rows(16) + rows_of([(1, 999)])
  expect TagTable.from_start_list(rows, 0) fails Full { tag: 16 }
  rows.swap(15, 16)
  expect TagTable.from_start_list(rows, 0) fails Conflict { tag: 1, first_row: 0, row: 15 }
}

test "a start list is taken as its rows would be, one by one" (
  capacity: SmallCapacity,
  seed: u64,
  count: SmallCapacity,
  late: [(FewTags, Bool)],
) {
  rows = numbered_rows(count)
    + late.map(((tag, is_usual)) => Row { tag, runner: if is_usual { u32(tag + 100) } else { 0 } })
  var tags = TagTable(capacity, seed), first_rows = Map<Tag, Int>()
  for at, one in rows {
    first = first_rows.get_or_insert(one.tag, at)
    if rows[first].runner != one.runner {
      expect TagTable.from_start_list(rows, capacity, seed) fails Conflict { tag, first_row, row }
        and (tag, first_row, row) == (one.tag, first, at)
      return
    }

    tags.insert(one.tag, one.runner) catch _ {
      expect TagTable.from_start_list(rows, capacity, seed) fails Full { tag } and tag == one.tag
      return
    }

    expect TagTable.from_start_list(rows[..at + 1], capacity, seed) == tags
  }
}

// Both its buckets and its stash are full.
fn full_table() -> TagTable { TagTable.from_start_list(numbered_rows(15), 0) }

test "a table with no room left loads, and then changes apart from the original" {
  original = full_table()
  bytes = original.save()
  expect original.stash_size() == 5 and bytes.size <= 297

  var loaded = TagTable.load(bytes)
  expect loaded.list() == numbered_rows(15) and loaded.slot_count() == 10 and loaded.save() == bytes
  expect loaded.insert(16, 116) fails Full { tag: 16 }
  expect loaded.remove(3) == 103
  loaded.insert(16, 116)
  expect loaded.insert(17, 117) fails Full { tag: 17 }
  expect original.get(3) == 103 and original.get(16) is none
}

test "an empty table keeps its slots and its seed" {
  var original = TagTable(50_000, seed: 7)
  expect original.list().is_empty() and original.save().size <= 13_990

  var loaded = TagTable.load(original.save())
  expect loaded.size == 0 and loaded.slot_count() == 55_560
  original.insert(1, 101)
  loaded.insert(1, 101)
  expect loaded.save() == original.save()
}

test "a save that's cut short or lengthened is refused" {
  bytes = full_table().save()
  for size in 0..8 { expect TagTable.load(bytes[..size]) fails :not_a_saved_table }
  for size in 8..bytes.size { expect TagTable.load(bytes[..size]) fails :damaged }
  expect TagTable.load(bytes + [0]) fails :damaged
}

test "a save with any one byte changed is refused" {
  saved = full_table().save()
  for at in 0..saved.size {
    for flipped in 1..256 {
      var bytes = copy saved
      bytes[at] ^= u8(flipped)
      match at {
        0..=7 => expect TagTable.load(bytes) fails :not_a_saved_table
        8..=11 =>
          expect TagTable.load(bytes) fails :unknown_version(found) and found == bytes.le32(8)
        else => expect TagTable.load(bytes) fails :damaged
      }
    }
  }
}

test "a save that has a tag twice is damaged, wherever the two are" {
  var bytes = full_table().save()
  (tag, twin) = (u64(each(1..=15)), u64(each(1..=15)))
  for at in 36..36 + 15 * 12 by 12 {
    if bytes.load_le64(at) == tag { bytes.store_le64(at, twin) }
  }

  reseal(edit bytes)
  if tag == twin {
    expect TagTable.load(bytes) succeeds
  } else {
    expect TagTable.load(bytes) fails :damaged
  }
}

test "a few bytes that claim a huge table are damaged" {
  var bytes = full_table().save()
  bytes.store_le64(12, each(u64.max_value(), u64.max_value() - 5, 10 << 52, 10 << 36))
  reseal(edit bytes)
  expect TagTable.load(bytes) fails :damaged
}

// A table that loads has nothing but what the bytes say, finds all of that, and can be emptied.
fn expect_refused_or_sound(bytes: [u8]) {
  var tags = TagTable.load(bytes) catch :damaged { return }
  var model = Map.of_pairs(pairs_of(tags.stored()))
  expect tags.save() == bytes
  expect_same(tags, model)
  for tag in model.keys() {
    remove_from_both(edit tags, edit model, tag)
    expect tags.get(tag) is none
  }
}

test "a save with a bit changed and its checksum put right is refused, or gives a sound table" {
  saved = TagTable.from_start_list(numbered_rows(each(0, 9, 23)), 18).save()
  for at in 12..saved.size - 4 {
    for bit in 0..8 {
      var bytes = copy saved
      bytes[at] ^= u8(1) << bit
      reseal(edit bytes)
      expect_refused_or_sound(bytes)
    }
  }
}

test "a save with a used slot moved anywhere else is refused, or gives a sound table" {
  saved = TagTable.from_start_list(numbered_rows(each(1, 9, 23)), 18).to_snapshot()
  for one in 0..8 * saved.masks.size {
    for other in 0..one {
      var edited = copy saved
      for bit in [one, other] { edited.masks[bit / 8] ^= u8(1) << (bit % 8) }
      expect_refused_or_sound(edited.encode())
    }
  }
}

test "a large table's save is damaged if a tag is there twice, or outside its homes" {
  empty = TagTable(large_capacity)
  :compact(large) = empty.buckets else panic("the table is large")
  home = large.first_home(1)
  (first, second, stash) = (home.bucket, large.opposite(home).bucket, large.list.size)
  cases: List<List<(Int, u8)>> = [
    [(first, 0b11)],
    [(first, 1), (second, 1)],
    [(second, 1), (stash, 1)],
    [(first + 1, 1)],
    [(first, 1 << 6)],
    [(stash, 0b10)],
  ]

  blank = empty.to_snapshot()
  for masks in cases {
    var edited = copy blank
    for (at, mask) in masks {
      edited.masks[at] = mask
      edited.entries.grow_by(mask.count_ones(), Entry { tag: 1, runner: 101 })
    }

    expect TagTable.load(edited.encode()) fails :damaged
  }
}

fn bytes_of(lines: [Str]) -> List<u8> {
  codec.from_hex(lines.join("")) else panic("a sample is hex")
}

// Version 1 wrote this sample and the next. If either stops loading, so do the saves that people
// have, so don't write them again.
test "a small table that version 1 saved still loads" {
  sample = bytes_of([
    "5441475441424c45010000001e00000000000000eb070000000000001f00000000000000",
    "19000000000000007d00000009000000000000006d0000000c0000000000000070000000",
    "1200000000000000760000000500000000000000690000000e0000000000000072000000",
    "110000000000000075000000150000000000000079000000040000000000000068000000",
    "06000000000000006a0000000d0000000000000071000000140000000000000078000000",
    "17000000000000007b0000000300000000000000670000000b000000000000006f000000",
    "13000000000000007700000018000000000000007c0000001a000000000000007e000000",
    "1e000000000000008200000007000000000000006b0000000f0000000000000073000000",
    "16000000000000007a0000001c000000000000008000000008000000000000006c000000",
    "0a000000000000006e0000001000000000000000740000001b000000000000007f000000",
    "1d00000000000000810000001f0000000000000083000000200000000000000084000000",
    "2100000000000000850000000f0f1f1f1f1f07a696761d",
  ])

  loaded = TagTable.load(sample)
  expect loaded.list() == numbered_rows(33)[2..] and loaded.slot_count() == 30

  // The calls that made it give the same bytes on every machine.
  var again = TagTable.from_start_list(numbered_rows(33), 27, seed: 2027)
  expect again.remove(1) == 101 and again.remove(2) == 102
  expect again.save() == sample and loaded.save() == sample
}

test "a large table that version 1 saved still loads" {
  start = bytes_of([
    "5441475441424c450100000008000c0000000000eb070000000000000700000000000000",
    "04000000000000006800000003000000000000006700000006000000000000006a000000",
    "050000000000000069000000020000000000000066000000010000000000000065000000",
    "07000000000000006b000000",
  ])

  // Tags 2, 4 and 6 are in their second homes, and tag 7 is in the stash.
  var masks = List.filled(131_075, u8(0))
  for slot, at in [81_120, 78_468, 60_060, 1200, 77_765, 71_960] { masks[at] = u8(1) << slot }
  masks[131_074] = 1
  sample = start + masks + bytes_of(["dafad6f4"])

  loaded = TagTable.load(sample)
  expect loaded.slot_count() == 786_440 and loaded.save() == sample
  expect_same(loaded, Map.of_pairs(pairs_of(numbered_rows(7))))
}

// A test that calls this runs once with each kind of table.
fn either_table_of(pairs: [(Tag, Runner)]) -> TagTable {
  (capacity, seed) = each((9, u64(0)), (large_capacity, u64(5)))
  TagTable.from_start_list(rows_of(pairs), capacity, seed)
}

test "a replacement gives the spare to the lost tag's runner" {
  var tags = either_table_of([(10, 101), (20, 102), (30, 103)])
  expect tags.replace(20, 25) == 102
  expect tags.size == 3 and pairs_of(tags.list()) == [(10, 101), (25, 102), (30, 103)]

  var runners: [Runner?; 2] = [999; 2]
  tags.get_pack([20, 25], edit runners)
  expect runners == [none, 102]
}

test "an unknown tag can't be replaced, whatever the spare is" {
  var tags = either_table_of([(10, 101), (20, 102), (30, 103)])
  before = tags.save()
  expect tags.replace(40, each(50, 10, 40)) fails UnknownTag { tag: 40 }
  expect tags.save() == before
}

test "a spare that's in use is refused, even if it's the lost tag" {
  var tags = either_table_of([(10, 101), (20, 102), (30, 103)])
  before = tags.save()
  expect tags.replace(10, 30) fails SpareInUse { spare: 30, runner: 103 }
  expect tags.replace(10, 10) fails SpareInUse { spare: 10, runner: 101 }
  expect tags.save() == before
}

test "a slip's message names the tag" {
  expect "{UnknownTag { tag: 0xe200_0001 }}" == "no runner has tag 00000000e2000001"
  expect "{SpareInUse { spare: 0xe200_0001, runner: 103 }}"
    == "spare tag 00000000e2000001 is in use by runner 103"
}

test "a runner's other tags stay, and a lost tag may be handed out again" {
  var tags = either_table_of([(1, 7), (2, 7)])
  expect tags.replace(1, 2) fails SpareInUse { spare: 2, runner: 7 }
  expect tags.replace(1, 3) == 7 and pairs_of(tags.list()) == [(2, 7), (3, 7)]
  expect tags.replace(1, 3) fails UnknownTag { tag: 1 }
  expect tags.replace(3, 1) == 7 and pairs_of(tags.list()) == [(1, 7), (2, 7)]
}

test "a replacement reserves no tag or runner number" {
  (last_tag, last_runner) = (u64.max_value(), u32.max_value())
  var tags = either_table_of([(0, last_runner), (5, 0)])
  expect tags.replace(0, last_tag) == last_runner and tags.replace(5, 0) == 0
  expect pairs_of(tags.list()) == [(0, 0), (last_tag, last_runner)]
}

test "in a table with no room left, a spare takes the room that the lost tag leaves" {
  var tags = full_table()
  for n in 1..=15 { expect tags.replace(u64(n), u64(20 + n)) == u32(100 + n) }
  expect tags.list() == numbered_rows(15).map(row => Row { ..row, tag: 20 + row.tag })
}

// The first three tags have the same homes, and the rest have another pair. The last is one too
// many for that pair and the stash.
fn expect_no_room_for_last(take tags: TagTable, worn: [Tag]) {
  var model = Map<Tag, Runner>()
  for at, tag in worn { insert_in_both(edit tags, edit model, tag, u32(at)) }

  // In a large table this leaves a gap before the other two, which they mustn't move into.
  remove_from_both(edit tags, edit model, worn[0])
  (before, spare) = (copy tags, worn[worn.size - 1])
  for lost in worn[1..3] {
    expect tags.replace(lost, spare) fails Full { tag } and tag == spare
    expect tags == before
  }

  // There's room for it in place of a rival, whether that's at home or in the stash.
  replace_in_both(edit tags, edit model, worn[each(3, worn.size - 2)], spare)
  expect model.has(spare)
  expect_same(tags, model)
}

test "a runner keeps the lost tag if the spare finds no room" {
  tags = TagTable(18)
  expect_no_room_for_last(tags, tags_at(tags, (0, 2), 3) + tags_at(tags, (1, 3), 16))
}

test "a runner keeps the lost tag if the spare finds no room in a large table" {
  tags = TagTable(large_capacity)
  expect_no_room_for_last(tags, large_tags_at(tags, (8, 11), 3) + large_tags_at(tags, (2, 5), 18))
}

test "a crowded table replaces a tag just when a removal and an insertion would succeed" {
  var tags = TagTable(900, seed: u64(each(0..4))), model = Map<Tag, Runner>()
  for serial in 0..1100 {
    insert_in_both(edit tags, edit model, u64(serial), u32(serial))
  }

  worn = model.keys()
  for lost in worn { replace_in_both(edit tags, edit model, lost, lost + 10_000) }
  expect 0 < worn.count(tag => model.has(tag)) < worn.size
  expect_same(tags, model)
}

test "a spare that finds no room in a marathon's table changes nothing, and another may fit" {
  var tags = TagTable.from_start_list(numbered_rows(54_804), 50_000)
  before = tags.save()
  expect tags.replace(1, 1_000_022) fails Full { tag: 1_000_022 }
  expect tags.get(1) == 101 and tags.save() == before
  expect tags.replace(1, 1_000_023) == 101 and tags.size == 54_804
}

// With seed 0, their hashes are 0 to 15.
const chosen_tags: [Tag; 16] = [
  0x799a_8304_01ee_e810, 0x9f3d_d7ce_16c5_afb3, 0x93aa_156a_ff20_90a8, 0xb59f_2768_310d_862d,
  0x12a0_e678_7c72_1960, 0x8bd0_d5f9_d732_f49e, 0x0c13_ff90_7064_f4a0, 0xa704_f022_1d4d_382a,
  0xafee_49fc_fad7_0af0, 0xed27_54cd_9dce_c4df, 0x21b6_5516_0154_485f, 0xc3ba_28a0_a06b_5b84,
  0x2ddc_1834_a693_9dbf, 0xf1cd_e4fe_7181_ec58, 0xc4a6_6548_38a9_4864, 0x989e_985a_765c_8a75,
]

test "sixteen tags chosen for the default seed block a nearly empty table, until it's rebuilt" {
  var tags = TagTable(50_000)
  for at, tag in chosen_tags[..15] { tags.insert(tag, u32(at + 1)) }
  expect tags.insert(chosen_tags[15], 16) fails Full { tag } and tag == chosen_tags[15]
  expect tags.size == 15

  tags = tags.rebuilt(50_000, seed: 1)
  tags.insert(chosen_tags[15], 16)
  for at, tag in chosen_tags { expect tags.get(tag) == u32(at + 1) }
}

fn checksum_of(save: [u8]) -> u32 { save.load_le32(save.size - 4) }

fn expect_save(tags: TagTable, size: Size, checksum: u32) {
  save = tags.save()
  expect save.size == size and checksum_of(save) == checksum
}

fn TagTable.stashed_tags(self) -> List<Tag> { @stash.tags[..@stash.size] }

test "an empty start list gives the smallest table, which can be saved and loaded" {
  tags = TagTable.from_start_list([], 0)
  expect tags.size == 0 and tags.slot_count() == 10 and tags.list().is_empty()
  expect_save(tags, 43, 0x512c_ffaa)
  expect TagTable.load(tags.save()) == tags
}

test "a start list's row may repeat a stashed tag, but not give it to another runner" {
  rows = numbered_rows(15) + rows_of([(15, 115)])
  tags = TagTable.from_start_list(rows, 0)
  expect tags.size == 15 and tags.stashed_tags().has(15)
  expect TagTable.from_start_list(rows + rows_of([(15, 999)]), 0) fails Conflict {
    tag: 15,
    first_row: 14,
    row: 16,
  }
}

test "a save has the tags in the order of their slots, with the stash last" {
  var tags = full_table()
  expect tags.remove(11) == 111 and tags.remove(1) == 101
  tags.insert(16, 116)
  tags.insert(17, 117)
  expect Snapshot.decode(tags.save()).entries.map(entry => entry.tag)
    == [9, 3, 5, 7, 16, 2, 4, 6, 8, 10, 15, 12, 13, 14, 17]
  expect tags.insert(18, 118) fails Full { tag: 18 }
}

test "a rebuild takes the tags in the order of their slots, and leaves the original alone" {
  tags = TagTable.from_start_list(numbered_rows(33), 27, seed: 2027)
  before = tags.save()
  expect tags.rebuilt(0, seed: 0) fails Full { tag: 3 }
  expect tags.save() == before
  expect_save(tags.rebuilt(45, seed: 1), 447, 0x104c_994b)
}

test "a marathon's table saves to known bytes, as it's rebuilt large and then small again" {
  small = TagTable.from_start_list(numbered_rows(50_000), 50_000)
  expect_save(small, 611_153, 0x7030_9ffe)
  large = small.rebuilt(large_capacity, seed: 5)
  expect_save(large, 731_115, 0xc719_ceb8)
  expect_save(large.rebuilt(50_000, seed: 7), 611_153, 0x4b0a_2bd7)
}

test "a large table's start list fails at the first row that finds no room" {
  expect TagTable.from_start_list(numbered_rows(779_543), large_capacity) fails Full {
    tag: 779_543,
  }
}

test "a large table with no room left saves, finds and replaces its stashed tags" {
  var tags = TagTable.from_start_list(numbered_rows(779_542), large_capacity)
  expect_save(tags, 9_485_619, 0x3d3f_575d)
  expect tags.stashed_tags() == [778_921, 779_302, 779_387, 779_397, 779_452]

  var runners: [Runner?; 5] = [999; 5]
  tags.get_pack([778_921, 779_452, 779_543, 0, 1], edit runners)
  expect runners == [779_021, 779_552, none, none, 101]
  expect tags.replace(778_921, 779_543) == 779_021
  expect checksum_of(tags.save()) == 0x51c8_321c
}
