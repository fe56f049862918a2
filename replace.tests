import ./checks/capacities { large_capacity }
import ./tagtable {
  Full, Row, Runner, SpareInUse, Tag, TagTable, UnknownTag, expect_same, full_table, insert_in_both,
  large_tags_at, numbered_rows, pairs_of, remove_from_both, replace_in_both, rows_of, tags_at,
}

// A test that calls this runs once with each kind of table.
fn either_table_of(pairs: [(Tag, Runner)]) -> TagTable {
  (capacity, seed) = each((9, u64(0)), (large_capacity, u64(5)))
  TagTable.from_start_list(rows_of(pairs), capacity, seed)
}

test "a replacement gives the spare to the lost tag's runner" {
  var tags = either_table_of([(10, 101), (20, 102), (30, 103)])
  expect tags.replace(20, 25) == 102
  expect tags.size == 3 and pairs_of(tags.list()) == [(10, 101), (25, 102), (30, 103)]

  var runners: [Runner?; 2] = [999; 2]
  tags.get_pack([20, 25], edit runners)
  expect runners == [none, 102]
}

test "an unknown tag can't be replaced, whatever the spare is" {
  var tags = either_table_of([(10, 101), (20, 102), (30, 103)])
  before = tags.save()
  expect tags.replace(40, each(50, 10, 40)) fails UnknownTag { tag: 40 }
  expect tags.save() == before
}

test "a spare that's in use is refused, even if it's the lost tag" {
  var tags = either_table_of([(10, 101), (20, 102), (30, 103)])
  before = tags.save()
  expect tags.replace(10, 30) fails SpareInUse { spare: 30, runner: 103 }
  expect tags.replace(10, 10) fails SpareInUse { spare: 10, runner: 101 }
  expect tags.save() == before
}

test "a slip's message names the tag" {
  expect "{UnknownTag { tag: 0xe200_0001 }}" == "no runner has tag 00000000e2000001"
  expect "{SpareInUse { spare: 0xe200_0001, runner: 103 }}"
    == "spare tag 00000000e2000001 is in use by runner 103"
}

test "a runner's other tags stay, and a lost tag may be handed out again" {
  var tags = either_table_of([(1, 7), (2, 7)])
  expect tags.replace(1, 2) fails SpareInUse { spare: 2, runner: 7 }
  expect tags.replace(1, 3) == 7 and pairs_of(tags.list()) == [(2, 7), (3, 7)]
  expect tags.replace(1, 3) fails UnknownTag { tag: 1 }
  expect tags.replace(3, 1) == 7 and pairs_of(tags.list()) == [(1, 7), (2, 7)]
}

test "a replacement reserves no tag or runner number" {
  (last_tag, last_runner) = (u64.max_value(), u32.max_value())
  var tags = either_table_of([(0, last_runner), (5, 0)])
  expect tags.replace(0, last_tag) == last_runner and tags.replace(5, 0) == 0
  expect pairs_of(tags.list()) == [(0, 0), (last_tag, last_runner)]
}

test "in a table with no room left, a spare takes the room that the lost tag leaves" {
  var tags = full_table()
  for n in 1..=15 { expect tags.replace(u64(n), u64(20 + n)) == u32(100 + n) }
  expect tags.list() == numbered_rows(15).map(row => Row { ..row, tag: 20 + row.tag })
}

// The first three tags have the same homes, and the rest have another pair. The last is one too
// many for that pair and the stash.
fn expect_no_room_for_last(take tags: TagTable, worn: [Tag]) {
  var model = Map<Tag, Runner>()
  for at, tag in worn { insert_in_both(edit tags, edit model, tag, u32(at)) }

  // In a large table this leaves a gap before the other two, which they mustn't move into.
  remove_from_both(edit tags, edit model, worn[0])
  (before, spare) = (copy tags, worn[worn.size - 1])
  for lost in worn[1..3] {
    expect tags.replace(lost, spare) fails Full { tag } and tag == spare
    expect tags == before
  }

  // There's room for it in place of a rival, whether that's at home or in the stash.
  replace_in_both(edit tags, edit model, worn[each(3, worn.size - 2)], spare)
  expect model.has(spare)
  expect_same(tags, model)
}

test "a runner keeps the lost tag if the spare finds no room" {
  tags = TagTable(18)
  expect_no_room_for_last(tags, tags_at(tags, (0, 2), 3) + tags_at(tags, (1, 3), 16))
}

test "a runner keeps the lost tag if the spare finds no room in a large table" {
  tags = TagTable(large_capacity)
  expect_no_room_for_last(tags, large_tags_at(tags, (8, 11), 3) + large_tags_at(tags, (2, 5), 18))
}

test "a crowded table replaces a tag just when a removal and an insertion would succeed" {
  var tags = TagTable(900, seed: u64(each(0..4))), model = Map<Tag, Runner>()
  for serial in 0..1100 {
    insert_in_both(edit tags, edit model, u64(serial), u32(serial))
  }

  worn = model.keys()
  for lost in worn { replace_in_both(edit tags, edit model, lost, lost + 10_000) }
  expect 0 < worn.count(tag => model.has(tag)) < worn.size
  expect_same(tags, model)
}

test "a spare that finds no room in a marathon's table changes nothing, and another may fit" {
  var tags = TagTable.from_start_list(numbered_rows(54_804), 50_000)
  before = tags.save()
  expect tags.replace(1, 1_000_022) fails Full { tag: 1_000_022 }
  expect tags.get(1) == 101 and tags.save() == before
  expect tags.replace(1, 1_000_023) == 101 and tags.size == 54_804
}
