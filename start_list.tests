import ./checks/capacities { large_capacity }
import ./tagtable {
  Conflict, FewTags, Full, Row, SmallCapacity, Tag, TagTable, expect_save, numbered_rows, pairs_of,
  rows_of, stashed_tags,
}

test "a start list may repeat a row, and give a runner several tags" {
  (last_tag, last_runner) = (u64.max_value(), u32.max_value())
  rows = rows_of([(30, 3), (last_tag, 0), (0, last_runner), (30, 3), (7, 3)])
  tags = TagTable.from_start_list(rows, 9)
  expect tags.size == 4 and tags.slot_count() == 10
  expect pairs_of(tags.list()) == [(0, last_runner), (7, 3), (30, 3), (last_tag, 0)]
  expect TagTable.from_start_list(rows, large_capacity, seed: 5).list() == tags.list()
}

test "an empty start list gives the smallest table, which can be saved and loaded" {
  tags = TagTable.from_start_list([], 0)
  expect tags.size == 0 and tags.slot_count() == 10 and tags.list().is_empty()
  expect_save(tags, 43, 0x512c_ffaa)
  expect TagTable.load(tags.save()) == tags
}

test "a start list fails at its first conflict, and names the tag's first row" {
  rows = rows_of([(5, 1), (6, 2), (6, 2), (6, 9), (5, 8)])
  expect TagTable.from_start_list(rows, 9) fails Conflict { tag: 6, first_row: 1, row: 3 }
  expect "{Conflict { tag: 6, first_row: 1, row: 3 }}"
    == "rows 1 and 3 give tag 0000000000000006 to different runners"
}

test "a start list's row may repeat a stashed tag, but not give it to another runner" {
  rows = numbered_rows(15) + rows_of([(15, 115)])
  tags = TagTable.from_start_list(rows, 0)
  expect tags.size == 15 and stashed_tags(tags).has(15)
  expect TagTable.from_start_list(rows + rows_of([(15, 999)]), 0) fails Conflict {
    tag: 15,
    first_row: 14,
    row: 16,
  }
}

test "a start list fails for lack of room or for a conflict, whichever comes first" {
  var rows = numbered_rows(16) + rows_of([(1, 999)])
  expect TagTable.from_start_list(rows, 0) fails Full { tag: 16 }
  rows.swap(15, 16)
  expect TagTable.from_start_list(rows, 0) fails Conflict { tag: 1, first_row: 0, row: 15 }
}

test "a large table's start list fails at the first row that finds no room" {
  expect TagTable.from_start_list(numbered_rows(779_543), large_capacity) fails Full {
    tag: 779_543,
  }
}

test "a start list is taken as its rows would be, one by one" (
  capacity: SmallCapacity,
  seed: u64,
  count: SmallCapacity,
  late: [(FewTags, Bool)],
) {
  rows = numbered_rows(count)
    + late.map(((tag, is_usual)) => Row { tag, runner: if is_usual { u32(tag + 100) } else { 0 } })
  var tags = TagTable(capacity, seed), first_rows = Map<Tag, Int>()
  for at, one in rows {
    first = first_rows.get_or_insert(one.tag, at)
    if rows[first].runner != one.runner {
      expect TagTable.from_start_list(rows, capacity, seed) fails Conflict { tag, first_row, row }
        and (tag, first_row, row) == (one.tag, first, at)
      return
    }

    tags.insert(one.tag, one.runner) catch _ {
      expect TagTable.from_start_list(rows, capacity, seed) fails Full { tag } and tag == one.tag
      return
    }

    expect TagTable.from_start_list(rows[..at + 1], capacity, seed) == tags
  }
}
