import ./checks/capacities { large_capacity }

test "tags with the same homes fill those and the stash, and then one is refused" {
  var tags = TagTable(18), model = Map<Tag, Runner>()
  rivals = tags_at(tags, (0, 2), 16)
  for at, tag in rivals[..15] {
    expect tags.stash.size == max(at - 10, 0)
    tags.insert(tag, u32(at))
    model[tag] = u32(at)
  }

  before = copy tags
  expect tags.insert(rivals[15], 99) fails Full { tag } and tag == rivals[15]
  expect tags == before and tags.get(rivals[15]) is none

  // A tag that's already there needs no room, whether it's at home or in the stash.
  for tag in rivals[..15] {
    tags.insert(tag, 1000)
    model[tag] = 1000
    expect_same(tags, model)
  }
}

test "a removed tag is a stray, wherever it was stored" {
  var tags = TagTable(18), model = Map<Tag, Runner>()
  rivals = tags_at(tags, (0, 2), 15)
  for at, tag in rivals { insert_in_both(edit tags, edit model, tag, u32(at)) }

  gone = rivals[each(0..15)]
  remove_from_both(edit tags, edit model, gone)
  expect tags.get(gone) is none and tags.remove(gone) is none
  expect_same(tags, model)
}

test "a stashed tag goes home once there's room, if its place is needed" {
  var tags = TagTable(18), model = Map<Tag, Runner>()
  left = tags_at(tags, (0, 2), 11)
  right = tags_at(tags, (1, 3), 15)

  // The stash gets one tag from the left and four from the right, in any order.
  turn = each(10..=14)
  for at, tag in left[..10] + right[..turn] + left[10..] + right[turn..14] {
    insert_in_both(edit tags, edit model, tag, u32(at))
  }

  expect tags.insert(right[14], 99) fails Full { .. }
  remove_from_both(edit tags, edit model, left[0])
  insert_in_both(edit tags, edit model, right[14], 99)
  expect tags.get(right[14]) == 99
  expect_same(tags, model)
}

test "a large table stashes, refuses and is rebuilt as a small one is" {
  var tags = TagTable(large_capacity), model = Map<Tag, Runner>()
  rivals = large_tags_at(tags, (2, 5), 18)
  for at, tag in rivals { insert_in_both(edit tags, edit model, tag, u32(at)) }
  expect tags.size == 17 and tags.stash.size == 5

  remove_from_both(edit tags, edit model, rivals[0])
  insert_in_both(edit tags, edit model, rivals[17], 17)
  expect tags.size == 17
  expect_same(tags, model)

  // With the same seed, these tags would crowd a small table too.
  expect_same(tags.rebuilt(45, seed: 1), model)
}

test "a large table with no room left saves, finds and replaces its stashed tags" {
  var tags = TagTable.from_start_list(numbered_rows(779_542), large_capacity)
  expect_save(tags, 9_485_619, 0x3d3f_575d)
  expect stashed_tags(tags) == [778_921, 779_302, 779_387, 779_397, 779_452]

  var runners: [Runner?; 5] = [999; 5]
  tags.get_pack([778_921, 779_452, 779_543, 0, 1], edit runners)
  expect runners == [779_021, 779_552, none, none, 101]
  expect tags.replace(778_921, 779_543) == 779_021
  expect checksum_of(tags.save()) == 0x51c8_321c
}
