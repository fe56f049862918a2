import ./checks/capacities { large_capacity }
import ./tagtable {
  Full, Runner, Tag, TagTable, expect_same, expect_save, insert_in_both, numbered_rows,
  stashed_tags, tags_at,
}

test "a table can be rebuilt larger, but not too small for its tags" {
  var tags = TagTable(45), model = Map<Tag, Runner>()
  for serial in 0..45 {
    insert_in_both(edit tags, edit model, u64(serial), u32(serial))
  }

  larger = tags.rebuilt(90, seed: 0)
  expect larger.slot_count() == 100
  expect_same(larger, model)
  expect tags.rebuilt(27, seed: 0) fails Full { .. }
}

test "a rebuild takes the tags in the order of their slots, and leaves the original alone" {
  tags = TagTable.from_start_list(numbered_rows(33), 27, seed: 2027)
  before = tags.save()
  expect tags.rebuilt(0, seed: 0) fails Full { tag: 3 }
  expect tags.save() == before
  expect_save(tags.rebuilt(45, seed: 1), 447, 0x104c_994b)
}

test "a rebuild between the two kinds of table keeps every tag" (seed: u64, worn: [Tag]) {
  var tags = TagTable(900), model = Map<Tag, Runner>()
  for at, tag in worn + [0, u64.max_value()] { insert_in_both(edit tags, edit model, tag, u32(at)) }

  large = tags.rebuilt(large_capacity, seed)
  for tag, runner in model { expect large.get(tag) == runner }
  expect_same(large.rebuilt(9000, seed), model)
}

test "a marathon's table saves to known bytes, as it's rebuilt large and then small again" {
  small = TagTable.from_start_list(numbered_rows(50_000), 50_000)
  expect_save(small, 611_153, 0x7030_9ffe)
  large = small.rebuilt(large_capacity, seed: 5)
  expect_save(large, 731_115, 0xc719_ceb8)
  expect_save(large.rebuilt(50_000, seed: 7), 611_153, 0x4b0a_2bd7)
}

test "another seed makes room for a tag that was refused" {
  var tags = TagTable(18), model = Map<Tag, Runner>()
  rivals = tags_at(tags, (0, 2), 16)
  for at, tag in rivals { insert_in_both(edit tags, edit model, tag, u32(at)) }
  expect tags.size == 15 and stashed_tags(tags).size == 5

  tags = tags.rebuilt(18, seed: 1)
  insert_in_both(edit tags, edit model, rivals[15], 15)
  expect tags.size == 16
  expect_same(tags, model)
}

// With seed 0, their hashes are 0 to 15.
const chosen_tags: [Tag; 16] = [
  0x799a_8304_01ee_e810, 0x9f3d_d7ce_16c5_afb3, 0x93aa_156a_ff20_90a8, 0xb59f_2768_310d_862d,
  0x12a0_e678_7c72_1960, 0x8bd0_d5f9_d732_f49e, 0x0c13_ff90_7064_f4a0, 0xa704_f022_1d4d_382a,
  0xafee_49fc_fad7_0af0, 0xed27_54cd_9dce_c4df, 0x21b6_5516_0154_485f, 0xc3ba_28a0_a06b_5b84,
  0x2ddc_1834_a693_9dbf, 0xf1cd_e4fe_7181_ec58, 0xc4a6_6548_38a9_4864, 0x989e_985a_765c_8a75,
]

test "sixteen tags chosen for the default seed block a nearly empty table, until it's rebuilt" {
  var tags = TagTable(50_000)
  for at, tag in chosen_tags[..15] { tags.insert(tag, u32(at + 1)) }
  expect tags.insert(chosen_tags[15], 16) fails Full { tag } and tag == chosen_tags[15]
  expect tags.size == 15

  tags = tags.rebuilt(50_000, seed: 1)
  tags.insert(chosen_tags[15], 16)
  for at, tag in chosen_tags { expect tags.get(tag) == u32(at + 1) }
}
