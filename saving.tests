import codec
import ./checks/capacities { large_capacity }
import ./snapshot { reseal }

// Tables that load.

test "an empty table keeps its slots and its seed" {
  var original = TagTable(50_000, seed: 7)
  expect original.list().is_empty() and original.save().size <= 13_990

  var loaded = TagTable.load(original.save())
  expect loaded.size == 0 and loaded.slot_count() == 55_560
  original.insert(1, 101)
  loaded.insert(1, 101)
  expect loaded.save() == original.save()
}

test "a table with no room left loads, and then changes apart from the original" {
  original = full_table()
  bytes = original.save()
  expect original.stash.size == 5 and bytes.size <= 297

  var loaded = TagTable.load(bytes)
  expect loaded.list() == numbered_rows(15) and loaded.slot_count() == 10 and loaded.save() == bytes
  expect loaded.insert(16, 116) fails Full { tag: 16 }
  expect loaded.remove(3) == 103
  loaded.insert(16, 116)
  expect loaded.insert(17, 117) fails Full { tag: 17 }
  expect original.get(3) == 103 and original.get(16) is none
}

test "a save has the tags in the order of their slots, with the stash last" {
  var tags = full_table()
  expect tags.remove(11) == 111 and tags.remove(1) == 101
  tags.insert(16, 116)
  tags.insert(17, 117)
  expect Snapshot.decode(tags.save()).entries.map(entry => entry.tag)
    == [9, 3, 5, 7, 16, 2, 4, 6, 8, 10, 15, 12, 13, 14, 17]
  expect tags.insert(18, 118) fails Full { tag: 18 }
}

fn bytes_of(lines: [Str]) -> List<u8> {
  codec.from_hex(lines.join("")) else panic("a sample is hex")
}

// Version 1 wrote this sample and the next. If either stops loading, so do the saves that people
// have, so don't write them again.
test "a small table that version 1 saved still loads" {
  sample = bytes_of([
    "5441475441424c45010000001e00000000000000eb070000000000001f00000000000000",
    "19000000000000007d00000009000000000000006d0000000c0000000000000070000000",
    "1200000000000000760000000500000000000000690000000e0000000000000072000000",
    "110000000000000075000000150000000000000079000000040000000000000068000000",
    "06000000000000006a0000000d0000000000000071000000140000000000000078000000",
    "17000000000000007b0000000300000000000000670000000b000000000000006f000000",
    "13000000000000007700000018000000000000007c0000001a000000000000007e000000",
    "1e000000000000008200000007000000000000006b0000000f0000000000000073000000",
    "16000000000000007a0000001c000000000000008000000008000000000000006c000000",
    "0a000000000000006e0000001000000000000000740000001b000000000000007f000000",
    "1d00000000000000810000001f0000000000000083000000200000000000000084000000",
    "2100000000000000850000000f0f1f1f1f1f07a696761d",
  ])

  loaded = TagTable.load(sample)
  expect loaded.list() == numbered_rows(33)[2..] and loaded.slot_count() == 30

  // The calls that made it give the same bytes on every machine.
  var again = TagTable.from_start_list(numbered_rows(33), 27, seed: 2027)
  expect again.remove(1) == 101 and again.remove(2) == 102
  expect again.save() == sample and loaded.save() == sample
}

test "a large table that version 1 saved still loads" {
  start = bytes_of([
    "5441475441424c450100000008000c0000000000eb070000000000000700000000000000",
    "04000000000000006800000003000000000000006700000006000000000000006a000000",
    "050000000000000069000000020000000000000066000000010000000000000065000000",
    "07000000000000006b000000",
  ])

  // Tags 2, 4 and 6 are in their second homes, and tag 7 is in the stash.
  var masks = List.filled(131_075, u8(0))
  for slot, at in [81_120, 78_468, 60_060, 1200, 77_765, 71_960] { masks[at] = u8(1) << slot }
  masks[131_074] = 1
  sample = start + masks + bytes_of(["dafad6f4"])

  loaded = TagTable.load(sample)
  expect loaded.slot_count() == 786_440 and loaded.save() == sample
  expect_same(loaded, Map.of_pairs(pairs_of(numbered_rows(7))))
}

// Bytes that are refused.

test "a save that's cut short or lengthened is refused" {
  bytes = full_table().save()
  for size in 0..8 { expect TagTable.load(bytes[..size]) fails :not_a_saved_table }
  for size in 8..bytes.size { expect TagTable.load(bytes[..size]) fails :damaged }
  expect TagTable.load(bytes + [0]) fails :damaged
}

test "a save with any one byte changed is refused" {
  saved = full_table().save()
  for at in 0..saved.size {
    for flipped in 1..256 {
      var bytes = copy saved
      bytes[at] ^= u8(flipped)
      match at {
        0..=7 => expect TagTable.load(bytes) fails :not_a_saved_table
        8..=11 =>
          expect TagTable.load(bytes) fails :unknown_version(found) and found == bytes.le32(8)
        else => expect TagTable.load(bytes) fails :damaged
      }
    }
  }
}

test "a save that has a tag twice is damaged, wherever the two are" {
  var bytes = full_table().save()
  (tag, twin) = (u64(each(1..=15)), u64(each(1..=15)))
  for at in 36..36 + 15 * 12 by 12 {
    if bytes.load_le64(at) == tag { bytes.store_le64(at, twin) }
  }

  reseal(edit bytes)
  if tag == twin {
    expect TagTable.load(bytes) succeeds
  } else {
    expect TagTable.load(bytes) fails :damaged
  }
}

test "a few bytes that claim a huge table are damaged" {
  var bytes = full_table().save()
  bytes.store_le64(12, each(u64.max_value(), u64.max_value() - 5, 10 << 52, 10 << 36))
  reseal(edit bytes)
  expect TagTable.load(bytes) fails :damaged
}

test "a large table's save is damaged if a tag is there twice, or outside its homes" {
  empty = TagTable(large_capacity)
  :compact(large) = empty.buckets else panic("the table is large")
  home = large.first_home(1)
  (first, second, stash) = (home.bucket, large.opposite(home).bucket, large.list.size)
  cases: List<List<(Int, u8)>> = [
    [(first, 0b11)],
    [(first, 1), (second, 1)],
    [(second, 1), (stash, 1)],
    [(first + 1, 1)],
    [(first, 1 << 6)],
    [(stash, 0b10)],
  ]

  blank = empty.to_snapshot()
  for masks in cases {
    var edited = copy blank
    for (at, mask) in masks {
      edited.masks[at] = mask
      edited.entries.grow_by(mask.count_ones(), Entry { tag: 1, runner: 101 })
    }

    expect TagTable.load(edited.encode()) fails :damaged
  }
}

// A table that loads has nothing but what the bytes say, finds all of that, and can be emptied.
fn expect_refused_or_sound(bytes: [u8]) {
  var tags = TagTable.load(bytes) catch :damaged { return }
  var model = Map.of_pairs(pairs_of(tags.stored()))
  expect tags.save() == bytes
  expect_same(tags, model)
  for tag in model.keys() {
    remove_from_both(edit tags, edit model, tag)
    expect tags.get(tag) is none
  }
}

test "a save with a bit changed and its checksum put right is refused, or gives a sound table" {
  saved = TagTable.from_start_list(numbered_rows(each(0, 9, 23)), 18).save()
  for at in 12..saved.size - 4 {
    for bit in 0..8 {
      var bytes = copy saved
      bytes[at] ^= u8(1) << bit
      reseal(edit bytes)
      expect_refused_or_sound(bytes)
    }
  }
}

test "a save with a used slot moved anywhere else is refused, or gives a sound table" {
  saved = TagTable.from_start_list(numbered_rows(each(1, 9, 23)), 18).to_snapshot()
  for one in 0..8 * saved.masks.size {
    for other in 0..one {
      var edited = copy saved
      for bit in [one, other] { edited.masks[bit / 8] ^= u8(1) << (bit % 8) }
      expect_refused_or_sound(edited.encode())
    }
  }
}
