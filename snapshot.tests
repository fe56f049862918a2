import codec

// Puts the checksum right, after an edit.
pub fn reseal(edit bytes: [u8]) {
  end = bytes.size - 4
  checksum = crc.crc32(0, bytes[..end])
  bytes.store_le32(end, checksum)
}

fn with_one_tag() -> Snapshot {
  Snapshot {
    slots: 10,
    seed: 7,
    entries: [Entry { tag: 0xe280_0001, runner: 101 }],
    masks: [1, 0, 0],
  }
}

test "the layout, worked by hand" {
  expect codec.hex(with_one_tag().encode())
    == [
      "5441475441424c45", "01000000", "0a00000000000000", "0700000000000000", "0100000000000000",
      "010080e200000000", "65000000", "010000", "c9a5d015",
    ].join("")
}

test "a snapshot reads back" (seed: u64, entries: List<Entry>, masks: [u8; 5]) {
  original = Snapshot { slots: 20, seed, entries, masks: masks[..] }
  expect Snapshot.decode(original.encode()) == original
}

test "an unknown version is reported as soon as its number is whole" {
  var bytes = with_one_tag().encode()
  bytes.store_le32(8, 0x0102_0304)
  expect Snapshot.decode(bytes[..each(12, 13, bytes.size)]) fails :unknown_version(0x0102_0304)
  expect Snapshot.decode(bytes[..11]) fails :damaged
}

test "a count of slots or tags that doesn't fit the bytes is damage, whatever the checksum" {
  var bytes = with_one_tag().encode()

  // Twelve times the last but one wraps around to twelve.
  count: u64 = each(0, 2, 9, 11, 20, 10 << 32, 10 << 52, 1 << 56, (1 << 62) + 1, u64.max_value())
  bytes.store_le64(each(slots_at, size_at), count)
  reseal(edit bytes)
  expect Snapshot.decode(bytes) fails :damaged
}

test "each failure has its own message" {
  expect "{LoadError.not_a_saved_table}" == "these bytes aren't a saved table"
  expect "{LoadError.unknown_version(2)}"
    == "the saved table has version 2, which this package can't read"
  expect "{LoadError.damaged}" == "the saved table is damaged"
}
