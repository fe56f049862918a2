// Why the usual accidents can't turn one save into another.

part of snapshot

// The header says how long a save is, so none is the start of a longer one.
pub proof fn size_is_settled(one: Snapshot, short: [u8], other: Snapshot, long: [u8]) {
  require one.is_encoded_as(short), other.is_encoded_as(long), long.starts_with(short)
  claim short.size == long.size
}

// A changed byte is either in the checksum, or changes what that should be.
pub proof fn byte_is_settled(bytes: [u8], changed: [u8], at: Size, byte: u8) {
  require at < bytes.size, changed == bytes.with_item_at(at, byte)
  require is_sealed(bytes), is_sealed(changed)
  claim byte == bytes[at]

  end = bytes.size - checksum_size
  if at < end { crc.crc32_shows_change(0, bytes[..end], at, byte) }
}
