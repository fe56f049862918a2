// What's saved of a table, and its bytes. README.md gives the layout.
//
// A save says which slot each tag is in, since that decides which entries later insertions move,
// and so which tags are refused. That makes the hash, the choice of homes and the count of buckets
// part of the format: a change to any of them needs a new version.

part proofs/snapshot

import crc
import ./sizes { SlotCount }
import ./types { Entry }

// The entries are in the order of their slots. Each bucket has a mask with a bit for each slot
// that's used, and the stash's mask comes last.
pub data Snapshot { slots: SlotCount, seed: u64, entries: List<Entry>, masks: List<u8> }
  where masks.size == mask_count_for(slots)

// Why some bytes couldn't be loaded. It's the first of these that applies.
pub type LoadError = not_a_saved_table | unknown_version(u32) | damaged

LoadError is Shown {
  fn text(self) -> Text {
    match self {
      :not_a_saved_table => "these bytes aren't a saved table"
      :unknown_version(found) =>
        "the saved table has version {found}, which this package can't read"
      :damaged => "the saved table is damaged"
    }
  }
}

const signature: [u8; 8] = ['T', 'A', 'G', 'T', 'A', 'B', 'L', 'E']
const version: u32 = 1

const version_at = 8
const slots_at = 12
const seed_at = 20
const size_at = 28
const entries_at = 36
const entry_size = 12
const checksum_size = 4

pub fn Snapshot.encode(self) -> List<u8> {
  claim @is_encoded_as(result)

  var bytes = List<u8>()
  bytes.reserve(entries_at + entry_size * @entries.size + @masks.size + checksum_size)
  bytes.extend(signature)
  bytes.put_le32(version)
  bytes.put_le64(u64(@slots))
  bytes.put_le64(@seed)
  bytes.put_le64(u64(@entries.size))
  for index, entry in @entries {
    invariant bytes.size == entries_at + entry_size * index and @is_written_up_to(bytes, index)

    bytes.put_le64(entry.tag)
    bytes.put_le32(entry.runner)
  }

  bytes.extend(@masks)
  bytes.put_le32(crc.crc32(0, bytes))
  bytes
}

// This checks the layout and the checksum, but not that the entries could be where the masks say.
pub fn Snapshot.decode(bytes: [u8]) -> Snapshot fails LoadError {
  claim never panics
  claim if succeeds { result.is_encoded_as(bytes) }
  claim every saved: Snapshot {
    if saved.is_encoded_as(bytes) { succeeds and result == saved }
  }

  claim if fails problem { problem == first_problem(bytes) }

  if not bytes.starts_with(signature) { fail :not_a_saved_table }
  found = bytes.le32(version_at) else fail :damaged
  if found != version { fail :unknown_version(found) }

  end = bytes.size - checksum_size
  if end < entries_at or bytes.load_le32(end) != crc.crc32(0, bytes[..end]) { fail :damaged }

  slots = SlotCount.of(bytes.load_le64(slots_at)) else fail :damaged
  size = Size.of(bytes.load_le64(size_at)) else fail :damaged

  // Every bucket takes a byte, so a few bytes can't ask for a huge table.
  masks_at = entries_at + entry_size * size
  if end - masks_at != mask_count_for(slots) { fail :damaged }

  entries = List.filled_by(size, index => read_entry(bytes, entries_at + entry_size * index))
  Snapshot { slots, seed: bytes.load_le64(seed_at), entries, masks: bytes[masks_at..end] }
}

fn mask_count_for(slots: SlotCount) -> Size { sizes.unpadded_count_for(slots) + 1 }

fn read_entry(bytes: [u8], at: Size) -> Entry {
  require at + entry_size <= bytes.size

  Entry { tag: bytes.load_le64(at), runner: bytes.load_le32(at + 8) }
}

// How bytes that can't be loaded are refused.
pub spec fn first_problem(bytes: [u8]) -> LoadError {
  if not bytes.starts_with(signature) { return :not_a_saved_table }
  if bytes.size >= slots_at and bytes.load_le32(version_at) != version {
    return :unknown_version(bytes.load_le32(version_at))
  }

  :damaged
}

pub spec fn Snapshot.is_encoded_as(self, bytes: [u8]) -> Bool {
  masks_at = entries_at + entry_size * @entries.size
  bytes.size == masks_at + @masks.size + checksum_size
    and @is_written_up_to(bytes, @entries.size)
    and bytes[masks_at..masks_at + @masks.size] == @masks
    and is_sealed(bytes)
}

// The bytes start with the header and this many of the entries.
spec fn Snapshot.is_written_up_to(self, bytes: [u8], count: Int) -> Bool {
  0 <= count <= @entries.size
    and bytes.size >= entries_at + entry_size * count
    and bytes.starts_with(signature)
    and bytes.load_le32(version_at) == version
    and bytes.load_le64(slots_at) == @slots
    and bytes.load_le64(seed_at) == @seed
    and bytes.load_le64(size_at) == @entries.size
    and every index in 0..count {
      at = entries_at + entry_size * index
      bytes.load_le64(at) == @entries[index].tag
        and bytes.load_le32(at + 8) == @entries[index].runner
    }
}

spec fn is_sealed(bytes: [u8]) -> Bool {
  end = bytes.size - checksum_size
  end >= 0 and bytes.load_le32(end) == crc.crc32_of(0, bytes[..end])
}
