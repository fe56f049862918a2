// Lets checks/watcher.c use a table, in memory that it watches.

import tagtable { Runner, Tag, TagTable }
import ./capacities { large_capacity }

const max_pack_size = 16

pub type Table { tags: TagTable }

export fn least_large_capacity() -> u32 { large_capacity }

export fn Table.new(capacity: u32) -> Table { Table { tags: TagTable(capacity) } }

// Returns false if the tag was refused.
export fn Table.add(edit self, tag: Tag) -> Bool {
  @tags.insert(tag, 1) catch _ { return false }
  true
}

export fn Table.has(self, tag: Tag) -> Bool { @tags.get(tag) is not none }

// Asks for the same tag all through a pack.
export fn Table.has_in_pack(self, tag: Tag, pack_size: Size) -> Bool {
  require pack_size <= max_pack_size

  pack = [tag; max_pack_size]
  var runners: [Runner?; max_pack_size] = [none; max_pack_size]
  @tags.get_pack(pack[..pack_size], edit runners[..pack_size])
  runners[..pack_size].all(found => found is not none)
}
