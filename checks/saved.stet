// Prints some tables for test/layout.py, one on a line: the slots, the seed, the saved bytes in
// hex, and then the listing.

import codec
import tagtable { TagTable }
import ./capacities { large_capacity }

fn main() {
  for capacity in [0, 10, 50_000, large_capacity - 1, large_capacity] {
    seed = u64(capacity) << 40
    var tags = TagTable(capacity, seed)
    for serial in 0..min(tags.slot_count() + 5, 50_000) {
      tags.insert(u64.max_value() - u64(serial), u32.max_value() - u32(serial)) catch _ { break }
    }

    _ = tags.remove(u64.max_value())
    rows = tags.list().map(row => "{row.tag}:{row.runner}").join(" ")
    Console.print("{tags.slot_count()} {seed} {codec.hex(tags.save())} {rows}")
  }
}
