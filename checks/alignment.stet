// Keeps many tables in memory until its input ends, so that test/alignment.py can see where their
// buckets are. Each has one entry, whose runner says which table it is.

import io
import tagtable { Runner, Tag, TagTable }
import ./capacities { large_capacity }

const tag: Tag = 0xe280_1160_0001_86a0
const first_runner: Runner = 0xa11c_0000

fn main() {
  // An allocator treats sizes differently, so this has every small count of buckets.
  capacities = List.filled_by(300, at => 9 * at)
    + [4500, 50_000, large_capacity - 1, large_capacity, 1_000_003, 4_000_000]

  var tables = List<TagTable>(), clutter = List<List<u8>>()
  for capacity in capacities {
    // A caller's own allocations come between the tables, and aren't whole lines.
    clutter.push(List.filled(8 + capacity % 1000, u8(1)))
    made = TagTable(capacity)
    tables.push(copy made)
    tables.push(made.rebuilt(capacity, seed: 1))
    tables.push(TagTable.load(made.save()))
    tables.push(TagTable.from_start_list([], capacity))
    tables.push(made)
  }

  for at in 0..tables.size { tables[at].insert(tag, first_runner + u32(at)) }
  Console.print("{tables.size}")
  _ = io.read_stdin()

  // Reading these now keeps them from being freed before the wait.
  Console.print("{tables.count(tags => tags.get(tag) is not none)} {clutter.size}")
}
