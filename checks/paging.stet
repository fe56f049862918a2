// Checks that a table has all its memory from the start. Otherwise the system supplies each page
// when a call first touches it, and that call takes about as long as a hundred others.

import io
import tagtable { Runner, Tag, TagTable }
import ./capacities { large_capacity }

const pack_size = 16

type Origin = new | copied | rebuilt | loaded | from_start_list

// The tenth field of this file counts the times that the system has had to supply a page.
fn page_faults() -> Int {
  status = io.read("/proc/self/stat").utf8_lossy()
  status.split(' ').get(9)?.to_int() else panic("Linux gives a count there")
}

// Makes each kind of call, all over the table.
fn faults_in_calls(edit tags: TagTable) -> Int {
  var runners: [Runner?; pack_size] = [none; pack_size]
  before = page_faults()
  for serial in 0..100_000 {
    tag: Tag = u64(serial)
    if tags.get(tag) is not none { panic("wrong: a stray") }
    tags.insert(tag, 1)
    tags.get_pack([tag; pack_size], edit runners)
    if tags.replace(tag, ~tag) != 1 { panic("wrong: a replacement") }
    if tags.remove(~tag) != runners[0] { panic("wrong: a runner") }
  }

  page_faults() - before
}

fn main() -> u8 {
  // The tables are all kept, so that none gets memory that another has used.
  var tables = List<TagTable>(), status: u8 = 0
  for capacity in [900, 50_000, large_capacity - 1, large_capacity, 2_000_000] {
    tables.push(TagTable(capacity))
    original = tables.size - 1
    for origin in Origin.all {
      // The program's own code and stack take faults too, so the best of three tables counts.
      var faults = List<Int>()
      for _ in 0..3 {
        tables.push(match origin {
          :new => TagTable(capacity)
          :copied => copy tables[original]
          :rebuilt => tables[original].rebuilt(capacity, seed: 1)
          :loaded => TagTable.load(tables[original].save())
          :from_start_list => TagTable.from_start_list([], capacity)
        })

        faults.push(faults_in_calls(edit tables[tables.size - 1]))
      }

      if not faults.has(0) {
        Log.line("calls on {origin} tables for {capacity} tags waited for {faults} pages")
        status = 1
      }
    }
  }

  status
}
