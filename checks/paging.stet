// Checks that a table has all its memory from the start. Otherwise the system supplies each page
// when a call first touches it, and that call takes about as long as a hundred others.

import io
import tagtable { TagTable }

// The tenth field of this file counts the times that the system has had to supply a page.
fn page_faults() -> Int {
  status = io.read("/proc/self/stat").utf8_lossy()
  status.split(' ').get(9)?.to_int() else panic("Linux gives a count there")
}

fn faults_in_lookups(tags: TagTable) -> Int {
  before = page_faults()
  for tag in 0..100_000 {
    if tags.get(u64(tag)) is not none { panic("wrong: a stray") }
  }

  page_faults() - before
}

fn main() -> u8 {
  // The program's own code and stack are supplied by pages too, so the best of three counts. The
  // tables are all kept, so that none gets memory that another has used.
  tables = List.filled_by(3, _ => TagTable(50_000))
  faults = tables.map(tags => faults_in_lookups(tags))
  if faults.has(0) { return 0 }

  Log.line("lookups in three new tables waited for {faults} pages")
  1
}
