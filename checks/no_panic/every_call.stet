// Makes every public call, on whatever it's given at run time. `get` and `insert` are inlined, and
// their guards are proved again wherever they're called, so they're also in loops and closures.

must not panic

import io
import tagtable { Row, Runner, Tag, TagTable, max_capacity }

type Mat { tags: TagTable, backups: List<TagTable> }

fn Mat.enter(edit self, row: Row) {
  @tags.insert(row.tag, row.runner) catch _ {
    @tags = @tags.rebuilt(min(@tags.size + 9, max_capacity), seed: row.tag)
    @tags.insert(row.tag, row.runner)
  }

  for edit backup in @backups { backup.insert(row.tag, row.runner) }
}

fn Mat.count_strays(self, pack: [Tag]) -> Int {
  var runners = List<Runner?>.filled(pack.size, none)
  @tags.get_pack(pack, edit runners)
  runners.count(found => found is none)
}

fn main() {
  numbers = io.read_stdin().words().filter_map(word => word.to_u64())
  rows = numbers.map(tag => Row { tag, runner: u32.wrap(tag) })
  var mat = Mat { tags: TagTable.from_start_list(rows, 9), backups: [TagTable(1_000_000)] }
  for row in rows {
    mat.enter(Row { ..row, tag: ~row.tag })
    _ = mat.tags.replace(row.tag, row.tag +% 1) catch problem { Console.print("{problem}") }
    if mat.tags.remove(row.tag) is some(runner) { mat.tags.insert(row.tag, runner) }
  }

  loaded = TagTable.load(mat.tags.save())
  known = loaded.list().count(row => mat.backups.any(backup => backup.get(row.tag) == row.runner))
  Console.print("{loaded.size} tags in {loaded.slot_count()} slots")
  Console.print("{known} backed up, {mat.count_strays(numbers)} strays")
}
