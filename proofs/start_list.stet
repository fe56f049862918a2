// The terms in which `from_start_list` and `list` say what they do.

part of tagtable

// Each row's tag gives that row's runner, and no other tag gives any.
spec fn TagTable.holds_just(self, rows: [Row]) -> Bool {
  (every row in rows { runner_in(@stash, @buckets, row.tag) == row.runner }) and every tag: Tag {
    runner_in(@stash, @buckets, tag) is none or any row in rows { row.tag == tag }
  }
}

spec fn rows_agree(rows: [Row]) -> Bool {
  every one in rows {
    every other in rows { one.tag != other.tag or one.runner == other.runner }
  }
}

spec fn is_first_row_of(rows: [Row], tag: Tag, at: Int) -> Bool {
  0 <= at < rows.size and rows[at].tag == tag and every earlier in rows[..at] { earlier.tag != tag }
}

spec fn Conflict.is_first_in(self, rows: [Row]) -> Bool {
  @first_row < @row < rows.size
    and is_first_row_of(rows, @tag, @first_row)
    and rows[@row].tag == @tag
    and rows[@row].runner != rows[@first_row].runner
    and rows_agree(rows[..@row])
}
