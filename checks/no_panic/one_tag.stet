// The least that a mat's program does.

must not panic

import tagtable { TagTable }

fn main() {
  var tags = TagTable(50_000)
  tags.insert(1, 2)
  if tags.get(1) is some(runner) { Console.print("runner {runner}") }
}
