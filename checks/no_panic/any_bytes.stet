// Loads whatever is on standard input, and looks up tag 25.

must not panic

import io
import tagtable { TagTable }

fn main() {
  bytes = io.read_stdin()
  tags = TagTable.load(bytes) catch problem {
    Console.print("{problem}")
    return
  }

  Console.print(if tags.get(25) is some(runner) { "runner {runner}" } else { "a stray" })
}
