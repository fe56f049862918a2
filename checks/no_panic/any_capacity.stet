// Makes a table with the capacity that it's given, unless that's out of range.

must not panic

import tagtable { TagTable, max_capacity }

fn main() -> u8 {
  capacity = Env.args().first()?.to_int() else return 2
  if capacity < 0 or capacity > max_capacity { return 1 }

  Console.print("{TagTable(capacity).slot_count()} slots")
  0
}
