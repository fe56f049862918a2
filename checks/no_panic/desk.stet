// Changes a start list and carries it to a loaded table. It prints the answers, and then the save.

must not panic

import tagtable { Row, Runner, TagTable }
import ../capacities { large_capacity }

fn describe(found: Runner?) -> Text {
  if found is some(runner) { "{runner}" } else { "none" }
}

fn main() {
  rows = [Row { tag: 10, runner: 101 }, Row { tag: 20, runner: 102 }]
  var tags = TagTable.from_start_list(rows, capacity: 50_000, seed: 7)
  tags.insert(30, 103)
  Console.print("replaced {tags.replace(20, 25)}")
  Console.print("removed {describe(tags.remove(10))}")

  bytes = tags.rebuilt(large_capacity, seed: 5).save()
  loaded = TagTable.load(bytes)
  Console.print("found {describe(loaded.get(25))}")

  var runners: [Runner?; 2] = [none; 2]
  loaded.get_pack([20, 30], edit runners)
  Console.print("pack {describe(runners[0])} {describe(runners[1])}")
  for row in loaded.list() { Console.print("row {row.tag} {row.runner}") }
  Console.print("size {loaded.size} of {loaded.slot_count()}")
  Stdout.write(bytes)
}
