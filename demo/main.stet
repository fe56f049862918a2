// Times a simulated marathon of fifty thousand runners, and prints what each mat saw.

import random
import tagtable { Runner, TagTable }
import ./race { Read }

const field_size = 50_000

data Tally {
  runners: Set<Runner> = Set(),
  strays: Int = 0,
  mistakes: Int = 0,
  largest_pack: Int = 0,
}

// Identifies a mat's reads a pack at a time. A pack is all that the mat read in one second.
fn identify(tags: TagTable, reads: [Read]) -> Tally {
  var tally = Tally {}
  for pack in reads.chunks_by(one => one.second) {
    var runners = List<Runner?>.filled(pack.size, none)
    tags.get_pack(pack.map(one => one.tag), edit runners)

    tally.largest_pack = max(tally.largest_pack, pack.size)
    for at, found in runners {
      if found is some(runner) { tally.runners.add(runner) } else { tally.strays += 1 }
      if found != pack[at].wearer { tally.mistakes += 1 }
    }
  }

  tally
}

fn print_row(cells: [Text]) {
  Console.print(cells.map(cell => cell.pad_start(13)).join(""))
}

fn main() {
  var rng = random.new(2027)
  field = race.entrants(field_size, edit rng)

  var tags = TagTable(field.size)
  for entrant in field { tags.insert(entrant.tag, entrant.runner) }
  Console.print("{tags.size.with_commas()} tags in {tags.slot_count().with_commas()} slots")

  print_row(["meters", "reads", "runners", "strays", "mistakes", "largest pack"])
  for meters in race.mat_meters {
    reads = race.reads_at(meters, field, edit rng)
    tally = identify(tags, reads)
    row = [meters, reads.size, tally.runners.size, tally.strays, tally.mistakes, tally.largest_pack]
    print_row(row.map(number => number.with_commas()))
  }
}
