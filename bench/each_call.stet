// Times each of the table's calls by itself, at full size, and checks the answers. It panics if one
// is wrong.

import random
import tagtable { Row, Runner, Tag, TagTable }
import ../checks/check { check }
import ../demo/race
import ./stopwatch { report }

const field_size = 50_000
const large_size = 4_000_000
const lookups_per_case = 20_000_000
const replacements = 2_000_000
const pack_size = 64

// Tags to look up, and the right answer for each.
data Questions { tags: List<Tag>, answers: List<Runner?> }

// Each round starts one question later, so that the compiler can't reuse the last round's work.
fn time_lookups(name: Str, tags: TagTable, questions: Questions) {
  (asked, answers) = (questions.tags[..], questions.answers[..])
  rounds = lookups_per_case.ceil_div(asked.size)
  count = rounds * asked.size - rounds * (rounds - 1) / 2
  var wrong = 0, start = Clock.monotonic()
  for round in 0..rounds {
    for at in round..asked.size { wrong += Int(tags.get(asked[at]) != answers[at]) }
  }

  report("get, {name}", count, start)

  var runners: [Runner?; pack_size] = [none; pack_size]
  start = Clock.monotonic()
  for round in 0..rounds {
    for from in round..asked.size by pack_size {
      size = min(pack_size, asked.size - from)
      tags.get_pack(asked[from..from + size], edit runners[..size])
      for at in 0..size { wrong += Int(runners[at] != answers[from + at]) }
    }
  }

  report("get_pack, {name}", count, start)
  check(wrong == 0, "{wrong} lookups of {name}")
}

fn time_marathon() {
  var rng = random.new(2027), tags = TagTable(field_size)
  field = race.entrants(field_size, edit rng)
  for entrant in field { tags.insert(entrant.tag, entrant.runner) }

  var reads = List<race.Read>()
  for meters in race.mat_meters { reads.append(race.reads_at(meters, field, edit rng)) }

  Console.print("A marathon of {field_size.with_commas()} runners")
  time_lookups("mat reads", tags, questions_of(reads))
  time_lookups("only strays", tags, questions_of(reads.filter(one => one.wearer is none)))
}

fn questions_of(reads: [race.Read]) -> Questions {
  Questions { tags: reads.map(one => one.tag), answers: reads.map(one => one.wearer) }
}

// Multiplying by an odd number gives each serial number a different tag.
fn tag_of(serial: Int) -> Tag { u64(serial) *% 0x2545_f491_4f6c_dd1d }

// Asks about the first `count` serial numbers at random. Those in `present` have themselves as
// runner.
fn random_questions(count: Size, present: fn(Int) -> Bool) -> Questions {
  var rng = random.new(1), serials = List.filled_by(count, serial => serial)
  rng.shuffle(edit serials)
  Questions {
    tags: serials.map(serial => tag_of(serial)),
    answers: serials.map(serial => if present(serial) { some(u32(serial)) } else { none }),
  }
}

fn time_large_table() {
  Console.print("A table for {large_size.with_commas()} tags")
  var start = Clock.monotonic(), tags = TagTable(large_size)
  for serial in 0..large_size { tags.insert(tag_of(serial), u32(serial)) }
  report("insert, to 90% full", large_size, start)

  asked = large_size + large_size / 10
  time_lookups("at random", tags, random_questions(asked, serial => serial < large_size))

  start = Clock.monotonic()
  loop {
    tags.insert(tag_of(tags.size), u32(tags.size)) catch _ { break }
  }

  most = tags.size
  report("insert, to {most * 100 / tags.slot_count()}% full", most - large_size, start)

  start = Clock.monotonic()
  for serial in 0..large_size by 2 {
    check(tags.remove(tag_of(serial)) == u32(serial), "a removal")
  }

  report("remove", large_size / 2, start)

  start = Clock.monotonic()
  smaller = tags.rebuilt(tags.size, seed: 1)
  report("rebuilt", tags.size, start)

  // This last check covers every tag that was moved, stashed, refused or removed.
  check(smaller.size == most - large_size / 2, "the size")
  for serial in 0..=most {
    is_present = serial < most and (serial >= large_size or serial % 2 == 1)
    answer = if is_present { some(u32(serial)) } else { none }
    check(tags.get(tag_of(serial)) == answer and smaller.get(tag_of(serial)) == answer, "a tag")
  }
}

fn time_carrying() {
  Console.print("From a start list of {large_size.with_commas()} rows to a loaded table")
  rows = List.filled_by(large_size, serial => Row { tag: tag_of(serial), runner: u32(serial) })
  var start = Clock.monotonic()
  tags = TagTable.from_start_list(rows, large_size)
  report("from_start_list", large_size, start)

  start = Clock.monotonic()
  bytes = tags.save()
  report("save", large_size, start)

  start = Clock.monotonic()
  loaded = TagTable.load(bytes)
  report("load", large_size, start)

  start = Clock.monotonic()
  listed = loaded.list()
  report("list", large_size, start)
  check(listed == rows.sorted_by(row => row.tag), "the listing")
}

// Two tables get the same replacements, one by `replace` and one by the calls that it stands for.
fn time_replacing(size: Size) {
  Console.print("Replacing tags in a table of {size.with_commas()}")
  rows = List.filled_by(size, serial => Row { tag: tag_of(serial), runner: u32(serial) })
  var tags = TagTable.from_start_list(rows, size), by_three_calls = copy tags
  var start = Clock.monotonic()
  for serial in 0..replacements { _ = tags.replace(tag_of(serial), tag_of(size + serial)) }
  report("replace", replacements, start)

  start = Clock.monotonic()
  for serial in 0..replacements {
    (lost, spare) = (tag_of(serial), tag_of(size + serial))
    check(by_three_calls.get(spare) is none, "a spare")
    by_three_calls.insert(spare, by_three_calls.remove(lost) else panic("it was there"))
  }

  report("get, remove and insert", replacements, start)
  check(tags.save() == by_three_calls.save(), "the replacements")
}

fn main() {
  time_marathon()
  time_large_table()
  time_carrying()
  time_replacing(field_size)
  time_replacing(large_size)
}
