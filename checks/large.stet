// Checks what takes too long in a test that isn't optimized. It panics if something is wrong.

import random
import tagtable { Full, Row, Runner, Tag, TagTable }
import ./capacities { large_capacity }
import ./check { check }

fn fill(capacity: Size, seed: u64, tag_of: fn(u64) -> Tag) {
  var tags = TagTable(capacity, seed)
  for serial in 0..capacity {
    tags.insert(tag_of(u64(serial)), 0) catch _ {
      // An optimized build leaves the values out of a panic's message.
      Log.line("a table for {capacity} tags, with seed {seed}, refused one at {tags.size}")
      panic("wrong: a refusal")
    }
  }

  check(tags.size == capacity, "the size")
}

// A weak hash fails here: it suits most runs of serial numbers, and crowds a few together.
fn fill_with_patterns(capacity: Size, rounds: Int, edit rng: random.Rng) {
  for _ in 0..rounds {
    for shift in 0..=64 - capacity.bit_width() {
      (seed, prefix, stride) = (rng.next(), rng.next(), (rng.next() >> shift) | 1)
      fill(capacity, seed, serial => prefix +% (serial << shift))
      fill(capacity, seed, serial => prefix +% serial *% stride)
      fill(capacity, seed, serial => ((serial >> 4) << max(shift, 4)) | (serial & 15))
    }
  }
}

// One part of a tag may follow from another, and a hash that merges the two could lose them both.
// So this tries a serial number at every pair of places, both added and merged.
fn fill_with_repeats(capacity: Size, rounds: Int, edit rng: random.Rng) {
  for _ in 0..rounds {
    for high in 1..=64 - capacity.bit_width() {
      for low in 0..high {
        (seed, prefix) = (rng.next(), rng.next())
        fill(capacity, seed, serial => prefix ^ (serial << high) ^ (serial << low))
        fill(capacity, seed, serial => (serial << high) +% (serial << low))
        fill(capacity, seed, serial => prefix +% (serial << high) +% (serial << low))
      }
    }
  }
}

fn check_lookups(tags: TagTable, model: Map<Tag, Runner>, asked: [Tag], edit rng: random.Rng) {
  check(tags.size == model.size, "the size")
  var runners = List<Runner?>.filled(asked.size, 0), from = 0
  while from < asked.size {
    end = min(from + rng.below(300), asked.size)
    tags.get_pack(asked[from..end], edit runners[from..end])
    from = end
  }

  for at, tag in asked {
    check(tags.get(tag) == model.get(tag) and runners[at] == model.get(tag), "a lookup")
  }
}

fn reloaded(tags: TagTable) -> TagTable {
  bytes = tags.save()
  check(bytes.size <= 13 * tags.size + tags.slot_count() / 4 + 100, "a save's size")
  loaded = TagTable.load(bytes)
  check(loaded.size == tags.size and loaded.slot_count() == tags.slot_count(), "a loaded size")
  check(loaded.save() == bytes, "a loaded table's save")
  loaded
}

// Insertions outnumber removals, so the table fills until it refuses, and then stays that full.
fn compare_with_map(capacity: Size, edit rng: random.Rng) {
  pool = List.filled_by(capacity * 3 / 2, at => if at % 2 == 0 { u64(at / 2) } else { rng.next() })
  var tags = TagTable(capacity, rng.next()), model = Map<Tag, Runner>(), refusals = 0
  while refusals < 1000 {
    for _ in 0..capacity / 2 {
      (tag, runner) = (pool[rng.below(pool.size)], u32.wrap(rng.next()))
      if rng.below(5) == 0 {
        check(tags.remove(tag) == model.swap_remove(tag), "a removal")
        continue
      }

      tags.insert(tag, runner) catch _ {
        check(not model.has(tag) and tags.size >= capacity, "a refusal")
        refusals += 1
        continue
      }

      model[tag] = runner
    }

    check_lookups(tags, model, pool, edit rng)
  }

  check_lookups(reloaded(tags), model, pool, edit rng)
  listed = tags.list().map(row => (row.tag, row.runner))
  check(listed == model.map((tag, runner) => (tag, runner)).sorted(), "a listing")
  check_lookups(tags.rebuilt(tags.size, rng.next()), model, pool, edit rng)
}

fn takes(edit tags: TagTable, serial: Int) -> Bool {
  tags.insert(u64(serial), u32(serial)) catch _ { return false }
  true
}

// A table that has refused a hundred tags.
fn crowded(capacity: Size) -> TagTable {
  var tags = TagTable(capacity), tried = 0
  while tried - tags.size < 100 {
    tried += 1
    _ = takes(edit tags, tried)
  }

  tags
}

// Which tags a crowded table refuses depends on the very slots that its entries are in.
fn keep_in_step(capacity: Size) {
  var original = crowded(capacity), loaded = reloaded(original)
  for serial in 1..=1000 {
    check(loaded.remove(u64(serial)) == original.remove(u64(serial)), "a late removal")
  }

  // This one is saved with gaps in its buckets, and marks that no tag needs any more.
  var restarted = reloaded(original), refusals = 0
  for serial in 10_000_001..=10_002_000 {
    is_taken = takes(edit original, serial)
    check(takes(edit loaded, serial) == is_taken, "a late insertion")
    check(takes(edit restarted, serial) == is_taken, "a late insertion after a restart")
    refusals += Int(not is_taken)
  }

  check(refusals > 0, "no late insertion was refused")
  check(loaded.list() == original.list(), "the last listing")
  check(loaded.save() == original.save() and restarted.save() == original.save(), "the last save")
}

// One box replaces tags in one call, and another still makes two.
fn replace_in_step(capacity: Size) {
  rows = List.filled_by(capacity, at => Row { tag: u64(at + 1), runner: u32(at + 1) })
  var original = TagTable.from_start_list(rows, capacity), loaded = reloaded(original)
  for serial in 1..=1000 {
    (lost, spare) = (u64(serial), u64(10_000_000 + serial))
    check(original.replace(lost, spare) == u32(serial), "a replacement")
    _ = loaded.remove(lost)
    loaded.insert(spare, u32(serial))
  }

  check(loaded.save() == original.save(), "the save after the replacements")
}

// The second box only hears of the replacements that succeed, so the others must leave no trace.
fn replace_when_crowded(capacity: Size) {
  var original = crowded(capacity), loaded = reloaded(original), refusals = 0
  for serial in 1..=10_000 {
    (lost, spare) = (u64(serial), u64(10_000_000 + serial))
    runner = original.replace(lost, spare) catch Full(_) {
      refusals += 1
      continue
    }

    check(loaded.remove(lost) == runner, "a replacement in a crowded table")
    loaded.insert(spare, runner)
  }

  check(0 < refusals < 10_000, "the count of spares that found no room")
  check(loaded.save() == original.save(), "the save after the refusals")
}

fn main() {
  var rng = random.new(5)
  fill_with_patterns(450, rounds: 200, edit rng)
  fill_with_patterns(4500, rounds: 20, edit rng)
  fill_with_patterns(50_000, rounds: 2, edit rng)
  fill_with_patterns(large_capacity, rounds: 1, edit rng)
  fill_with_repeats(450, rounds: 20, edit rng)
  fill_with_repeats(4500, rounds: 4, edit rng)
  fill_with_repeats(50_000, rounds: 1, edit rng)
  for capacity in [50_000, large_capacity - 1, large_capacity, 1_000_003] {
    compare_with_map(capacity, edit rng)
    keep_in_step(capacity)
    replace_in_step(capacity)
    replace_when_crowded(capacity)
  }
}
