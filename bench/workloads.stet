// Times a race day, and then a season's register three times over. Only the calls on the table are
// timed. It panics if their answers don't add up.

import random
import tagtable { Runner, Tag, TagTable }
import ../checks/check { check }
import ../demo/race
import ./stopwatch { Stopwatch }

const field_size = 50_000
const race_reads = 300_000_000
const seasons = 3
const register_size = 4_000_000
const register_lookups = 20_000_000
const changes = 400_000
const largest_pack = 100

// The register's tags are made a batch at a time, so that the table is most of the memory in use.
const batch_size = 50_000

const prefixes: List<Tag> = [
  0xe280_1160_0001_86a0,
  0xe280_1160_2000_0001,
  0xe280_6894_0000_4e20,
  0x3008_33b2_ddd9_0140,
]

data Tally { runner_sum: Int = 0, strays: Int = 0 }

fn Tally.add(edit self, found: Runner?) {
  if found is some(runner) { @runner_sum += runner } else { @strays += 1 }
}

// Tags to look up, the sizes of the packs that they come in, and what the answers should add up to.
data Reads { tags: List<Tag> = [], pack_sizes: List<u8> = [], tally: Tally = Tally {} }

fn Reads.add(edit self, tag: Tag, wearer: Runner?) {
  @tags.push(tag)
  @tally.add(wearer)
}

fn Reads.cut_into_packs(edit self, edit rng: random.Rng) {
  var left = @tags.size
  while left > 0 {
    size = min(1 + rng.below(largest_pack), left)
    @pack_sizes.push(u8(size))
    left -= size
  }
}

fn look_up_singly(tags: TagTable, reads: Reads) {
  var tally = Tally {}
  for tag in reads.tags { tally.add(tags.get(tag)) }
  check(tally == reads.tally, "single lookups")
}

fn look_up_in_packs(tags: TagTable, reads: Reads) {
  var tally = Tally {}, runners: [Runner?; largest_pack] = [none; largest_pack], from = 0
  for size in reads.pack_sizes {
    tags.get_pack(reads.tags[from..from + size], edit runners[..size])
    for found in runners[..size] { tally.add(found) }
    from += size
  }

  check(tally == reads.tally, "lookups in packs")
}

// The numbers are dealt in turn to the prefixes, so each prefix has one run of serial numbers.
fn serial_tag(number: Int) -> Tag {
  prefixes[number % prefixes.size] + u64(number / prefixes.size)
}

// The demo's field sets the order of the reads. Each runner is read twice on average.
fn mat_reads(meters: Int, field: [race.Entrant], worn: [Tag], edit rng: random.Rng) -> Reads {
  var reads = Reads {}
  for one in race.reads_at(meters, field, edit rng) {
    runner = one.wearer else continue
    reads.add(worn[runner - 1], runner)
    if rng.below(9) == 0 {
      reads.add(if rng.chance(0.5) { rng.next() } else { worn[runner - 1] + field_size }, none)
    }
  }

  reads.cut_into_packs(edit rng)
  reads
}

fn race_day(edit rng: random.Rng) -> List<Stopwatch> {
  field = race.entrants(field_size, edit rng)
  var worn = List.filled_by(field_size, number => serial_tag(number)), tags = TagTable(field_size)
  rng.shuffle(edit worn)
  for at, tag in worn { tags.insert(tag, u32(at + 1)) }

  var singly = Stopwatch { name: "race, get" }, in_packs = Stopwatch { name: "race, get_pack" }
  mats = race.mat_meters.map(meters => mat_reads(meters, field, worn, edit rng))
  while singly.calls + in_packs.calls < race_reads {
    for reads in mats {
      singly.time(reads.tags.size, () => look_up_singly(tags, reads))
    }

    for reads in mats {
      in_packs.time(reads.tags.size, () => look_up_in_packs(tags, reads))
    }
  }

  [singly, in_packs]
}

// Even numbers get serial tags, and odd ones get scrambled tags, which change with the season.
fn register_tag(number: Int, season: Int) -> Tag {
  if number % 2 == 0 { return serial_tag(number / 2) }

  var bits = u64(number + (season << 32)) *% 0xd6e8_feb8_6659_fd93
  bits = (bits ^ (bits >> 32)) *% 0xd6e8_feb8_6659_fd93
  bits ^ (bits >> 32)
}

// Each tag's runner is its number.
fn register_reads(season: Int, edit rng: random.Rng) -> Reads {
  var reads = Reads {}
  for _ in 0..batch_size {
    number = rng.below(register_size + register_size / 9)
    wearer = if number < register_size { some(u32(number)) } else { none }
    reads.add(register_tag(number, season), wearer)
  }

  reads.cut_into_packs(edit rng)
  reads
}

// Visits different numbers in a scattered order, since the step shares no factor with their count.
fn scattered(turn: Int) -> Int { turn * 2_472_133 % register_size }

fn register(edit rng: random.Rng) -> List<Stopwatch> {
  var filling = Stopwatch { name: "register, fill" }
  var singly = Stopwatch { name: "register, get" }
  var in_packs = Stopwatch { name: "register, get_pack" }
  var changing = Stopwatch { name: "register, changes" }
  for season in 0..seasons {
    var tags = TagTable(0)
    filling.time(0, () => { tags = TagTable(register_size) })
    for from in 0..register_size by batch_size {
      batch = List.filled_by(batch_size, at => register_tag(from + at, season))
      filling.time(batch_size, () => {
        for at, tag in batch { tags.insert(tag, u32(from + at)) }
      })
    }

    for _ in 0..register_lookups / batch_size / 2 {
      (some_reads, more_reads) =
        (register_reads(season, edit rng), register_reads(season, edit rng))
      singly.time(batch_size, () => look_up_singly(tags, some_reads))
      in_packs.time(batch_size, () => look_up_in_packs(tags, more_reads))
    }

    for from in 0..changes by batch_size {
      lost = List.filled_by(batch_size, at => register_tag(scattered(from + at), season))
      fresh = List.filled_by(batch_size, at => register_tag(register_size + from + at, season))
      kept = List.filled_by(batch_size, at => register_tag(scattered(changes + from + at), season))
      changing.time(3 * batch_size, () => {
        for at, tag in lost {
          tags.insert(fresh[at], tags.remove(tag) else panic("it was there"))
        }

        for at, tag in kept { tags.insert(tag, u32(at)) }
      })

      check(lost.all(tag => tags.get(tag) is none), "a lost tag")
      for at, tag in fresh {
        check(tags.get(tag) == u32(scattered(from + at)), "a new tag")
      }

      for at, tag in kept { check(tags.get(tag) == u32(at), "a new runner") }
    }

    check(tags.size == register_size, "the size")
  }

  [filling, singly, in_packs, changing]
}

fn main() {
  var rng = random.new(2027), total = Stopwatch { name: "all" }
  for part in race_day(edit rng) + register(edit rng) {
    part.print()
    total.calls += part.calls
    total.spent += part.spent
  }

  total.print()
}
