// A simulated marathon: who wears which tag, and what each timing mat reads.

import random
import tagtable { Runner, Tag }

// A tag's upper half names the event, and its lower half is a serial number.
const this_event: Tag = 0xe280_2027_0000_0000
const last_event: Tag = 0xe280_2026_0000_0000

const runners_per_stray = 10
const starters_per_second = 40

pub const mat_meters: List<Int> = [5000, 10_000, 15_000, 21_098, 25_000, 30_000, 35_000, 42_195]

pub data Entrant { runner: Runner, tag: Tag, start_second: Int, seconds_per_km: F64 }

// `wearer` is the right answer, which a real mat wouldn't know. It's none for a stray tag.
pub data Read { second: Int, tag: Tag, wearer: Runner? }

// The runners are numbered from 1, and the faster ones start first.
pub fn entrants(count: Size, edit rng: random.Rng) -> List<Entrant> {
  paces = List.filled_by(count, _ => 175.0 + 190.0 * (0.3 * rng.normal()).exp())
  var field = List<Entrant>()
  for at, seconds_per_km in paces.sorted_by(pace => pace) {
    runner = u32(at + 1)
    start_second = at / starters_per_second
    field.push(Entrant { runner, tag: this_event | runner, start_second, seconds_per_km })
  }

  field
}

// What the mat at this distance reads, in order of time. It reads each runner one to three times.
pub fn reads_at(meters: Int, field: [Entrant], edit rng: random.Rng) -> List<Read> {
  var reads = List<Read>()
  for entrant in field {
    running = entrant.seconds_per_km * F64(meters) / 1000.0 * (0.98 + 0.04 * rng.float())
    second = entrant.start_second + (running.to_int() else panic("a pace is finite"))
    for _ in 0..=rng.below(3) {
      reads.push(Read { second, tag: entrant.tag, wearer: entrant.runner })
    }

    if rng.below(runners_per_stray) == 0 {
      reads.push(Read { second, tag: stray_tag(field.size, edit rng), wearer: none })
    }
  }

  reads.sort_by_int(one => one.second)
  reads
}

// Either last year's tag, still on a shoe, or a shop's label. Neither names this event.
fn stray_tag(field_size: Size, edit rng: random.Rng) -> Tag {
  if rng.chance(0.5) { last_event | u64(1 + rng.below(field_size)) } else { rng.next() >> 1 }
}
