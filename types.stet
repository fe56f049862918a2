// The types that the table, its buckets and the search all use.

pub data Entry { tag: u64, runner: u32 }

// Where an entry is: the number of its bucket, and its slot there.
pub data Place { bucket: Size, slot: Size }

// What came of storing an entry. If there was no room, nothing has changed.
pub type Outcome = added | replaced | no_room

// The runner of a tag that was taken out, and where that tag was.
pub data Removal { runner: u32, place: Place }

// No bucket of either kind has more slots than this.
pub const max_slots = 6

pub type SlotsPerBucket = Int where 1 <= it <= max_slots

// Places are in order of bucket, and then of slot.
pub spec fn Place.is_before(self, other: Place) -> Bool {
  @bucket < other.bucket or (@bucket == other.bucket and @slot < other.slot)
}

pub spec fn Place.start_of(bucket: Size) -> Place { Place { bucket, slot: 0 } }

// It's past the last slot of this bucket, and before the first of the next.
pub spec fn Place.end_of(bucket: Size) -> Place { Place { bucket, slot: max_slots } }

pub spec fn Place.next_slot(self) -> Place {
  require @slot < max_slots

  Place { ..self, slot: @slot + 1 }
}
