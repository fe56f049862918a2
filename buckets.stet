// A table's buckets are of one of two kinds, which its size decides.

import ./bucket { Entry, Outcome }
import ./compact { CompactBuckets }
import ./wide { WideBuckets }

pub type Buckets = wide(WideBuckets) | compact(CompactBuckets)

pub fn Buckets.new(slots: Size, seed: u64) -> Buckets {
  claim result.is_valid() and result.entry_count() == 0
  claim every tag: u64 { result.runner_of(tag) is none }

  if slots < compact.min_slots {
    :wide(WideBuckets(slots, seed))
  } else {
    :compact(CompactBuckets(slots, seed))
  }
}

pub inline fn Buckets.get(self, tag: u64) -> u32? {
  match self {
    :wide(buckets) => buckets.get(tag)
    :compact(buckets) => buckets.get(tag)
  }
}

pub inline fn Buckets.get_pack(self, tags: [u64], edit runners: [u32?]) {
  require runners.size == tags.size

  match self {
    :wide(buckets) => buckets.get_pack(tags, edit runners)
    :compact(buckets) => buckets.get_pack(tags, edit runners)
  }
}

pub inline fn Buckets.put(edit self, entry: Entry) -> Outcome {
  match edit self {
    :wide(buckets) => buckets.put(entry)
    :compact(buckets) => buckets.put(entry)
  }
}

pub inline fn Buckets.remove(edit self, tag: u64) -> u32? {
  match edit self {
    :wide(buckets) => buckets.remove(tag)
    :compact(buckets) => buckets.remove(tag)
  }
}

pub fn Buckets.each_entry<E>(self, visit: fn(Entry) fails E) {
  match self {
    :wide(buckets) => buckets.each_entry(visit)
    :compact(buckets) => buckets.each_entry(visit)
  }
}

pub spec fn Buckets.entry_count(self) -> Int {
  claim 0 <= result <= 1 << 51

  match self {
    :wide(buckets) => buckets.entry_count()
    :compact(buckets) => buckets.entry_count()
  }
}

pub spec fn Buckets.is_valid(self) -> Bool {
  match self {
    :wide(buckets) => buckets.is_valid()
    :compact(buckets) => buckets.is_valid()
  }
}

pub spec fn Buckets.runner_of(self, tag: u64) -> u32? {
  match self {
    :wide(buckets) => buckets.runner_of(tag)
    :compact(buckets) => buckets.runner_of(tag)
  }
}

pub spec fn Buckets.has_full_homes(self, tag: u64) -> Bool {
  match self {
    :wide(buckets) => buckets.has_full_homes(tag)
    :compact(buckets) => buckets.has_full_homes(tag)
  }
}
