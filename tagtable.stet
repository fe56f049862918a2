// A cuckoo hash table from race tags to runner numbers.
//
// A lookup reads at most the tag's two buckets, each the size of a cache line, and one small stash,
// however full the table is. It never allocates.

pub module

must not panic

part stash, places, saving, proofs/tagtable, proofs/start_list, proofs/loading

import ./bucket { Bucket }
import ./buckets { Buckets }
import ./compact_bucket { CompactBucket }
import ./sizes { SlotCount }
import ./snapshot { Snapshot }
import ./types { Entry, Place, Removal, max_slots }

pub type Tag = u64
pub type Runner = u32

// One line of a start list or a listing, written `Row { tag, runner }`.
pub type Row = Entry

// The largest capacity that a table may be given, which is 2^48.
pub const max_capacity = sizes.max_capacity

// Two buckets and the stash hold this many tags, however unlucky their hashes are.
const sure_to_fit = 15

// Each tag is in one of its two buckets, or else in the stash.
pub type TagTable {
  buckets: Buckets,
  stash: Bucket,
  slots: SlotCount,
  seed: u64,
  pub readonly size: Size,
}
  // No tag is stored twice, and each is where a lookup will find it.
  claim @buckets.is_valid() and is_stash_for(@stash, @buckets)
  claim @size == @buckets.entry_count() + @stash.size

  // The slots that it counts are really there.
  claim @slots <= @buckets.usable_slots() <= @slots + sizes.max_extra_slots

  // Those and the seed are enough to make the same buckets again.
  claim @buckets.shape() == buckets.shape_for(@slots, @seed)
  claim @buckets.unpadded_count() == sizes.unpadded_count_for(@slots)

// There was no room for a new tag.
pub data Full { tag: Tag }

Full is Shown {
  fn text(self) -> Text { "the table has no room for tag {@tag.hex(16)}" }
}

// A start list gives a tag to one runner in `first_row`, and to another in `row`. Both count
// from 0.
pub data Conflict { tag: Tag, first_row: Size, row: Size }

Conflict is Shown {
  fn text(self) -> Text {
    "rows {@first_row} and {@row} give tag {@tag.hex(16)} to different runners"
  }
}

// The tag that was to be replaced gives no runner.
pub data UnknownTag { tag: Tag }

UnknownTag is Shown {
  fn text(self) -> Text { "no runner has tag {@tag.hex(16)}" }
}

// The spare that was to replace a tag already gives this runner.
pub data SpareInUse { spare: Tag, runner: Runner }

SpareInUse is Shown {
  fn text(self) -> Text { "spare tag {@spare.hex(16)} is in use by runner {@runner}" }
}

// Why `load` refused some bytes: `:not_a_saved_table`, `:unknown_version(number)` or `:damaged`.
pub type LoadError = snapshot.LoadError

// Makes an empty table that will be at most nine-tenths full when it holds `capacity` tags. This is
// all the memory it will ever use. The seed decides which tags share buckets.
pub fn TagTable.new(capacity: Size, seed: u64 = 0) -> TagTable {
  require capacity <= max_capacity
  claim never panics
  claim result.size == 0 and every tag: Tag { result.get(tag) is none }
  claim result.is_sized_for(capacity)

  TagTable.with_slots(sizes.slots_for(capacity), seed)
}

fn TagTable.with_slots(slots: SlotCount, seed: u64) -> TagTable {
  claim result.is_blank()

  TagTable { buckets: Buckets(slots, seed), stash: Bucket.new(), slots, seed, size: 0 }
}

// Makes the table that inserting these rows in order would give. A row may repeat an earlier one
// exactly. The first that gives a tag to a second runner, or finds no room, fails the call.
pub fn TagTable.from_start_list(rows: [Row], capacity: Size, seed: u64 = 0) -> TagTable
    fails Conflict | Full {
  require capacity <= max_capacity
  claim never panics
  claim terminates
  claim if succeeds { result.holds_just(rows) and result.is_sized_for(capacity) }

  claim if fails Conflict(conflict) { conflict.is_first_in(rows) }
  claim if fails Full(full) {
    any at in sure_to_fit..rows.size {
      is_first_row_of(rows, full.tag, at) and rows_agree(rows[..at])
    }
  }

  var tags = TagTable(capacity, seed)
  for at, row in rows {
    invariant tags.holds_just(rows[..at]) and tags.size <= at and tags.is_sized_for(capacity)

    if tags.get(row.tag) is some(runner) and runner != row.runner {
      first_row = rows.find_where(other => other.tag == row.tag) else panic("this row has the tag")
      fail Conflict { tag: row.tag, first_row, row: at }
    }

    tags.insert(row.tag, row.runner)
  }

  tags
}

// How many tags the buckets would hold if every slot were used. It doesn't count the stash, or the
// few slots that round off a large table's last buckets.
pub fn TagTable.slot_count(self) -> Int { @slots }

// Returns the runner who has this tag, or none for a stray.
pub inline fn TagTable.get(self, tag: Tag) -> Runner? {
  claim never allocates
  claim never panics
  claim terminates
  claim result == runner_in(@stash, @buckets, tag)

  // It searches the stash and two homes, however full the table is. A large table's homes are
  // searched again if another tag there has the same check.
  claim Bucket.matches.calls.size <= 3, bucket.runner_in_either.calls.size <= 1
  claim CompactBucket.candidates.calls.size <= 4

  if @stashed(tag) is some(slot) { return @stash.entry(slot).runner }
  @buckets.get(tag)
}

// Looks up a whole pack of tags, and sets `runners[i]` to `get(tags[i])`. For a dozen tags or
// more, this is faster than calling `get` for each, most of all in a large table, where it waits
// for many buckets at once.
pub fn TagTable.get_pack(self, tags: [Tag], edit runners: [Runner?]) {
  require runners.size == tags.size
  claim never allocates
  claim never panics
  claim terminates
  claim every at, tag in tags { runners[at] == @get(tag) }

  @buckets.get_pack(tags, edit runners)
  if @stash.size == 0 { return }
  for at, tag in tags {
    if @stash.find(tag) is some(slot) { runners[at] = @stash.entry(slot).runner }
  }
}

// Gives a tag to a runner, in place of any runner who had it. Only a new tag can be refused, and
// then the table is left as it was.
pub inline fn TagTable.insert(edit self, tag: Tag, runner: Runner) fails Full {
  claim never allocates
  claim never panics
  claim terminates
  claim if succeeds {
    @get(tag) == runner and @size == old @size + Int(old @get(tag) is none)
  }

  // No other tag is lost, added or given another runner, however many have to move.
  claim every other: Tag { other == tag or @get(other) == (old self).get(other) }

  claim if fails { identical(self, old self) }
  claim if fails { @get(tag) is none and @size >= sure_to_fit }
  claim if fails { @buckets.has_full_homes(tag) and not @stash.has_room() }

  entry = Entry { tag, runner }
  if @stashed(tag) is some(slot) {
    @stash.set(slot, entry)
    return
  }

  match @buckets.put(entry) {
    :added => {}
    :replaced => return
    :no_room => if not add_to_stash(edit @stash, edit @buckets, entry) { fail Full { tag } }
  }

  @size += 1
}

// Takes a tag out and returns its runner, or returns none if it wasn't there.
pub fn TagTable.remove(edit self, tag: Tag) -> Runner? {
  claim never allocates
  claim never panics
  claim terminates
  claim result == old @get(tag)
  claim @get(tag) is none and @size == old @size - Int(result is not none)
  claim every other: Tag { other == tag or @get(other) == (old self).get(other) }
  claim if result is none { identical(self, old self) }

  @take_out(tag)?.runner
}

// Takes a lost tag out, gives the spare to its runner, and returns that runner. The table is then
// just as `remove` and `insert` would leave it. A refusal changes nothing, so if the spare finds no
// room, the runner keeps the lost tag.
pub fn TagTable.replace(edit self, lost: Tag, spare: Tag) -> Runner
    fails UnknownTag | SpareInUse | Full {
  spec was = old self

  claim never allocates
  claim never panics
  claim terminates
  claim if succeeds {
    was.get(lost) == result and @get(spare) == result and @get(lost) is none
  }

  claim @size == was.size

  // Nobody goes untimed: no other tag changes, a spare is never taken from a runner, and a refusal
  // doesn't cost a runner the tag that they had.
  claim every other: Tag {
    other == lost or other == spare or @get(other) == was.get(other)
  }

  claim if was.get(spare) is some(runner) { @get(spare) == runner }
  claim if fails { identical(self, was) }

  claim (fails UnknownTag(_)) == (was.get(lost) is none)
  claim (fails SpareInUse(_)) == (was.get(lost) is not none and was.get(spare) is not none)
  claim if fails UnknownTag(unknown) { unknown.tag == lost }
  claim if fails SpareInUse(used) { used.spare == spare and was.get(spare) == used.runner }
  claim if fails Full(full) {
    full.tag == spare and @size > sure_to_fit and not @stash.has_room()
  }

  claim if fails Full(_) { @buckets.has_full_homes(spare) }

  // A box that still makes two calls stays in step, and has no more room for the spare.
  claim if succeeds {
    was.after_two_calls(lost, spare) is some(other) and identical(self, other)
  }

  claim if fails Full(_) { was.after_two_calls(lost, spare) is none }

  // If the lost tag is unknown as well, that's the slip to report.
  if @get(spare) is some(runner) and @get(lost) is not none { fail SpareInUse { spare, runner } }

  // The removal comes first, since it may be what makes room for the spare.
  removal = @take_out(lost) else fail UnknownTag { tag: lost }
  @insert(spare, removal.runner) catch full {
    // The stash is still full, so the lost tag came from a bucket.
    entry = Entry { tag: lost, runner: removal.runner }
    prove @buckets.is_removal_from(was.buckets, removal.place, entry)
    proof buckets.homes_were_full(@buckets, was.buckets, removal.place, entry, spare)
    @buckets.put_back(removal.place, entry)
    prove identical(@buckets, was.buckets)
    @size += 1
    fail full
  }

  removal.runner
}

// Returns a new table with the same tags and runners, and leaves this one as it is. Use a larger
// capacity to grow, or another seed to separate tags that crowd the same buckets.
pub fn TagTable.rebuilt(self, capacity: Size, seed: u64) -> TagTable fails Full {
  require capacity <= max_capacity
  claim never panics
  claim terminates
  claim if succeeds {
    result.size == @size and every tag: Tag { result.get(tag) == @get(tag) }
  }

  claim if succeeds { result.is_sized_for(capacity) }
  claim if fails { @size > sure_to_fit }

  var fresh = TagTable(capacity, seed)
  @each_entry((rank, entry) => {
    invariant fresh.is_sized_for(capacity) and fresh.has_first_of(self, rank)

    fresh.insert(entry.tag, entry.runner)
  })

  fresh
}

// Lists every tag that's present, with its runner, in ascending order of tag.
pub fn TagTable.list(self) -> List<Row> {
  claim never panics
  claim terminates
  claim @holds_just(result) and result.size == @size
  claim every at in 1..result.size { result[at - 1].tag < result[at].tag }

  @entries().sorted_by(row => row.tag)
}

// Returns the bytes from which `load` makes this table again, on any machine.
pub fn TagTable.save(self) -> List<u8> {
  claim never panics
  claim terminates

  @to_snapshot().encode()
}

// Makes the table that was saved as these bytes. It answers every later call as the original would,
// refusals included.
pub fn TagTable.load(bytes: [u8]) -> TagTable fails LoadError {
  claim never panics
  claim terminates
  claim if fails problem { problem == snapshot.first_problem(bytes) }

  TagTable.from_snapshot(Snapshot.decode(bytes)) else fail :damaged
}

// A plain search of the stash and the tag's two buckets, slot by slot.
spec fn runner_in(stash: Bucket, buckets: Buckets, tag: Tag) -> Runner? {
  stash.runner_of(tag) else buckets.runner_of(tag)
}

// This many tags would fill at most nine-tenths of its slots. The numbers are SPEC.md's, and aren't
// taken from sizes.stet, which they check.
spec fn TagTable.is_sized_for(self, capacity: Size) -> Bool { 10 * capacity <= 9 * @slot_count() }
