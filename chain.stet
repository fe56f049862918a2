// Makes room for a tag whose homes are both full, by moving a few entries to their other homes.
//
// The search only reads. Nothing moves until a whole chain has been found, so a search that fails
// has nothing to undo.

part proofs/chain

import ./types { Place, SlotsPerBucket, max_slots }

const max_moves = 4

// The search is over a tree of full buckets. Its two roots are the new tag's homes, and a node's
// children are the other homes of its entries.
const root_count = 2

// This is `tree_size(max_slots)`, but an array's size can't come from a call. That function's claim
// fails if the two ever differ.
const max_nodes = 518

// What the search has to know about a list of buckets.
pub trait Searchable {
  // It includes the empty buckets that pad a tiny table's list.
  padded_count(self) -> Size
  slots_per_bucket(self) -> SlotsPerBucket

  has_room(self, at: Size) -> Bool
    require at < @padded_count()
    claim result == not @is_full(at)

  prefetch(self, at: Size)
    require at < @padded_count()

  // Where the entry at this place would go if it were moved.
  other_home(self, place: Place) -> Size
    require place.bucket < @padded_count(), place.slot < @slots_per_bucket()
    claim result < @padded_count()
    claim result == @destination(place)

  // The same answers for contracts and claims to use, which are defined for any numbers.
  is_full(self, at: Int) -> Bool
  spec destination(self, place: Place) -> Size
}

// The entry at `moves[0]` goes to the bucket `end`, which has room. Each later one takes the place
// of the one before it, and the last is in a home of the new tag.
pub type Chain {
  pub readonly moves: [Place; max_moves],
  pub readonly size: Size,
  pub readonly end: Size,
} where size <= max_moves

// Returns a shortest chain that frees a slot in one of these homes, which must both be full.
//
// The search keeps no set of visited buckets. A chain that passed through a bucket twice would move
// the wrong entry, but it has a shortcut, and a breadth-first search finds that first.
//
// If this were `pub`, its guards would have to be proved for any Searchable that might be written.
internal fn find<B: Searchable>(buckets: B, homes: (Size, Size)) -> Chain? {
  require buckets.is_full(homes.0), buckets.is_full(homes.1)
  claim never panics
  claim if result is some(found) { found.makes_room(buckets, homes) }

  // One move is nearly always enough, and it isn't worth clearing a whole tree for that.
  var roots: [Size; root_count] = [0; root_count]
  if search(buckets, homes, edit roots) is some(chain) { return chain }

  var tree: [Size; max_nodes] = [0; max_nodes]
  search(buckets, homes, edit tree[..tree_size(buckets.slots_per_bucket())])
}

// How many nodes are in the tree's first `max_moves` levels.
fn tree_size(slots: SlotsPerBucket) -> Size {
  claim result <= max_nodes and (result == max_nodes) == (slots == max_slots)

  tree_sizes[slots]
}

// These are worked out at build time, so that the `require` lines below run no loop.
const tree_sizes: List<Size> = List.filled_by(max_slots + 1, slots => {
  var nodes = 0
  for _ in 0..max_moves { nodes = root_count + slots * nodes }
  nodes
})

// Searches as far as the tree has room for. It's stored level by level, as a heap is, so a node
// needs no link to its parent.
inline fn search<B: Searchable>(buckets: B, homes: (Size, Size), edit tree: [Size]) -> Chain? {
  require buckets.is_full(homes.0), buckets.is_full(homes.1)
  require root_count <= tree.size <= tree_size(buckets.slots_per_bucket())
  claim never panics
  claim if result is some(found) { found.makes_room(buckets, homes) }

  (slots, node_count) = (buckets.slots_per_bucket(), tree.size)
  (tree[0], tree[1]) = homes
  for node in 0..node_count {
    // The children of the earlier nodes are all full.
    invariant has_searched(buckets, homes, tree, root_count + node * slots)

    // Asking for all the children before reading any lets their cache misses overlap.
    var children: [Size; max_slots] = [0; max_slots]
    for slot in 0..slots {
      invariant every done in 0..slot {
        children[done] == buckets.destination(Place { bucket: tree[node], slot: done })
      }

      children[slot] = buckets.other_home(Place { bucket: tree[node], slot })
      buckets.prefetch(children[slot])
    }

    for slot in 0..slots {
      invariant has_searched(buckets, homes, tree, root_count + node * slots + slot)

      (child, to) = (root_count + node * slots + slot, children[slot])
      proof child_is_a_destination(buckets, homes, node, slot)  // So that node stands for `to`.
      if buckets.has_room(to) { return trace_back(buckets, tree, child, to) }
      if child < node_count { tree[child] = to }
    }
  }

  none
}

// Follows the tree from `leaf`, the node for the bucket `end`, up to its root.
inline fn trace_back<B: Searchable>(buckets: B, tree: [Size], leaf: Size, end: Size) -> Chain {
  spec homes = (tree[0], tree[1])
  spec is_found = has_searched(buckets, homes, tree, leaf)
    and end == bucket_at(buckets, homes, leaf)
    and not buckets.is_full(end)

  require root_count <= tree.size <= tree_size(buckets.slots_per_bucket())
  require root_count <= leaf < root_count + tree.size * buckets.slots_per_bucket()
  claim never panics
  claim if is_found { result.makes_room(buckets, homes) }

  slots = buckets.slots_per_bucket()
  var chain = Chain { moves: [Place { bucket: 0, slot: 0 }; max_moves], size: 0, end }
  var node = leaf
  while node >= root_count {
    invariant 0 <= node <= leaf and node < nodes_within(max_moves - chain.size, slots)
    invariant if is_found { chain.is_sound(buckets) }
    invariant if is_found { chain.bucket(chain.size) == bucket_at(buckets, homes, node) }

    // The search met this bucket here first, and met the rest of the chain later.
    invariant if is_found { is_first_visit(buckets, homes, node) }
    invariant if is_found {
      every step in 0..chain.size {
        every earlier in 0..node + 1 { bucket_at(buckets, homes, earlier) != chain.bucket(step) }
      }
    }

    proof if is_found { parent_is_first_visit(buckets, homes, node) }
    parent = (node - root_count) / slots
    chain.moves[chain.size] = Place { bucket: tree[parent], slot: (node - root_count) % slots }
    chain.size += 1
    node = parent
  }

  chain
}

// The chain's buckets, counted from its end.
pub spec fn Chain.bucket(self, step: Int) -> Int {
  if 1 <= step <= @size { @moves[step - 1].bucket } else { @end }
}

// Each move takes an entry from a full bucket to its other home, and no bucket comes up twice.
pub spec fn Chain.is_sound<B: Searchable>(self, buckets: B) -> Bool {
  @end < buckets.padded_count() and not buckets.is_full(@end) and every step in 0..@size {
    from = @moves[step]
    buckets.is_full(from.bucket)
      and from.slot < buckets.slots_per_bucket()
      and buckets.destination(from) == @bucket(step)
      and every other in 0..step { @moves[other].bucket != from.bucket }
  }
}

pub spec fn Chain.makes_room<B: Searchable>(self, buckets: B, homes: (Size, Size)) -> Bool {
  @is_sound(buckets) and @size > 0 and (@bucket(@size) == homes.0 or @bucket(@size) == homes.1)
}
