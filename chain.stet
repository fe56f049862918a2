// Makes room for a tag whose homes are both full, by moving a few entries to their other homes.
//
// The search only reads. Nothing moves until a whole chain has been found, so a search that fails
// has nothing to undo.

import ./bucket { Bucket, Entry, Place, slot_count }
import ./placement { Placement }

const max_moves = 4

// The search is over a tree of full buckets. Its two roots are the new tag's homes, and a node's
// children are the other homes of its five entries. This counts its first `max_moves` levels.
const root_count = 2
const node_count = 2 + 10 + 50 + 250

// The entry at `moves[0]` goes to the bucket `end`, which has room. Each later one takes the place
// of the one before it, and the last is in a home of the new tag.
pub type Chain { moves: [Place; max_moves], pub readonly size: Size, end: Size }
  where size <= max_moves

// Returns a shortest chain that frees a slot in one of these homes, which must both be full.
//
// The search keeps no set of visited buckets. A chain that passed through a bucket twice would move
// the wrong entry, but it has a shortcut, and a breadth-first search finds that first.
pub fn find(buckets: [Bucket], placement: Placement, homes: (Size, Size)) -> Chain? {
  require buckets.size >= placement.bucket_count()

  // The tree is stored level by level, as a heap is, so a node needs no link to its parent.
  var tree: [Size; node_count] = [0; node_count]
  (tree[0], tree[1]) = homes
  for node in 0..node_count {
    from = tree[node]

    // Asking for all five children before reading any lets their cache misses overlap.
    var children: [Size; slot_count] = [0; slot_count]
    for slot in 0..slot_count {
      children[slot] = placement.other_home(buckets[from].tags[slot], from)
      buckets.prefetch(children[slot])
    }

    for slot, to in children {
      child = root_count + node * slot_count + slot
      if buckets[to].has_room() { return trace_back(tree, child, to) }
      if child < node_count { tree[child] = to }
    }
  }

  none
}

// Follows the tree from `leaf`, the node for the bucket `end`, up to its root.
fn trace_back(tree: [Size], leaf: Size, end: Size) -> Chain {
  var chain = Chain { moves: [Place { bucket: 0, slot: 0 }; max_moves], size: 0, end }
  var node = leaf
  while node >= root_count {
    parent = (node - root_count) / slot_count
    chain.moves[chain.size] = Place { bucket: tree[parent], slot: (node - root_count) % slot_count }
    chain.size += 1
    node = parent
  }

  chain
}

// Stores the entry that the chain was found for. The buckets mustn't have changed since the search.
pub fn Chain.apply(self, edit buckets: [Bucket], entry: Entry) {
  var carried = entry
  for place in reverse @moves[..@size] {
    displaced = buckets[place.bucket].entry(place.slot)
    buckets[place.bucket].set(place.slot, carried)
    carried = displaced
  }

  buckets[@end].push(carried)
}
