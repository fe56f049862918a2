// Makes room for a tag whose homes are both full, by moving a few entries to their other homes.
//
// The search only reads. Nothing moves until a whole chain has been found, so a search that fails
// has nothing to undo.

const max_moves = 4

// The search is over a tree of full buckets. Its two roots are the new tag's homes, and a node's
// children are the other homes of its entries. This counts its first `max_moves` levels.
const root_count = 2
const max_nodes = 2 + 12 + 72 + 432
const max_slots = 6

// Where an entry is, in a list of buckets.
pub data Place { bucket: Size, slot: Size }

// What the search has to know about a list of buckets.
pub trait Searchable {
  slots_per_bucket(self) -> Int
  has_room(self, at: Size) -> Bool
  prefetch(self, at: Size)

  // Where the entry at this place would go if it were moved.
  other_home(self, place: Place) -> Size
}

// The entry at `moves[0]` goes to the bucket `end`, which has room. Each later one takes the place
// of the one before it, and the last is in a home of the new tag.
pub type Chain {
  pub readonly moves: [Place; max_moves],
  pub readonly size: Size,
  pub readonly end: Size,
} where size <= max_moves

// Returns a shortest chain that frees a slot in one of these homes, which must both be full.
//
// The search keeps no set of visited buckets. A chain that passed through a bucket twice would move
// the wrong entry, but it has a shortcut, and a breadth-first search finds that first.
pub fn find<B: Searchable>(buckets: B, homes: (Size, Size)) -> Chain? {
  // One move is nearly always enough, and it isn't worth clearing a whole tree for that.
  var roots: [Size; root_count] = [0; root_count]
  if search(buckets, homes, edit roots) is some(chain) { return chain }

  slots = buckets.slots_per_bucket()
  var tree: [Size; max_nodes] = [0; max_nodes]
  search(buckets, homes, edit tree[..root_count * (1 + slots * (1 + slots * (1 + slots)))])
}

// Searches as far as the tree has room for. It's stored level by level, as a heap is, so a node
// needs no link to its parent.
inline fn search<B: Searchable>(buckets: B, homes: (Size, Size), edit tree: [Size]) -> Chain? {
  (slots, node_count) = (buckets.slots_per_bucket(), tree.size)
  (tree[0], tree[1]) = homes
  for node in 0..node_count {
    // Asking for all the children before reading any lets their cache misses overlap.
    var children: [Size; max_slots] = [0; max_slots]
    for slot in 0..slots {
      children[slot] = buckets.other_home(Place { bucket: tree[node], slot })
      buckets.prefetch(children[slot])
    }

    for slot in 0..slots {
      (child, to) = (root_count + node * slots + slot, children[slot])
      if buckets.has_room(to) { return trace_back(tree, slots, child, to) }
      if child < node_count { tree[child] = to }
    }
  }

  none
}

// Follows the tree from `leaf`, the node for the bucket `end`, up to its root.
inline fn trace_back(tree: [Size], slots: Int, leaf: Size, end: Size) -> Chain {
  var chain = Chain { moves: [Place { bucket: 0, slot: 0 }; max_moves], size: 0, end }
  var node = leaf
  while node >= root_count {
    parent = (node - root_count) / slots
    chain.moves[chain.size] = Place { bucket: tree[parent], slot: (node - root_count) % slots }
    chain.size += 1
    node = parent
  }

  chain
}
