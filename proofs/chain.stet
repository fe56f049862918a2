// Why a chain never passes through a bucket twice, though the search doesn't test for that: each
// node on it is the first in the tree to have its bucket.

part of chain

// The bucket that a node stands for, in a tree with no limit on its size.
spec fn bucket_at<B: Searchable>(buckets: B, homes: (Size, Size), node: Int) -> Size {
  decreases max(node, 0)

  if node < root_count {
    return if node == 0 { homes.0 } else { homes.1 }
  }

  slots = buckets.slots_per_bucket()
  parent = bucket_at(buckets, homes, (node - root_count) / slots)
  buckets.destination(Place { bucket: parent, slot: (node - root_count) % slots })
}

// How many nodes are at most this many moves from a root.
spec fn nodes_within(moves: Int, slots: Int) -> Int {
  if moves <= 0 { root_count } else { root_count + slots * nodes_within(moves - 1, slots) }
}

// The first `count` nodes are full buckets, and the tree holds those that it has room for.
spec fn has_searched<B: Searchable>(
  buckets: B,
  homes: (Size, Size),
  tree: [Size],
  count: Int,
) -> Bool {
  every node in 0..count {
    at = bucket_at(buckets, homes, node)
    buckets.is_full(at) and (node >= tree.size or tree[node] == at)
  }
}

spec fn is_first_visit<B: Searchable>(buckets: B, homes: (Size, Size), node: Int) -> Bool {
  every earlier in 0..node {
    bucket_at(buckets, homes, earlier) != bucket_at(buckets, homes, node)
  }
}

proof fn child_is_a_destination<B: Searchable>(
  buckets: B,
  homes: (Size, Size),
  node: Int,
  slot: Int,
) {
  require node >= 0, 0 <= slot < buckets.slots_per_bucket()
  claim bucket_at(buckets, homes, root_count + node * buckets.slots_per_bucket() + slot)
    == buckets.destination(Place { bucket: bucket_at(buckets, homes, node), slot })
}

// If an earlier node had the parent's bucket, then an earlier child would have this node's.
proof fn parent_is_first_visit<B: Searchable>(buckets: B, homes: (Size, Size), node: Int) {
  spec parent = (node - root_count) / buckets.slots_per_bucket()

  require node >= root_count, is_first_visit(buckets, homes, node)

  claim is_first_visit(buckets, homes, parent)

  slot = (node - root_count) % buckets.slots_per_bucket()
  prove every earlier in 0..parent {
    bucket_at(buckets, homes, earlier) != bucket_at(buckets, homes, parent)
  } by {
    child_is_a_destination(buckets, homes, earlier, slot)
  }
}
