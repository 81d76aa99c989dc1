// Remembers interior nodes, so that the proofs which share one hash it once.
//
// A node is found by the hashes of both its children, and never by its place alone. So the cache
// only ever gives what hashing would, and a forged sibling can't leak into another proof.
//
// Proofs that are climbed in order of index pass through each node in one unbroken run, whatever
// their tree sizes. So each level keeps just the node that they're passing through now. A Map of
// all the nodes would cost more than the hashing that it saved.

import ./hashing { Hash, hash_children, node_hash, same_hash }
import ./levels { has_sibling, height, is_right_child }
import ./paths { Proof }

// There's a slot for the parent of each level.
pub type NodeCache { slots: List<Slot> } where slots.size == 64

// The versions of the node at one position in a level. There's usually just one. Others come from
// forged proofs, and from trees of different sizes that end under this node.
type Slot {
  position: u64 = 0,
  first: Node? = none,
  others: Map<(Hash, Hash), Node> = Map(),
  hashed: Int = 0,  // The tests read this, since nothing else shows that a hash was saved.
}
  claim every children, node in @others { node.left == children.0 and node.right == children.1 }

type Node { left: Hash, right: Hash, hash: Hash }
  claim @hash == node_hash(@left, @right)

pub fn NodeCache.new() -> NodeCache { NodeCache { slots: List.filled(64, Slot {}) } }

// Returns the node that a proof reaches at each level, from its leaf to its root.
pub fn NodeCache.climb(edit self, proof: Proof) -> List<Hash> {
  proved require proof.is_well_formed()
  claim proof.has_ancestors(result) and result[result.size - 1] == proof.root()

  var ancestors = List<Hash>(), node = proof.leaf_hash, used = 0
  ancestors.reserve(height(proof.tree_size) + 1)
  for level in 0..height(proof.tree_size) {
    invariant used == proof.siblings_below(level) and node == proof.ancestor(level)
    invariant ancestors.size == level and every i in 0..level { ancestors[i] == proof.ancestor(i) }

    ancestors.push(node)
    proof proof.climbing_step(level)
    if has_sibling(proof.index, proof.tree_size, level) {
      sibling = proof.path[used]
      used += 1
      position = (proof.index >> level) / 2
      node = if is_right_child(proof.index, level) {
        @slots[level].parent(position, sibling, node)
      } else {
        @slots[level].parent(position, node, sibling)
      }
    }
  }

  proof levels.top_is_whole_tree(proof.index, proof.tree_size)
  ancestors.push(node)
  ancestors
}

fn Slot.parent(edit self, position: u64, left: Hash, right: Hash) -> Hash {
  claim result == node_hash(left, right)

  if position == @position and @first is some(first) {
    if same_hash(first.left, left) and same_hash(first.right, right) { return first.hash }
    return @others.get_or_insert_by((left, right), () => hash_node(left, right, edit @hashed)).hash
  }

  node = hash_node(left, right, edit @hashed)
  @position = position
  @first = node
  @others.clear()
  node.hash
}

fn hash_node(left: Hash, right: Hash, edit hashed: Int) -> Node {
  hashed.increment_capped()
  Node { left, right, hash: hash_children(left, right) }
}
