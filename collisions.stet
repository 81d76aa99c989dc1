// Two proofs that lead to one root can only disagree about a node if they hold a SHA-256 collision.
// None of this is compiled.

import ./hashing { node_hash }
import ./levels { Level, parting_level, has_sibling }
import ./paths { Proof }

// Whether these are different children with the same hash.
pub spec fn collide(left: [u8], right: [u8], other_left: [u8], other_right: [u8]) -> Bool {
  (left != other_left or right != other_right)
    and node_hash(left, right) == node_hash(other_left, other_right)
}

// Whether two proofs have different children for some node, and yet the same hash.
pub spec fn paths_collide(a: Proof, b: Proof) -> Bool {
  opaque
  any level in 0..64 { collide_at(a, b, level) }
}

spec fn collide_at(a: Proof, b: Proof, level: Level) -> Bool {
  share_parent(a, b, level)
    and collide(
      a.child(level, false),
      a.child(level, true),
      b.child(level, false),
      b.child(level, true),
    )
}

// Whether both climb through one node that has two children at this level.
pub spec fn share_parent(a: Proof, b: Proof, level: Level) -> Bool {
  a.is_well_formed()
    and b.is_well_formed()
    and a.tree_size == b.tree_size
    and parting_level(a.index, b.index) <= level
    and has_sibling(a.index, a.tree_size, level)
}

pub proof fn disagreeing_needs_a_collision(a: Proof, b: Proof, level: Level, is_right: Bool) {
  require share_parent(a, b, level) and a.root() == b.root()
  claim a.child(level, is_right) == b.child(level, is_right) or paths_collide(a, b)

  if a.child(level, is_right) != b.child(level, is_right) {
    levels.same_parent(a.index, b.index, a.tree_size, level)
    parent_of_children(a, level)
    parent_of_children(b, level)

    // Either these children collide, or the difference goes on up.
    if a.ancestor(level + 1) != b.ancestor(level + 1) { ancestors_collide(a, b, level + 1) }
  }
}

proof fn ancestors_collide(a: Proof, b: Proof, level: Int) {
  require a.is_well_formed() and b.is_well_formed() and a.tree_size == b.tree_size
  require 0 <= level <= 64 and parting_level(a.index, b.index) < level
  require a.root() == b.root() and a.ancestor(level) != b.ancestor(level)
  claim paths_collide(a, b)
  decreases 64 - level

  if level < 64 {
    levels.same_parent(a.index, b.index, a.tree_size, level)
    parent_of_children(a, level)
    parent_of_children(b, level)

    // Either these children collide, or the difference goes on up.
    if a.ancestor(level + 1) != b.ancestor(level + 1) { ancestors_collide(a, b, level + 1) }
  }
}

proof fn parent_of_children(proof: Proof, level: Level) {
  require proof.is_well_formed()
  claim proof.child(level, levels.is_right_child(proof.index, level)) == proof.ancestor(level)
  claim proof.ancestor(level + 1)
    == if has_sibling(proof.index, proof.tree_size, level) {
      node_hash(proof.child(level, false), proof.child(level, true))
    } else {
      proof.ancestor(level)
    }

  proof.climbing_step(level)
}
