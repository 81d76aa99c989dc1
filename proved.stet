// Laws that relate a proof's verdict to the log itself. This file is only here for its proofs.
// batch.tests has the same laws for a batch.

import ./hashing { node_hash }
import ./inclusion { Hash, Proof, verify }
import ./rfc9162 { audit_path_length, implied_root, is_audit_path, split, tree_hash }

// In these laws, the history can be any table of roots.
pub type Heads = Map<u64, Hash>

pub proof fn honest_proof_is_accepted(proof: Proof, heads: Heads, leaves: [Hash]) {
  require is_about(proof, leaves, heads)
  require proof.leaf_hash == leaves[proof.index] and is_audit_path(proof.path, proof.index, leaves)
  claim verify(proof, size => heads.get(size)) is :included

  audit_path_leads_to_root(proof.index, leaves, proof.path)
}

// To have an entry accepted at an index where the log doesn't have it, you have to break SHA-256.
pub proof fn forgery_needs_a_collision(proof: Proof, heads: Heads, leaves: [Hash]) {
  require is_about(proof, leaves, heads) and proof.leaf_hash != leaves[proof.index]
  claim if verify(proof, size => heads.get(size)) is :included {
    has_collision(proof.index, leaves, proof.leaf_hash, proof.path)
  }

  other_leaf_collides(proof.index, leaves, proof.leaf_hash, proof.path)
}

// Whether the proof is for an index in this log, and the history has the log's true root.
pub spec fn is_about(proof: Proof, leaves: [Hash], heads: Heads) -> Bool {
  proof.index < proof.tree_size
    and proof.tree_size == leaves.size
    and heads.get(proof.tree_size) is some(root)
    and root == tree_hash(leaves)
}

// Whether some node on the path has other children than the log's node there, but the same hash.
pub spec fn has_collision(index: u64, leaves: [Hash], leaf: Hash, path: [Hash]) -> Bool {
  require index < leaves.size <= u64.max_value()
  decreases leaves.size

  if leaves.size == 1 or path.size == 0 { return false }
  size = u64(leaves.size)
  left = split(size)
  sibling: [u8] = path[path.size - 1]
  below = path[..path.size - 1]
  real_left = tree_hash(leaves[..left])
  real_right = tree_hash(leaves[left..])
  if index < left {
    collide(implied_root(index, left, leaf, below), sibling, real_left, real_right)
      or has_collision(index, leaves[..left], leaf, below)
  } else {
    collide(sibling, implied_root(index - left, size - left, leaf, below), real_left, real_right)
      or has_collision(index - left, leaves[left..], leaf, below)
  }
}

spec fn collide(left: [u8], right: [u8], other_left: [u8], other_right: [u8]) -> Bool {
  (left != other_left or right != other_right)
    and node_hash(left, right) == node_hash(other_left, other_right)
}

proof fn audit_path_leads_to_root(index: u64, leaves: [Hash], path: [Hash]) {
  require index < leaves.size <= u64.max_value() and is_audit_path(path, index, leaves)
  claim path.size == audit_path_length(index, u64(leaves.size))
  claim implied_root(index, u64(leaves.size), leaves[index], path) == tree_hash(leaves)
  decreases leaves.size

  if leaves.size > 1 {
    left = split(u64(leaves.size))
    if index < left {
      audit_path_leads_to_root(index, leaves[..left], path[..path.size - 1])
    } else {
      audit_path_leads_to_root(index - left, leaves[left..], path[..path.size - 1])
    }
  }
}

proof fn other_leaf_collides(index: u64, leaves: [Hash], leaf: Hash, path: [Hash]) {
  require index < leaves.size <= u64.max_value() and leaf != leaves[index]
  claim if path.size == audit_path_length(index, u64(leaves.size))
      and implied_root(index, u64(leaves.size), leaf, path) == tree_hash(leaves) {
    has_collision(index, leaves, leaf, path)
  }

  decreases leaves.size

  if leaves.size > 1 and path.size > 0 {
    left = split(u64(leaves.size))
    if index < left {
      other_leaf_collides(index, leaves[..left], leaf, path[..path.size - 1])
    } else {
      other_leaf_collides(index - left, leaves[left..], leaf, path[..path.size - 1])
    }
  }
}
