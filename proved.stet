// Laws that relate a batch to single proofs, and to the log itself. This file is only here for its
// proofs.

import ./collisions { collide }
import ./hashing { std_follows_fips }
import ./inclusion { Hash, Outcome, Proof, verify, verify_batch }
import ./rfc9162 { audit_path_length, implied_root, is_audit_path, split, tree_hash }

// In these laws, the history can be any table of roots, and the other proofs anything at all.
pub type Heads = Map<u64, Hash>

pub proof fn batch_equals_alone(proofs: [Proof], at: Size, heads: Heads) {
  require at < proofs.size
  claim if std_follows_fips() {
    verify_batch(proofs, size => heads.get(size))[at].verdict
      == verify(proofs[at], size => heads.get(size))
  }
}

pub proof fn honest_proof_is_accepted(proof: Proof, heads: Heads, leaves: [Hash]) {
  require is_about(proof, leaves, heads)
  require proof.leaf_hash == leaves[proof.index] and is_audit_path(proof.path, proof.index, leaves)
  claim verify(proof, size => heads.get(size)) is :included

  audit_path_leads_to_root(proof.index, leaves, proof.path)
}

// Nothing else in a batch can make an honest proof fail, or have one of its siblings blamed.
pub proof fn honest_proof_is_accepted_in_a_batch(
  proofs: [Proof],
  at: Size,
  heads: Heads,
  leaves: [Hash],
) {
  require at < proofs.size and is_about(proofs[at], leaves, heads)
  require proofs[at].leaf_hash == leaves[proofs[at].index]
  require is_audit_path(proofs[at].path, proofs[at].index, leaves)
  claim if std_follows_fips() {
    verify_batch(proofs, size => heads.get(size))[at]
      is Outcome { verdict: :included, wrong_sibling: none }
  }

  audit_path_leads_to_root(proofs[at].index, leaves, proofs[at].path)
}

// To have an entry accepted at an index where the log doesn't have it, you have to break SHA-256.
pub proof fn forgery_needs_a_collision(proof: Proof, heads: Heads, leaves: [Hash]) {
  require is_about(proof, leaves, heads) and proof.leaf_hash != leaves[proof.index]
  claim if verify(proof, size => heads.get(size)) is :included {
    has_collision(proof.index, leaves, proof.leaf_hash, proof.path)
  }

  other_leaf_collides(proof.index, leaves, proof.leaf_hash, proof.path)
}

// Nothing else in a batch can help with that.
pub proof fn forgery_in_a_batch_needs_a_collision(
  proofs: [Proof],
  at: Size,
  heads: Heads,
  leaves: [Hash],
) {
  require at < proofs.size and is_about(proofs[at], leaves, heads)
  require proofs[at].leaf_hash != leaves[proofs[at].index]
  claim if std_follows_fips()
      and verify_batch(proofs, size => heads.get(size))[at].verdict is :included {
    has_collision(proofs[at].index, leaves, proofs[at].leaf_hash, proofs[at].path)
  }

  other_leaf_collides(proofs[at].index, leaves, proofs[at].leaf_hash, proofs[at].path)
}

// Whether the proof is for an index in this log, and the history has the log's true root.
pub spec fn is_about(proof: Proof, leaves: [Hash], heads: Heads) -> Bool {
  proof.index < proof.tree_size
    and proof.tree_size == leaves.size
    and heads.get(proof.tree_size) is some(root)
    and root == tree_hash(leaves)
}

// Whether some node on the path has other children than the log's node there, but the same hash.
pub spec fn has_collision(index: u64, leaves: [Hash], leaf: Hash, path: [Hash]) -> Bool {
  require index < leaves.size <= u64.max_value()
  decreases leaves.size

  if leaves.size == 1 or path.size == 0 { return false }
  size = u64(leaves.size)
  left = split(size)
  sibling: [u8] = path[path.size - 1]
  below = path[..path.size - 1]
  real_left = tree_hash(leaves[..left])
  real_right = tree_hash(leaves[left..])
  if index < left {
    collide(implied_root(index, left, leaf, below), sibling, real_left, real_right)
      or has_collision(index, leaves[..left], leaf, below)
  } else {
    collide(sibling, implied_root(index - left, size - left, leaf, below), real_left, real_right)
      or has_collision(index - left, leaves[left..], leaf, below)
  }
}

proof fn audit_path_leads_to_root(index: u64, leaves: [Hash], path: [Hash]) {
  require index < leaves.size <= u64.max_value() and is_audit_path(path, index, leaves)
  claim path.size == audit_path_length(index, u64(leaves.size))
  claim implied_root(index, u64(leaves.size), leaves[index], path) == tree_hash(leaves)
  decreases leaves.size

  if leaves.size > 1 {
    left = split(u64(leaves.size))
    if index < left {
      audit_path_leads_to_root(index, leaves[..left], path[..path.size - 1])
    } else {
      audit_path_leads_to_root(index - left, leaves[left..], path[..path.size - 1])
    }
  }
}

proof fn other_leaf_collides(index: u64, leaves: [Hash], leaf: Hash, path: [Hash]) {
  require index < leaves.size <= u64.max_value() and leaf != leaves[index]
  claim if path.size == audit_path_length(index, u64(leaves.size))
      and implied_root(index, u64(leaves.size), leaf, path) == tree_hash(leaves) {
    has_collision(index, leaves, leaf, path)
  }

  decreases leaves.size

  if leaves.size > 1 and path.size > 0 {
    left = split(u64(leaves.size))
    if index < left {
      other_leaf_collides(index, leaves[..left], leaf, path[..path.size - 1])
    } else {
      other_leaf_collides(index - left, leaves[left..], leaf, path[..path.size - 1])
    }
  }
}
