// Laws that relate a batch or an audit to single proofs, and to the log itself. This file is only
// here for its proofs.

import ./collisions { collide }
import ./growth { extends, logs_collide, path_collides }
import ./hashing { std_follows_fips }
import ./inclusion {
  ConsistencyProof, Hash, Outcome, Proof, audit, verify, verify_batch, verify_consistency,
}
import ./rfc9162 { audit_path_length, implied_root, is_audit_path, is_subproof, split, tree_hash }

// In these laws, the history can be any table of roots, and the other proofs anything at all.
pub type Heads = Map<u64, Hash>

pub proof fn batch_equals_alone(proofs: [Proof], at: Size, heads: Heads) {
  require at < proofs.size
  claim if std_follows_fips() {
    verify_batch(proofs, size => heads.get(size))[at].verdict
      == verify(proofs[at], size => heads.get(size))
  }
}

pub proof fn honest_proof_is_accepted(proof: Proof, heads: Heads, leaves: [Hash]) {
  require is_about(proof, leaves, heads)
  require proof.leaf_hash == leaves[proof.index] and is_audit_path(proof.path, proof.index, leaves)
  claim verify(proof, size => heads.get(size)) is :included

  audit_path_leads_to_root(proof.index, leaves, proof.path)
}

// Nothing else in a batch can make an honest proof fail, or have one of its siblings blamed.
pub proof fn honest_proof_is_accepted_in_a_batch(
  proofs: [Proof],
  at: Size,
  heads: Heads,
  leaves: [Hash],
) {
  require at < proofs.size and is_about(proofs[at], leaves, heads)
  require proofs[at].leaf_hash == leaves[proofs[at].index]
  require is_audit_path(proofs[at].path, proofs[at].index, leaves)
  claim if std_follows_fips() {
    verify_batch(proofs, size => heads.get(size))[at]
      is Outcome { verdict: :included, wrong_sibling: none }
  }

  audit_path_leads_to_root(proofs[at].index, leaves, proofs[at].path)
}

// To have an entry accepted at an index where the log doesn't have it, you have to break SHA-256.
pub proof fn forgery_needs_a_collision(proof: Proof, heads: Heads, leaves: [Hash]) {
  require is_about(proof, leaves, heads) and proof.leaf_hash != leaves[proof.index]
  claim if verify(proof, size => heads.get(size)) is :included {
    has_collision(proof.index, leaves, proof.leaf_hash, proof.path)
  }

  other_leaf_collides(proof.index, leaves, proof.leaf_hash, proof.path)
}

// Nothing else in a batch can help with that.
pub proof fn forgery_in_a_batch_needs_a_collision(
  proofs: [Proof],
  at: Size,
  heads: Heads,
  leaves: [Hash],
) {
  require at < proofs.size and is_about(proofs[at], leaves, heads)
  require proofs[at].leaf_hash != leaves[proofs[at].index]
  claim if std_follows_fips()
      and verify_batch(proofs, size => heads.get(size))[at].verdict is :included {
    has_collision(proofs[at].index, leaves, proofs[at].leaf_hash, proofs[at].path)
  }

  other_leaf_collides(proofs[at].index, leaves, proofs[at].leaf_hash, proofs[at].path)
}

pub proof fn audit_equals_alone(proofs: [Proof], links: [ConsistencyProof], heads: Heads) {
  claim every at, proof in proofs {
    audit(proofs, links, size => heads.get(size)).inclusion[at].verdict
      == verify(proof, size => heads.get(size))
  }

  claim every at, link in links {
    audit(proofs, links, size => heads.get(size)).consistency[at]
      == verify_consistency(link, size => heads.get(size))
  }
}

pub proof fn honest_growth_is_consistent(
  proof: ConsistencyProof,
  heads: Heads,
  older: [Hash],
  newer: [Hash],
) {
  require are_about(proof, older, newer, heads) and extends(newer, older)
  require is_subproof(proof.path, proof.old_size, newer, true)
  claim verify_consistency(proof, size => heads.get(size)) is :consistent

  growth.subproof_leads_to_roots(proof.old_size, newer, tree_hash(older), proof.path, true)
}

// Whatever the path is, a log can only hide a change to its entries by breaking SHA-256.
pub proof fn hidden_fork_needs_a_collision(
  proof: ConsistencyProof,
  heads: Heads,
  older: [Hash],
  newer: [Hash],
) {
  require are_about(proof, older, newer, heads) and not extends(newer, older)
  claim if verify_consistency(proof, size => heads.get(size)) is :consistent {
    path_collides(proof.old_size, newer, tree_hash(older), proof.path)
      or logs_collide(older, newer[..older.size])
  }

  growth.old_root_is_true(proof.old_size, newer, tree_hash(older), proof.path, true)
  growth.one_root_one_log(older, newer[..older.size])
}

// Nor can anyone who sends a path make an honest log look forked.
pub proof fn false_fork_needs_a_collision(
  proof: ConsistencyProof,
  heads: Heads,
  older: [Hash],
  newer: [Hash],
) {
  require are_about(proof, older, newer, heads) and extends(newer, older)
  claim if verify_consistency(proof, size => heads.get(size)) is :fork(_) {
    path_collides(proof.old_size, newer, tree_hash(older), proof.path)
  }

  growth.old_root_is_true(proof.old_size, newer, tree_hash(older), proof.path, true)
}

// Whether the proof is between the sizes of these two logs, and the history has their true roots.
pub spec fn are_about(proof: ConsistencyProof, older: [Hash], newer: [Hash], heads: Heads) -> Bool {
  0 < proof.old_size <= proof.new_size
    and proof.old_size == older.size
    and proof.new_size == newer.size
    and heads.get(proof.old_size) is some(old_root)
    and old_root == tree_hash(older)
    and heads.get(proof.new_size) is some(new_root)
    and new_root == tree_hash(newer)
}

// Whether the proof is for an index in this log, and the history has the log's true root.
pub spec fn is_about(proof: Proof, leaves: [Hash], heads: Heads) -> Bool {
  proof.index < proof.tree_size
    and proof.tree_size == leaves.size
    and heads.get(proof.tree_size) is some(root)
    and root == tree_hash(leaves)
}

// Whether some node on the path has other children than the log's node there, but the same hash.
pub spec fn has_collision(index: u64, leaves: [Hash], leaf: Hash, path: [Hash]) -> Bool {
  require index < leaves.size <= u64.max_value()
  decreases leaves.size

  if leaves.size == 1 or path.size == 0 { return false }
  size = u64(leaves.size)
  left = split(size)
  sibling: [u8] = path[path.size - 1]
  below = path[..path.size - 1]
  real_left = tree_hash(leaves[..left])
  real_right = tree_hash(leaves[left..])
  if index < left {
    collide(implied_root(index, left, leaf, below), sibling, real_left, real_right)
      or has_collision(index, leaves[..left], leaf, below)
  } else {
    collide(sibling, implied_root(index - left, size - left, leaf, below), real_left, real_right)
      or has_collision(index - left, leaves[left..], leaf, below)
  }
}

proof fn audit_path_leads_to_root(index: u64, leaves: [Hash], path: [Hash]) {
  require index < leaves.size <= u64.max_value() and is_audit_path(path, index, leaves)
  claim path.size == audit_path_length(index, u64(leaves.size))
  claim implied_root(index, u64(leaves.size), leaves[index], path) == tree_hash(leaves)
  decreases leaves.size

  if leaves.size > 1 {
    left = split(u64(leaves.size))
    if index < left {
      audit_path_leads_to_root(index, leaves[..left], path[..path.size - 1])
    } else {
      audit_path_leads_to_root(index - left, leaves[left..], path[..path.size - 1])
    }
  }
}

proof fn other_leaf_collides(index: u64, leaves: [Hash], leaf: Hash, path: [Hash]) {
  require index < leaves.size <= u64.max_value() and leaf != leaves[index]
  claim if path.size == audit_path_length(index, u64(leaves.size))
      and implied_root(index, u64(leaves.size), leaf, path) == tree_hash(leaves) {
    has_collision(index, leaves, leaf, path)
  }

  decreases leaves.size

  if leaves.size > 1 and path.size > 0 {
    left = split(u64(leaves.size))
    if index < left {
      other_leaf_collides(index, leaves[..left], leaf, path[..path.size - 1])
    } else {
      other_leaf_collides(index - left, leaves[left..], leaf, path[..path.size - 1])
    }
  }
}
