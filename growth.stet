// What a consistency path shows about the logs behind its two roots. None of this is compiled.

import ./collisions { collide }
import ./hashing { Hash }
import ./rfc9162 {
  consistency_proof_length, implied_new_root, implied_old_root, is_subproof, split, tree_hash,
}

pub spec fn extends(newer: [Hash], older: [Hash]) -> Bool {
  older.size <= newer.size and newer[..older.size] == older
}

// Whether some node on the path has other children than the log's node there, but the same hash.
pub spec fn path_collides(old_size: u64, leaves: [Hash], old_root: [u8], path: [Hash]) -> Bool {
  require 0 < old_size <= leaves.size <= u64.max_value()
  decreases leaves.size

  if old_size == leaves.size or path.size == 0 { return false }
  size = u64(leaves.size)
  left = split(size)
  sibling: [u8] = path[path.size - 1]
  below = path[..path.size - 1]
  real_left = tree_hash(leaves[..left])
  real_right = tree_hash(leaves[left..])
  if old_size <= left {
    collide(implied_new_root(old_size, left, old_root, below), sibling, real_left, real_right)
      or path_collides(old_size, leaves[..left], old_root, below)
  } else {
    reached = implied_new_root(old_size - left, size - left, old_root, below)
    collide(sibling, reached, real_left, real_right)
      or path_collides(old_size - left, leaves[left..], old_root, below)
  }
}

// Whether two logs of one size have different children for some node, and yet the same hash.
pub spec fn logs_collide(a: [Hash], b: [Hash]) -> Bool {
  require 0 < a.size <= u64.max_value() and b.size == a.size
  decreases a.size

  if a.size == 1 { return false }
  left = split(u64(a.size))
  collide(tree_hash(a[..left]), tree_hash(a[left..]), tree_hash(b[..left]), tree_hash(b[left..]))
    or logs_collide(a[..left], b[..left])
    or logs_collide(a[left..], b[left..])
}

pub proof fn one_root_one_log(a: [Hash], b: [Hash]) {
  require 0 < a.size <= u64.max_value() and b.size == a.size
  claim if tree_hash(a) == tree_hash(b) { a == b or logs_collide(a, b) }
  decreases a.size

  if a.size > 1 {
    left = split(u64(a.size))
    one_root_one_log(a[..left], b[..left])
    one_root_one_log(a[left..], b[left..])
  }
}

// A path that leads to a log's root gives the root that the same log had at the old size.
pub proof fn old_root_is_true(
  old_size: u64,
  leaves: [Hash],
  old_root: [u8],
  path: [Hash],
  is_old_root: Bool,
) {
  require 0 < old_size <= leaves.size <= u64.max_value()

  spec size = u64(leaves.size)
  claim if path.size == consistency_proof_length(old_size, size, is_old_root)
      and implied_new_root(old_size, size, old_root, path) == tree_hash(leaves) {
    implied_old_root(old_size, size, old_root, path) == tree_hash(leaves[..old_size])
      or path_collides(old_size, leaves, old_root, path)
  }

  decreases leaves.size

  if old_size < size and path.size > 0 {
    left = split(size)
    if old_size <= left {
      old_root_is_true(old_size, leaves[..left], old_root, path[..path.size - 1], is_old_root)
    } else {
      // The sibling is the old tree's left subtree too.
      old_tree_splits_alike(old_size, leaves)
      old_root_is_true(old_size - left, leaves[left..], old_root, path[..path.size - 1], false)
    }
  }
}

pub proof fn subproof_leads_to_roots(
  old_size: u64,
  leaves: [Hash],
  old_root: [u8],
  path: [Hash],
  is_old_root: Bool,
) {
  require 0 < old_size <= leaves.size <= u64.max_value()
  require is_subproof(path, old_size, leaves, is_old_root)
  require if is_old_root { old_root == tree_hash(leaves[..old_size]) }

  spec size = u64(leaves.size)
  claim path.size == consistency_proof_length(old_size, size, is_old_root)
  claim implied_new_root(old_size, size, old_root, path) == tree_hash(leaves)
  claim implied_old_root(old_size, size, old_root, path) == tree_hash(leaves[..old_size])

  decreases leaves.size

  if old_size < size {
    left = split(size)
    if old_size <= left {
      subproof_leads_to_roots(
        old_size,
        leaves[..left],
        old_root,
        path[..path.size - 1],
        is_old_root,
      )
    } else {
      // The sibling is the old tree's left subtree too.
      old_tree_splits_alike(old_size, leaves)
      subproof_leads_to_roots(
        old_size - left,
        leaves[left..],
        old_root,
        path[..path.size - 1],
        false,
      )
    }
  }
}

// An old tree that reaches past the new one's left subtree has that same left subtree.
proof fn old_tree_splits_alike(old_size: u64, leaves: [Hash]) {
  require 1 < leaves.size <= u64.max_value() and split(u64(leaves.size)) < old_size <= leaves.size

  spec left = split(u64(leaves.size))
  claim tree_hash(leaves[..old_size])
    == hashing.node_hash(tree_hash(leaves[..left]), tree_hash(leaves[left..][..old_size - left]))
}
