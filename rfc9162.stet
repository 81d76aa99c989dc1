// The definitions of RFC 9162, section 2.1, which the package's claims are stated in. They split a
// tree from the top, as the RFC does, while the code climbs from a leaf. None of this is compiled.

import ./hashing { Hash, node_hash }

// The size of the left subtree, which is the largest power of two that's smaller than `size`.
pub spec fn split(size: u64) -> u64 {
  require size > 1
  claim result.is_power_of_two() and result < size <= 2 * result

  u64(1) << ((size - 1).bit_width() - 1)
}

// The number of hashes in PATH(index, D[size]).
pub spec fn audit_path_length(index: u64, size: u64) -> Int {
  claim result >= 0
  decreases size

  if size <= 1 { return 0 }
  left = split(size)
  if index < left {
    audit_path_length(index, left) + 1
  } else {
    audit_path_length(index - left, size - left) + 1
  }
}

// MTH(D[size]), as it would be if `leaf` were the hash at `index` and `path` were its PATH.
pub spec fn implied_root(index: u64, size: u64, leaf: [u8], path: [Hash]) -> [u8] {
  decreases size

  if size <= 1 or path.size == 0 { return leaf }
  left = split(size)
  sibling = path[path.size - 1]
  below = path[..path.size - 1]
  if index < left {
    node_hash(implied_root(index, left, leaf, below), sibling)
  } else {
    node_hash(sibling, implied_root(index - left, size - left, leaf, below))
  }
}

// MTH(D[n]), for a log whose leaves have these hashes.
pub spec fn tree_hash(leaves: [Hash]) -> [u8] {
  require 0 < leaves.size <= u64.max_value()
  decreases leaves.size

  if leaves.size == 1 { return leaves[0] }
  left = split(u64(leaves.size))
  node_hash(tree_hash(leaves[..left]), tree_hash(leaves[left..]))
}

// Whether `path` is PATH(index, D[n]), which is what an honest log sends.
pub spec fn is_audit_path(path: [Hash], index: u64, leaves: [Hash]) -> Bool {
  require index < leaves.size <= u64.max_value()
  decreases leaves.size

  if leaves.size == 1 or path.size == 0 { return leaves.size == 1 and path.size == 0 }
  left = split(u64(leaves.size))
  sibling = path[path.size - 1]
  below = path[..path.size - 1]
  if index < left {
    sibling == tree_hash(leaves[left..]) and is_audit_path(below, index, leaves[..left])
  } else {
    sibling == tree_hash(leaves[..left]) and is_audit_path(below, index - left, leaves[left..])
  }
}

// The number of hashes in SUBPROOF(old_size, D[size], is_old_root).
pub spec fn consistency_proof_length(old_size: u64, size: u64, is_old_root: Bool) -> Int {
  require 0 < old_size <= size
  claim result >= 0
  decreases size

  if old_size == size { return Int(not is_old_root) }
  left = split(size)
  if old_size <= left {
    consistency_proof_length(old_size, left, is_old_root) + 1
  } else {
    consistency_proof_length(old_size - left, size - left, false) + 1
  }
}

// MTH(D[size]), as it would be if `path` were SUBPROOF(old_size, D[size], _), and `old_root` were
// the node that such a proof may leave out.
pub spec fn implied_new_root(old_size: u64, size: u64, old_root: [u8], path: [Hash]) -> [u8] {
  require 0 < old_size <= size
  decreases size

  if path.size == 0 { return old_root }
  last = path[path.size - 1]
  if old_size == size { return last }
  left = split(size)
  below = path[..path.size - 1]
  if old_size <= left {
    node_hash(implied_new_root(old_size, left, old_root, below), last)
  } else {
    node_hash(last, implied_new_root(old_size - left, size - left, old_root, below))
  }
}

// MTH(D[old_size]), in the same case.
pub spec fn implied_old_root(old_size: u64, size: u64, old_root: [u8], path: [Hash]) -> [u8] {
  require 0 < old_size <= size
  decreases size

  if path.size == 0 { return old_root }
  last = path[path.size - 1]
  if old_size == size { return last }
  left = split(size)
  below = path[..path.size - 1]
  if old_size <= left {
    implied_old_root(old_size, left, old_root, below)
  } else {
    node_hash(last, implied_old_root(old_size - left, size - left, old_root, below))
  }
}

// Whether `path` is SUBPROOF(old_size, D[n], is_old_root), which is what an honest log sends.
pub spec fn is_subproof(path: [Hash], old_size: u64, leaves: [Hash], is_old_root: Bool) -> Bool {
  require 0 < old_size <= leaves.size <= u64.max_value()
  decreases leaves.size

  if old_size == leaves.size {
    return if is_old_root {
      path.size == 0
    } else {
      path.size == 1 and path[0] == tree_hash(leaves)
    }
  }

  if path.size == 0 { return false }
  left = split(u64(leaves.size))
  sibling = path[path.size - 1]
  below = path[..path.size - 1]
  if old_size <= left {
    sibling == tree_hash(leaves[left..])
      and is_subproof(below, old_size, leaves[..left], is_old_root)
  } else {
    sibling == tree_hash(leaves[..left])
      and is_subproof(below, old_size - left, leaves[left..], false)
  }
}
