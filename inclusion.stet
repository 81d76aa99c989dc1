// Verifies Merkle inclusion proofs from an append-only log, one at a time or thousands at once. The
// tree is the SHA-256 one of RFC 6962 and RFC 9162.

pub module

must be proved
must not panic
must terminate

import ./hashing
import ./levels
import ./rfc9162 { audit_path_length }

pub type Hash = hashing.Hash

// Returns the hash of the leaf that holds a log's entry.
pub fn hash_leaf(entry: [u8]) -> Hash { hashing.hash_leaf(entry) }

// Returns the hash of the interior node that has these children.
pub fn hash_children(left: Hash, right: Hash) -> Hash { hashing.hash_children(left, right) }

// Returns the number of siblings in the proof for a leaf, or none if the tree has no such leaf.
pub fn path_length(index: u64, tree_size: u64) -> Size? {
  claim (result is none) == (index >= tree_size)
  claim if result is some(length) { length == audit_path_length(index, tree_size) }

  if index < tree_size { levels.path_length(index, tree_size) } else { none }
}
