// A proof that a newer tree starts with an older one, as in RFC 9162, section 2.1.4.

import ./levels
import ./rfc9162 { consistency_proof_length, split }

// Returns the number of hashes in the proof between two sizes, or none if there can't be one.
pub fn path_length(old_size: u64, new_size: u64) -> Size? {
  claim (result is none) == (old_size == 0 or old_size > new_size)
  claim if result is some(length) {
    length == consistency_proof_length(old_size, new_size, true) and length <= 65
  }

  if old_size == 0 or old_size > new_size { return none }

  // This goes down to the subtree that ends the old tree, and passes a sibling at each split.
  var older = old_size, newer = new_size, siblings: Size = 0, is_old_root = true
  while older < newer {
    invariant 0 < older <= newer and siblings + levels.height(newer) <= 64
    invariant siblings + consistency_proof_length(older, newer, is_old_root)
      == consistency_proof_length(old_size, new_size, true)
    decreases newer

    left = left_size(newer)
    if older <= left {
      newer = left
    } else {
      (older, newer, is_old_root) = (older - left, newer - left, false)
    }

    siblings += 1
  }

  siblings + Int(not is_old_root)
}

// The number of leaves under the root's left child.
fn left_size(size: u64) -> u64 {
  require size > 1
  claim result == split(size)
  claim levels.height(result) < levels.height(size)
  claim levels.height(size - result) < levels.height(size)

  u64(1) << (levels.height(size) - 1)
}
