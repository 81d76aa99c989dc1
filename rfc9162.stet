// The definitions of RFC 9162, section 2.1, which the package's claims are stated in. They split a
// tree from the top, as the RFC does, while the code climbs from a leaf. None of this is compiled.

// The size of the left subtree, which is the largest power of two that's smaller than `size`.
pub spec fn split(size: u64) -> u64 {
  require size > 1
  claim result.is_power_of_two() and result < size <= 2 * result

  u64(1) << ((size - 1).bit_width() - 1)
}

// The number of hashes in PATH(index, D[size]).
pub spec fn audit_path_length(index: u64, size: u64) -> Int {
  claim result >= 0
  decreases size

  if size <= 1 { return 0 }
  left = split(size)
  1
    + if index < left {
      audit_path_length(index, left)
    } else {
      audit_path_length(index - left, size - left)
    }
}
