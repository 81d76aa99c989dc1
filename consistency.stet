// A proof that a newer tree starts with an older one, as in RFC 9162, section 2.1.4.

import ./descents { Descent, Hashes, Overlap, path_length }
import ./hashing { Hash, hash_children }
import ./rfc9162 { consistency_proof_length, implied_new_root, implied_old_root }

// Says that the tree of `new_size` leaves starts with the tree of `old_size`. The path lists its
// nodes from the lowest up.
pub data ConsistencyProof { old_size: u64, new_size: u64, path: List<Hash> }

pub type ConsistencyVerdict =
  | consistent
  | invalid_sizes
  | wrong_path_length(Size)  // This holds the length that the path should have.
  | missing_root(u64)        // This holds the size that has none.
  | root_mismatch(Hash)      // This holds the new root that the path leads to.
  | fork(Hash)               // This holds the old root that the path gives.

ConsistencyVerdict is Shown {
  fn text(self) -> Text {
    match self {
      :consistent => "consistent"
      :invalid_sizes => "the old size is 0, or is above the new size"
      :wrong_path_length(length) => "the path should have {length.with_noun("hash", "hashes")}"
      :missing_root(size) => "no root is known for tree size {size}"
      :root_mismatch(_) => "the path doesn't lead to the known new root"
      :fork(_) => "the log has forked: the path leads to the known new root, but not to the old one"
    }
  }
}

pub spec fn ConsistencyProof.is_well_formed(self) -> Bool {
  0 < @old_size <= @new_size and @path.size == consistency_proof_length(@old_size, @new_size, true)
}

// Whether this is the right verdict, given what the lookup has for the proof's two sizes.
pub spec fn ConsistencyProof.has_verdict(
  self,
  verdict: ConsistencyVerdict,
  old_root: Hash?,
  new_root: Hash?,
) -> Bool {
  if not (0 < @old_size <= @new_size) { return verdict is :invalid_sizes }
  length = consistency_proof_length(@old_size, @new_size, true)
  if @path.size != length {
    return verdict is :wrong_path_length(right) and right == length
  }

  older = old_root else return verdict == :missing_root(@old_size)
  newer = new_root else return verdict == :missing_root(@new_size)
  reached = implied_new_root(@old_size, @new_size, older, @path)
  if reached != newer { return verdict is :root_mismatch(hash) and hash == reached }
  given = implied_old_root(@old_size, @new_size, older, @path)
  if given != older { return verdict is :fork(hash) and hash == given }
  verdict is :consistent
}

// Returns the verdict on a proof that's wrong whatever its hashes and the roots are.
internal fn ConsistencyProof.shape_fault(self) -> ConsistencyVerdict? {
  claim (result is none) == @is_well_formed()
  claim if result is some(verdict) { @has_verdict(verdict, none, none) } else { @path.size <= 65 }

  length = path_length(@old_size, @new_size) else return :invalid_sizes
  if @path.size == length { none } else { :wrong_path_length(length) }
}

// The new tree's root.
internal fn ConsistencyProof.top(self) -> Overlap {
  require 0 < @old_size <= @new_size

  Overlap { first: 0, old_size: @old_size, size: @new_size }
}

// Hashes the whole path, and returns the two roots that it leads to.
internal fn ConsistencyProof.climb(self, old_root: Hash) -> Hashes {
  require 0 < @old_size <= @new_size
  claim @top().has_hashes(result, old_root, @path)

  descent = Descent.new(@top(), old_root, @path)
  var reached = descent.start()
  for depth, step in reverse descent.steps {
    invariant descent.node(depth).has_hashes(reached, old_root, @path[..@path.size - depth])

    reached = step.climb(reached, hash_children)
  }

  reached
}

pub fn compare_roots(reached: Hashes, stored: Hashes) -> ConsistencyVerdict {
  if reached.newer != stored.newer { return :root_mismatch(reached.newer) }
  if reached.older != stored.older { :fork(reached.older) } else { :consistent }
}
