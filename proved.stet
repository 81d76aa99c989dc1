// Laws that take more than one call to state. This file is only here for its proofs.

import ./inclusion { Hash, Proof, verify, verify_batch }

// The lookup can be any table of roots, and the other proofs can be anything at all.
pub proof fn batch_equals_alone(proofs: [Proof], at: Size, heads: Map<u64, Hash>) {
  require at < proofs.size
  claim verify_batch(proofs, size => heads.get(size))[at].verdict
    == verify(proofs[at], size => heads.get(size))
}
