// Asks the caller's lookup for the roots that an audit needs.

import ./consistency { ConsistencyProof }
import ./hashing { Hash }
import ./paths { Proof }
import ./verdicts { shape_fault }

// What the lookup said about each size that it was asked for.
pub type Roots = Map<u64, Hash?>

// Whether each size that a well-formed proof has was asked for.
pub spec fn are_enough(
  roots: Roots,
  proofs: [Proof],
  consistency_proofs: [ConsistencyProof],
) -> Bool {
  (every proof in proofs {
    if proof.is_well_formed() { roots.has(proof.tree_size) }
  })
    and every proof in consistency_proofs {
      if proof.is_well_formed() { roots.has(proof.old_size) and roots.has(proof.new_size) }
    }
}

// Whether a well-formed proof has this size.
pub spec fn is_needed(size: u64, proofs: [Proof], consistency_proofs: [ConsistencyProof]) -> Bool {
  (any proof in proofs { proof.is_well_formed() and proof.tree_size == size })
    or any proof in consistency_proofs {
      proof.is_well_formed() and (proof.old_size == size or proof.new_size == size)
    }
}

pub spec fn root_in(roots: Roots, size: u64) -> Hash? { try roots.get(size) }

// Asks once for each size, so that all of a tree's proofs are held to one root. A malformed proof
// needs none.
pub fn look_up<E>(
  proofs: [Proof],
  consistency_proofs: [ConsistencyProof],
  root_of: readonly fn(u64) -> Hash? fails E,
) -> Roots fails E {
  claim if succeeds { are_enough(result, proofs, consistency_proofs) }
  claim if succeeds {
    every size, _ in result { is_needed(size, proofs, consistency_proofs) }
  }

  claim if succeeds {
    every size, root in result { root_of(size) returns known and known == root }
  }

  var roots = Roots()
  for at, proof in proofs {
    invariant are_enough(roots, proofs[..at], [])
    invariant every size, _ in roots { is_needed(size, proofs, consistency_proofs) }
    invariant every size, root in roots { root_of(size) returns known and known == root }

    if shape_fault(proof) is none { ask(edit roots, proof.tree_size, root_of) }
  }

  for at, proof in consistency_proofs {
    invariant are_enough(roots, proofs, consistency_proofs[..at])
    invariant every size, _ in roots { is_needed(size, proofs, consistency_proofs) }
    invariant every size, root in roots { root_of(size) returns known and known == root }

    if proof.shape_fault() is none {
      ask(edit roots, proof.old_size, root_of)
      ask(edit roots, proof.new_size, root_of)
    }
  }

  roots
}

fn ask<E>(edit roots: Roots, size: u64, root_of: readonly fn(u64) -> Hash? fails E) fails E {
  if not roots.has(size) { roots[size] = root_of(size) }
}
