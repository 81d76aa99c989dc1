// The roots that a batch is checked against.

import ./hashing { Hash }
import ./paths { Proof }
import ./verdicts { shape_fault }

// What the lookup gave for each tree size.
pub type Roots = Map<u64, Hash?>

// Asks once for each tree size, so that all of a tree's proofs are held to one root. A malformed
// proof needs none.
pub fn fetch_roots<E>(proofs: [Proof], root_of: readonly fn(u64) -> Hash? fails E) -> Roots
    fails E {
  claim if succeeds { has_roots_for(proofs, result) }
  claim if succeeds {
    every proof in proofs {
      if proof.is_well_formed() {
        root_of(proof.tree_size) returns root and root_for(proof, result) == root
      }
    }
  }

  var roots = Roots()
  for proof in proofs {
    invariant every tree_size, root in roots { root_of(tree_size) returns found and found == root }

    if not roots.has(proof.tree_size) and shape_fault(proof) is none {
      roots[proof.tree_size] = root_of(proof.tree_size)
    }
  }

  roots
}

pub spec fn has_roots_for(proofs: [Proof], roots: Roots) -> Bool {
  every proof in proofs { not proof.is_well_formed() or roots.has(proof.tree_size) }
}

pub spec fn root_for(proof: Proof, roots: Roots) -> Hash? {
  if roots.has(proof.tree_size) { roots[proof.tree_size] } else { none }
}
