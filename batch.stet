// Checks a batch of proofs.

import ./hashing { Hash }
import ./node_cache { NodeCache }
import ./paths { Proof }
import ./verdicts { Verdict, compare_roots, is_verdict_of, shape_fault }

// What the lookup gave for each tree size.
pub type Roots = Map<u64, Hash?>

// Asks once for each tree size, so that all of a tree's proofs are held to one root. A malformed
// proof needs none.
pub fn fetch_roots<E>(proofs: [Proof], root_of: readonly fn(u64) -> Hash? fails E) -> Roots
    fails E {
  claim if succeeds { has_roots_for(proofs, result) }
  claim if succeeds {
    every proof in proofs {
      if proof.is_well_formed() {
        root_of(proof.tree_size) returns root and root_for(proof, result) == root
      }
    }
  }

  var roots = Roots()
  for at, proof in proofs {
    invariant has_roots_for(proofs[..at], roots)
    invariant every tree_size, root in roots { root_of(tree_size) returns found and found == root }

    if not roots.has(proof.tree_size) and shape_fault(proof) is none {
      roots[proof.tree_size] = root_of(proof.tree_size)
    }
  }

  roots
}

pub spec fn has_roots_for(proofs: [Proof], roots: Roots) -> Bool {
  every proof in proofs { not proof.is_well_formed() or roots.has(proof.tree_size) }
}

pub spec fn root_for(proof: Proof, roots: Roots) -> Hash? {
  if roots.has(proof.tree_size) { roots[proof.tree_size] } else { none }
}

pub fn check(proofs: [Proof], roots: Roots, edit cache: NodeCache) -> List<Verdict> {
  proved require has_roots_for(proofs, roots)
  claim result.size == proofs.size
  claim every at, proof in proofs { is_verdict_of(result[at], proof, root_for(proof, roots)) }

  // Each of these is overwritten. Until then it's a refusal.
  var found = List.filled(proofs.size, Verdict.missing_root)
  order = in_order_of_index(proofs)
  for done, at in order {
    invariant found.size == proofs.size
    invariant every i in order[..done] {
      is_verdict_of(found[i], proofs[i], root_for(proofs[i], roots))
    }

    found[at] = judge(proofs[at], roots, edit cache)
  }

  found
}

// Returns the proofs' positions in the batch, in the order that the cache needs.
fn in_order_of_index(proofs: [Proof]) -> List<Size> {
  claim every at in result { at < proofs.size }
  claim every at in 0..proofs.size { result.has(at) }

  var keyed = List.filled_by(proofs.size, at => (proofs[at].index, Size(at)))
  keyed.sort_by(pair => pair.0)
  keyed.map(pair => pair.1)
}

fn judge(proof: Proof, roots: Roots, edit cache: NodeCache) -> Verdict {
  proved require not proof.is_well_formed() or roots.has(proof.tree_size)
  claim is_verdict_of(result, proof, root_for(proof, roots))

  if shape_fault(proof) is some(fault) { return fault }
  root = roots[proof.tree_size] else return :missing_root
  compare_roots(cache.climb(proof), root)
}
