// Checks a batch of proofs.

import ./node_cache { NodeCache }
import ./paths { Proof }
import ./roots { Roots, has_roots_for, root_for }
import ./verdicts { Verdict, compare_roots, is_verdict_of, shape_fault }

pub fn check(proofs: [Proof], roots: Roots, edit cache: NodeCache) -> List<Verdict> {
  proved require has_roots_for(proofs, roots)
  claim result.size == proofs.size
  claim every at, proof in proofs { is_verdict_of(result[at], proof, root_for(proof, roots)) }

  // Each of these is overwritten. Until then it's a refusal.
  var found = List.filled(proofs.size, Verdict.missing_root)
  order = in_order_of_index(proofs)
  for done, at in order {
    invariant found.size == proofs.size
    invariant every i in order[..done] {
      is_verdict_of(found[i], proofs[i], root_for(proofs[i], roots))
    }

    found[at] = judge(proofs[at], roots, edit cache)
  }

  found
}

// Returns the proofs' positions in the batch, in the order that the cache needs.
fn in_order_of_index(proofs: [Proof]) -> List<Size> {
  claim every at in result { at < proofs.size }
  claim every at in 0..proofs.size { result.has(at) }

  var keyed = List.filled_by(proofs.size, at => (proofs[at].index, Size(at)))
  keyed.sort_by(pair => pair.0)
  keyed.map(pair => pair.1)
}

fn judge(proof: Proof, roots: Roots, edit cache: NodeCache) -> Verdict {
  proved require not proof.is_well_formed() or roots.has(proof.tree_size)
  claim is_verdict_of(result, proof, root_for(proof, roots))

  if shape_fault(proof) is some(fault) { return fault }
  root = roots[proof.tree_size] else return :missing_root
  ancestors = cache.climb(proof)
  compare_roots(ancestors[ancestors.size - 1], root)
}
