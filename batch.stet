// Checks a batch of proofs.

import ./hashing
import ./inquiry { Inquiry }
import ./node_cache { NodeCache }
import ./paths { Proof }
import ./roots { Roots, has_roots_for, root_for }
import ./siblings { WrongSibling, contradicts }
import ./verdicts { Verdict, compare_roots, is_verdict_of, shape_fault }

// What a batch shows about one of its proofs. The verdict is the one that the proof gets alone. A
// root mismatch also names a sibling, if an accepted proof in the batch contradicts one.
pub data Outcome { verdict: Verdict, wrong_sibling: WrongSibling? }

Outcome is Shown {
  fn text(self) -> Text {
    wrong = @wrong_sibling else return "{@verdict}"
    "sibling {wrong.position} disagrees with a node that proof {wrong.confirmed_by} confirmed"
  }
}

// Whether each sibling that's blamed is in a failed proof, and is contradicted by an accepted one.
pub spec fn blames_fairly(outcomes: [Outcome], proofs: [Proof]) -> Bool {
  outcomes.size == proofs.size and every at, outcome in outcomes {
    if outcome.wrong_sibling is some(wrong) {
      outcome.verdict is :root_mismatch(_)
        and wrong.confirmed_by < proofs.size
        and outcomes[wrong.confirmed_by].verdict is :included
        and contradicts(proofs[wrong.confirmed_by], proofs[at], wrong)
    }
  }
}

pub fn check(proofs: [Proof], roots: Roots, edit cache: NodeCache) -> List<Outcome> {
  proved require has_roots_for(proofs, roots)
  claim result.size == proofs.size
  claim every at, proof in proofs {
    is_verdict_of(result[at].verdict, proof, root_for(proof, roots))
  }

  claim blames_fairly(result, proofs)

  // Each of these is overwritten. Until then it's a refusal.
  var found = List.filled(proofs.size, Verdict.missing_root)
  var inquiry = Inquiry.new()
  order = in_order_of_index(proofs)
  for done, at in order {
    invariant found.size == proofs.size and inquiry.is_sound(proofs, roots)
    invariant every i in order[..done] {
      is_verdict_of(found[i], proofs[i], root_for(proofs[i], roots))
    }

    found[at] = judge(proofs, roots, at, edit cache, edit inquiry)
  }

  List.filled_by(proofs.size, at => Outcome {
    verdict: found[at],
    wrong_sibling: inquiry.findings.get(at),
  })
}

// Returns the proofs' positions in the batch, in the order that the cache needs.
fn in_order_of_index(proofs: [Proof]) -> List<Size> {
  claim every at in result { at < proofs.size }
  claim every at in 0..proofs.size { result.has(at) }

  var keyed = List.filled_by(proofs.size, at => (proofs[at].index, Size(at)))
  keyed.sort_by(pair => pair.0)
  keyed.map(pair => pair.1)
}

fn judge(
  proofs: [Proof],
  roots: Roots,
  at: Size,
  edit cache: NodeCache,
  edit inquiry: Inquiry,
) -> Verdict {
  proved require at < proofs.size and has_roots_for(proofs, roots)
  proved require inquiry.is_sound(proofs, roots)
  claim is_verdict_of(result, proofs[at], root_for(proofs[at], roots))
  claim inquiry.is_sound(proofs, roots)
  claim if not proofs[at].is_well_formed() { hashing.hash_children never called }

  proof = proofs[at]
  if shape_fault(proof) is some(fault) { return fault }
  root = roots[proof.tree_size] else return :missing_root
  ancestors = cache.climb(proof)
  verdict = compare_roots(ancestors[ancestors.size - 1], root)
  if verdict is :included {
    inquiry.add_witness(proofs, proof_only(roots), at, ancestors)
  } else {
    inquiry.add_suspect(proofs, proof_only(roots), at)
  }

  verdict
}
