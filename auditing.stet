// Checks inclusion proofs and consistency proofs together.
//
// An audit doesn't use a batch's climb, which forgets all but the few nodes that blame within one
// tree needs. Another tree's proof may need any of them, and none may be hashed a second time.

import ./audit_blame
import ./batch { Outcome }
import ./chains { Link, is_largest }
import ./consistency { ConsistencyProof, ConsistencyVerdict }
import ./forks { Evidence, Fork }
import ./lookups { Roots, are_enough, root_in }
import ./paths { Proof }
import ./sharing { Entry, largest_sizes }
import ./siblings { WrongSibling }
import ./verdicts { Verdict, is_verdict_of }
import ./witnesses { are_verdicts_of, check_consistency_proofs, check_inclusion_proofs }

// What an audit shows about each proof of either kind, in the order that they were given.
pub data AuditReport {
  inclusion: List<AuditOutcome>,
  consistency: List<ConsistencyVerdict>,
  fork: Fork? = none,  // The earliest that the proofs and the stored roots show.
}

// What an audit shows about an inclusion proof. The verdict is the one that the proof gets alone.
pub data AuditOutcome {
  verdict: Verdict,
  wrong_sibling: WrongSibling?,  // For a root mismatch, the lowest one that's contradicted.
  largest_size: u64?,            // If it's included, the largest size whose tree shares its entry.
}

AuditOutcome is Shown {
  fn text(self) -> Text {
    outcome = Outcome { verdict: @verdict, wrong_sibling: @wrong_sibling }
    if @largest_size is some(size) { "{outcome}, as far as tree size {size}" } else { "{outcome}" }
  }
}

// The sizes of the proofs that are consistent.
pub spec fn consistent_links(proofs: [ConsistencyProof], verdicts: [ConsistencyVerdict]) -> [Link] {
  claim every link in result {
    any at in 0..min(proofs.size, verdicts.size) {
      verdicts[at] is :consistent
        and proofs[at].old_size == link.old_size
        and proofs[at].new_size == link.new_size
    }
  }

  decreases proofs.size

  at = proofs.size - 1
  if at < 0 or at >= verdicts.size { return [] }
  earlier = consistent_links(proofs[..at], verdicts)
  ConsistencyProof { old_size, new_size, .. } = proofs[at]
  if verdicts[at] is :consistent and old_size <= new_size {
    earlier + [Link { old_size, new_size }]
  } else {
    earlier
  }
}

// Whether each outcome has the right largest size and the right blame, given the verdicts.
pub spec fn AuditReport.explains(
  self,
  proofs: [Proof],
  consistency_proofs: [ConsistencyProof],
) -> Bool {
  links = consistent_links(consistency_proofs, @consistency)
  verdicts = @inclusion.map(outcome => outcome.verdict)
  @inclusion.size == proofs.size and every at, outcome in @inclusion {
    (outcome.largest_size is not none) == (outcome.verdict is :included)
      and (if outcome.largest_size is some(size) {
        is_largest(size, links, proofs[at].tree_size, proofs[at].index)
      })
      and audit_blame.is_fair(outcome.wrong_sibling, at, proofs, verdicts, links)
      and audit_blame.is_lowest(outcome.wrong_sibling, at, proofs, verdicts, links)
  }
}

// Whether the fork is one that the proofs and the roots show, and they show no earlier one.
pub spec fn AuditReport.has_right_fork(
  self,
  proofs: [Proof],
  consistency_proofs: [ConsistencyProof],
  roots: Roots,
) -> Bool {
  evidence = Evidence { proofs, consistency_proofs, roots }
  (if @fork is some(fork) { evidence.shows_fork(fork) }) and evidence.has_nothing_better(@fork)
}

pub fn check(proofs: [Proof], consistency_proofs: [ConsistencyProof], roots: Roots) -> AuditReport {
  proved require are_enough(roots, proofs, consistency_proofs)
  claim result.inclusion.size == proofs.size and every at, proof in proofs {
    is_verdict_of(result.inclusion[at].verdict, proof, root_in(roots, proof.tree_size))
  }

  claim are_verdicts_of(result.consistency, consistency_proofs, roots)
  claim result.explains(proofs, consistency_proofs)
  claim result.has_right_fork(proofs, consistency_proofs, roots)

  growth = check_consistency_proofs(consistency_proofs, roots)
  links = links_of(consistency_proofs, growth.verdicts)

  found = check_inclusion_proofs(proofs, roots)
  largest = largest_sizes(links, proofs.map(proof => Entry {
    tree_size: proof.tree_size,
    index: proof.index,
  }))

  blamed = audit_blame.wrong_siblings(proofs, found.verdicts, links, found.witnesses)
  inclusion = List.filled_by(proofs.size, at => AuditOutcome {
    verdict: found.verdicts[at],
    wrong_sibling: blamed[at],
    largest_size: if found.verdicts[at] is :included { largest[at] } else { none },
  })

  evidence = Evidence { proofs, consistency_proofs, roots }
  proof evidence.has_accepted(found.witnesses, found.verdicts)
  fork = forks.earliest(evidence, found.witnesses, growth.witnesses)
  AuditReport { inclusion, consistency: growth.verdicts, fork }
}

fn links_of(proofs: [ConsistencyProof], verdicts: [ConsistencyVerdict]) -> List<Link> {
  proved require verdicts.size == proofs.size and every at, proof in proofs {
    if verdicts[at] is :consistent { proof.old_size <= proof.new_size }
  }

  claim result == consistent_links(proofs, verdicts)

  var links = List<Link>()
  for at, proof in proofs {
    if verdicts[at] is :consistent {
      links.push(Link { old_size: proof.old_size, new_size: proof.new_size })
    }
  }

  links
}
