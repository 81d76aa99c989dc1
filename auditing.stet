// Checks inclusion proofs and consistency proofs together.
//
// An audit doesn't use a batch's climb, which forgets all but the few nodes that blame within one
// tree needs. Another tree's proof may need any of them, and none may be hashed a second time.

import ./batch { Outcome }
import ./blaming
import ./consistency { ConsistencyProof, ConsistencyVerdict }
import ./hashing { Hash }
import ./nodes { Nodes }
import ./paths { Proof }
import ./sharing { Entry, Link, largest_sizes }
import ./siblings { WrongSibling }
import ./verdicts { Verdict, compare_roots, is_verdict_of, shape_fault }

// What an audit shows about each proof of either kind, in the order that they were given.
pub data AuditReport { inclusion: List<AuditOutcome>, consistency: List<ConsistencyVerdict> }

// What an audit shows about an inclusion proof. The verdict is the one that the proof gets alone.
pub data AuditOutcome {
  verdict: Verdict,
  wrong_sibling: WrongSibling?,  // For a root mismatch, the lowest one that's contradicted.
  largest_size: u64?,            // If it's included, the largest size whose tree shares its entry.
}

AuditOutcome is Shown {
  fn text(self) -> Text {
    outcome = Outcome { verdict: @verdict, wrong_sibling: @wrong_sibling }
    if @largest_size is some(size) { "{outcome}, as far as tree size {size}" } else { "{outcome}" }
  }
}

// What the lookup said about each size that it was asked for.
pub type Roots = Map<u64, Hash?>

// Asks once for each size, so that all of a tree's proofs are held to one root. A malformed proof
// needs none.
pub fn look_up<E>(
  proofs: [Proof],
  consistency_proofs: [ConsistencyProof],
  root_of: readonly fn(u64) -> Hash? fails E,
) -> Roots fails E {
  var roots = Roots()
  for proof in proofs {
    if shape_fault(proof) is none { ask(edit roots, proof.tree_size, root_of) }
  }

  for proof in consistency_proofs {
    if proof.shape_fault() is none {
      ask(edit roots, proof.old_size, root_of)
      ask(edit roots, proof.new_size, root_of)
    }
  }

  roots
}

fn ask<E>(edit roots: Roots, size: u64, root_of: readonly fn(u64) -> Hash? fails E) fails E {
  if not roots.has(size) { roots[size] = root_of(size) }
}

pub fn check(proofs: [Proof], consistency_proofs: [ConsistencyProof], roots: Roots) -> AuditReport {
  consistency = consistency_verdicts(consistency_proofs, roots)
  links = links_of(consistency_proofs, consistency)

  var nodes = Nodes.new()
  verdicts = proofs.map(proof => check_inclusion(proof, roots, edit nodes))
  largest = largest_sizes(links, proofs.map(proof => Entry {
    tree_size: proof.tree_size,
    index: proof.index,
  }))

  blamed = blaming.wrong_siblings(proofs, verdicts, links, edit nodes)
  inclusion = List.filled_by(proofs.size, at => AuditOutcome {
    verdict: verdicts[at],
    wrong_sibling: blamed[at],
    largest_size: if verdicts[at] is :included { largest[at] } else { none },
  })

  AuditReport { inclusion, consistency }
}

// These have their own Nodes, so that the two kinds' are never in memory at once.
fn consistency_verdicts(proofs: [ConsistencyProof], roots: Roots) -> List<ConsistencyVerdict> {
  var nodes = Nodes.new()
  proofs.map(proof => check_consistency(proof, roots, edit nodes))
}

fn links_of(proofs: [ConsistencyProof], verdicts: [ConsistencyVerdict]) -> List<Link> {
  var links = List<Link>()
  for at, proof in proofs {
    if verdicts[at] is :consistent {
      links.push(Link { old_size: proof.old_size, new_size: proof.new_size })
    }
  }

  links
}

fn check_inclusion(proof: Proof, roots: Roots, edit nodes: Nodes) -> Verdict {
  if shape_fault(proof) is some(fault) { return fault }
  root = roots[proof.tree_size] else return :missing_root
  ancestors = nodes.ancestors(proof)
  compare_roots(ancestors[ancestors.size - 1], root)
}

fn check_consistency(
  proof: ConsistencyProof,
  roots: Roots,
  edit nodes: Nodes,
) -> ConsistencyVerdict {
  if proof.shape_fault() is some(fault) { return fault }
  proof.check(roots[proof.old_size], roots[proof.new_size], edit nodes)
}
