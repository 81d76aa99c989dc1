// Checks inclusion proofs and consistency proofs together.
//
// An audit doesn't use a batch's climb, which forgets all but the few nodes that blame within one
// tree needs. Another tree's proof may need any of them, and none may be hashed a second time.

import ./batch { Outcome }
import ./audit_blame
import ./chains { Link, is_largest }
import ./consistency { ConsistencyProof, ConsistencyVerdict }
import ./descents { Hashes }
import ./forks { Evidence, Fork, are_known_nodes }
import ./hashing
import ./lookups { Roots, are_enough, root_in }
import ./nodes { Nodes }
import ./paths { Proof }
import ./sharing { Entry, largest_sizes }
import ./siblings { WrongSibling }
import ./sightings { Trail, are_trails }
import ./spans { KnownNode, shows_node }
import ./verdicts { Verdict, compare_roots, is_verdict_of, shape_fault }

// What an audit shows about each proof of either kind, in the order that they were given.
pub data AuditReport {
  inclusion: List<AuditOutcome>,
  consistency: List<ConsistencyVerdict>,
  fork: Fork? = none,  // The earliest that the proofs and the stored roots show.
}

// What an audit shows about an inclusion proof. The verdict is the one that the proof gets alone.
pub data AuditOutcome {
  verdict: Verdict,
  wrong_sibling: WrongSibling?,  // For a root mismatch, the lowest one that's contradicted.
  largest_size: u64?,            // If it's included, the largest size whose tree shares its entry.
}

AuditOutcome is Shown {
  fn text(self) -> Text {
    outcome = Outcome { verdict: @verdict, wrong_sibling: @wrong_sibling }
    if @largest_size is some(size) { "{outcome}, as far as tree size {size}" } else { "{outcome}" }
  }
}

// The sizes of the proofs that are consistent.
pub spec fn consistent_links(proofs: [ConsistencyProof], verdicts: [ConsistencyVerdict]) -> [Link] {
  claim every link in result {
    any at in 0..min(proofs.size, verdicts.size) {
      verdicts[at] is :consistent
        and proofs[at].old_size == link.old_size
        and proofs[at].new_size == link.new_size
    }
  }

  decreases proofs.size

  at = proofs.size - 1
  if at < 0 or at >= verdicts.size { return [] }
  earlier = consistent_links(proofs[..at], verdicts)
  ConsistencyProof { old_size, new_size, .. } = proofs[at]
  if verdicts[at] is :consistent and old_size <= new_size {
    earlier + [Link { old_size, new_size }]
  } else {
    earlier
  }
}

// Whether each outcome has the right largest size and the right blame, given the verdicts.
pub spec fn AuditReport.explains(
  self,
  proofs: [Proof],
  consistency_proofs: [ConsistencyProof],
) -> Bool {
  links = consistent_links(consistency_proofs, @consistency)
  verdicts = @inclusion.map(outcome => outcome.verdict)
  @inclusion.size == proofs.size and every at, outcome in @inclusion {
    (outcome.largest_size is not none) == (outcome.verdict is :included)
      and (if outcome.largest_size is some(size) {
        is_largest(size, links, proofs[at].tree_size, proofs[at].index)
      })
      and audit_blame.is_fair(outcome.wrong_sibling, at, proofs, verdicts, links)
      and audit_blame.is_lowest(outcome.wrong_sibling, at, proofs, verdicts, links)
  }
}

// Whether the fork is one that the proofs and the roots show, and they show no earlier one.
pub spec fn AuditReport.has_right_fork(
  self,
  proofs: [Proof],
  consistency_proofs: [ConsistencyProof],
  roots: Roots,
) -> Bool {
  evidence = Evidence { proofs, consistency_proofs, roots }
  (if @fork is some(fork) { evidence.shows_fork(fork) }) and evidence.has_nothing_better(@fork)
}

pub fn check(proofs: [Proof], consistency_proofs: [ConsistencyProof], roots: Roots) -> AuditReport {
  proved require are_enough(roots, proofs, consistency_proofs)
  claim result.inclusion.size == proofs.size and every at, proof in proofs {
    is_verdict_of(result.inclusion[at].verdict, proof, root_in(roots, proof.tree_size))
  }

  claim are_verdicts_of(result.consistency, consistency_proofs, roots)
  claim result.explains(proofs, consistency_proofs)
  claim result.has_right_fork(proofs, consistency_proofs, roots)

  (consistency, known) = consistency_verdicts(consistency_proofs, roots)
  links = links_of(consistency_proofs, consistency)

  (verdicts, trails) = inclusion_verdicts(proofs, roots)
  largest = largest_sizes(links, proofs.map(proof => Entry {
    tree_size: proof.tree_size,
    index: proof.index,
  }))

  blamed = audit_blame.wrong_siblings(proofs, verdicts, links, trails)
  inclusion = List.filled_by(proofs.size, at => AuditOutcome {
    verdict: verdicts[at],
    wrong_sibling: blamed[at],
    largest_size: if verdicts[at] is :included { largest[at] } else { none },
  })

  fork = forks.earliest(Evidence { proofs, consistency_proofs, roots }, verdicts, trails, known)
  AuditReport { inclusion, consistency, fork }
}

// This keeps the accepted proofs' trails, which are slow to look up in Nodes a second time.
fn inclusion_verdicts(proofs: [Proof], roots: Roots) -> (List<Verdict>, List<Trail>) {
  proved require are_enough(roots, proofs, [])
  claim result.0.size == proofs.size and every at, proof in proofs {
    is_verdict_of(result.0[at], proof, root_in(roots, proof.tree_size))
  }

  claim are_trails(result.1, proofs, result.0)

  var nodes = Nodes.new(), verdicts = List<Verdict>(), trails = List<Trail>()
  for proof in proofs {
    (verdict, trail) = follow(proof, roots, edit nodes)
    verdicts.push(verdict)
    trails.push(trail)
  }

  (verdicts, trails)
}

// Returns a proof's verdict, and its trail if it's accepted.
fn follow(proof: Proof, roots: Roots, edit nodes: Nodes) -> (Verdict, Trail) {
  proved require if proof.is_well_formed() { roots.has(proof.tree_size) }

  if shape_fault(proof) is some(fault) { return (fault, []) }
  root = roots[proof.tree_size] else return (:missing_root, [])
  trail = nodes.ancestors(proof)
  verdict = compare_roots(trail[trail.size - 1], root)
  if verdict is :included { (verdict, trail) } else { (verdict, []) }
}

pub spec fn are_verdicts_of(
  verdicts: [ConsistencyVerdict],
  proofs: [ConsistencyProof],
  roots: Roots,
) -> Bool {
  verdicts.size == proofs.size and every at, proof in proofs {
    proof.has_verdict(verdicts[at], root_in(roots, proof.old_size), root_in(roots, proof.new_size))
  }
}

// These have their own Nodes, so that the two kinds' are never in memory at once. This keeps the
// nodes that the consistent proofs show.
fn consistency_verdicts(
  proofs: [ConsistencyProof],
  roots: Roots,
) -> (List<ConsistencyVerdict>, List<List<KnownNode>>) {
  proved require are_enough(roots, [], proofs)
  claim are_verdicts_of(result.0, proofs, roots) and are_known_nodes(result.1, proofs, roots)

  var nodes = Nodes.new(), verdicts = List<ConsistencyVerdict>(), known = List<List<KnownNode>>()
  for proof in proofs {
    checked = check_consistency(proof, roots, edit nodes)
    verdicts.push(checked.verdict)
    known.push(checked.nodes)
  }

  (verdicts, known)
}

// A proof's verdict, and the nodes that it shows, which are none unless it passes.
data Checked<V> { verdict: V, nodes: List<KnownNode> = [] }

fn check_consistency(
  proof: ConsistencyProof,
  roots: Roots,
  edit nodes: Nodes,
) -> Checked<ConsistencyVerdict> {
  proved require if proof.is_well_formed() {
    roots.has(proof.old_size) and roots.has(proof.new_size)
  }

  spec old_root = root_in(roots, proof.old_size)
  spec new_root = root_in(roots, proof.new_size)
  claim proof.has_verdict(result.verdict, old_root, new_root)
  claim every node: KnownNode {
    result.nodes.has(node) == shows_node(proof, node, old_root, new_root)
  }

  claim if not proof.is_well_formed() or old_root is none or new_root is none {
    hashing.hash_children never called
  }

  if proof.shape_fault() is some(verdict) { return Checked { verdict } }
  older = roots[proof.old_size] else return Checked { verdict: :missing_root(proof.old_size) }
  newer = roots[proof.new_size] else return Checked { verdict: :missing_root(proof.new_size) }
  growth = nodes.climb_consistency(proof, older)
  verdict = consistency.compare_roots(growth.reached, Hashes { older, newer })
  if verdict is :consistent {
    Checked { verdict, nodes: growth.nodes }
  } else {
    Checked { verdict }
  }
}

fn links_of(proofs: [ConsistencyProof], verdicts: [ConsistencyVerdict]) -> List<Link> {
  proved require verdicts.size == proofs.size and every at, proof in proofs {
    if verdicts[at] is :consistent { proof.old_size <= proof.new_size }
  }

  claim result == consistent_links(proofs, verdicts)

  var links = List<Link>()
  for at, proof in proofs {
    if verdicts[at] is :consistent {
      links.push(Link { old_size: proof.old_size, new_size: proof.new_size })
    }
  }

  links
}
