// What an audit can believe about the log's nodes. Its witnesses are its accepted proofs, its
// consistent proofs and the stored roots that it asked about. Anyone can send a proof that fails,
// so those show nothing.

import ./consistency { ConsistencyProof, ConsistencyVerdict }
import ./descents { Hashes }
import ./hashing { Hash }
import ./lookups { Roots, are_enough, root_in }
import ./nodes { Nodes }
import ./paths { Proof }
import ./spans { KnownNode, are_nodes_of, shows_node, span_from }
import ./verdicts { Verdict, compare_roots, is_verdict_of, shape_fault }

pub data Witness { source: ForkSource, tree_size: u64, nodes: List<KnownNode> }

// A proof's case holds its place in the audit's list of that kind.
pub type ForkSource = inclusion_proof(Size) | consistency_proof(Size) | stored_root

ForkSource is Shown {
  fn text(self) -> Text {
    match self {
      :inclusion_proof(at) => "inclusion proof {at}"
      :consistency_proof(at) => "consistency proof {at}"
      :stored_root => "the stored root"
    }
  }
}

// A verdict for each proof of one kind, and a witness for each that passed.
pub data Findings<V> { verdicts: List<V> = [], witnesses: List<Witness> = [] }

// One proof's verdict, and its nodes if it passed.
data Checked<V> { verdict: V, nodes: List<KnownNode>? = none }

pub fn check_inclusion_proofs(proofs: [Proof], roots: Roots) -> Findings<Verdict> {
  proved require are_enough(roots, proofs, [])
  claim result.verdicts.size == proofs.size and every at, proof in proofs {
    is_verdict_of(result.verdicts[at], proof, root_in(roots, proof.tree_size))
  }

  claim are_accepted(result.witnesses, proofs, result.verdicts)

  var hashed = Nodes.new(), found = Findings<Verdict> {}
  for at, proof in proofs {
    found.add(:inclusion_proof(at), proof.tree_size, check_inclusion(proof, roots, edit hashed))
  }

  found
}

// These have their own Nodes, so that the two kinds' are never in memory at once.
pub fn check_consistency_proofs(
  proofs: [ConsistencyProof],
  roots: Roots,
) -> Findings<ConsistencyVerdict> {
  proved require are_enough(roots, [], proofs)
  claim are_verdicts_of(result.verdicts, proofs, roots)
  claim are_consistent(result.witnesses, proofs, roots)

  var hashed = Nodes.new(), found = Findings<ConsistencyVerdict> {}
  for at, proof in proofs {
    found.add(:consistency_proof(at), proof.new_size, check_consistency(proof, roots, edit hashed))
  }

  found
}

// A stored root is the node over all of its tree's entries.
pub fn stored_roots(roots: Roots) -> List<Witness> {
  claim are_stored_roots(result, roots)

  roots.filter_map((tree_size, root) => stored_root(tree_size, root))
}

fn stored_root(tree_size: u64, root: Hash?) -> Witness? {
  if tree_size == 0 { return none }
  node = KnownNode { span: span_from(0, tree_size), hash: try root }
  Witness { source: :stored_root, tree_size, nodes: [node] }
}

fn Findings.add(edit self, source: ForkSource, tree_size: u64, take checked: Checked<V>) {
  Checked { verdict, nodes: shown } = take checked
  @verdicts.push(verdict)
  nodes = take shown else return
  @witnesses.push(Witness { source, tree_size, nodes })
}

fn check_inclusion(proof: Proof, roots: Roots, edit hashed: Nodes) -> Checked<Verdict> {
  proved require if proof.is_well_formed() { roots.has(proof.tree_size) }
  claim is_verdict_of(result.verdict, proof, root_in(roots, proof.tree_size))
  claim (result.nodes is not none) == (result.verdict is :included)
  claim if result.nodes is some(nodes) { are_nodes_of(nodes, proof) }

  if shape_fault(proof) is some(verdict) { return Checked { verdict } }
  root = roots[proof.tree_size] else return Checked { verdict: :missing_root }
  trail = hashed.climb_inclusion(proof)
  verdict = compare_roots(trail.reached, root)
  if verdict is not :included { return Checked { verdict } }
  Checked { verdict, nodes: trail.nodes }
}

fn check_consistency(
  proof: ConsistencyProof,
  roots: Roots,
  edit hashed: Nodes,
) -> Checked<ConsistencyVerdict> {
  proved require if proof.is_well_formed() {
    roots.has(proof.old_size) and roots.has(proof.new_size)
  }

  spec old_root = root_in(roots, proof.old_size)
  spec new_root = root_in(roots, proof.new_size)
  claim proof.has_verdict(result.verdict, old_root, new_root)
  claim are_shown_by(result.nodes else [], proof, roots)
  claim if not proof.is_well_formed() or old_root is none or new_root is none {
    hashing.hash_children never called
  }

  if proof.shape_fault() is some(verdict) { return Checked { verdict } }
  older = roots[proof.old_size] else return Checked { verdict: :missing_root(proof.old_size) }
  newer = roots[proof.new_size] else return Checked { verdict: :missing_root(proof.new_size) }
  trail = hashed.climb_consistency(proof, older)
  verdict = consistency.compare_roots(trail.reached, Hashes { older, newer })
  if verdict is not :consistent { return Checked { verdict } }
  Checked { verdict, nodes: trail.nodes }
}

pub spec fn are_verdicts_of(
  verdicts: [ConsistencyVerdict],
  proofs: [ConsistencyProof],
  roots: Roots,
) -> Bool {
  verdicts.size == proofs.size and every at, proof in proofs {
    proof.has_verdict(verdicts[at], root_in(roots, proof.old_size), root_in(roots, proof.new_size))
  }
}

// Whether the witnesses are just the accepted proofs, each with its own size and all of its nodes.
pub spec fn are_accepted(witnesses: [Witness], proofs: [Proof], verdicts: [Verdict]) -> Bool {
  proofs.size == verdicts.size
    and (every witness in witnesses {
      witness.source is :inclusion_proof(at)
        and verdicts.get(at) is some(:included)
        and witness.tree_size == proofs[at].tree_size
        and are_nodes_of(witness.nodes, proofs[at])
    })
    and every at: Size {
      if verdicts.get(at) is some(:included) { has_source(witnesses, :inclusion_proof(at)) }
    }
}

// The same, for the consistency proofs that show any node.
pub spec fn are_consistent(witnesses: [Witness], proofs: [ConsistencyProof], roots: Roots) -> Bool {
  (every witness in witnesses {
    witness.source is :consistency_proof(at)
      and at < proofs.size
      and witness.tree_size == proofs[at].new_size
      and are_shown_by(witness.nodes, proofs[at], roots)
  })
    and every at: Size {
      if at < proofs.size {
        has_source(witnesses, :consistency_proof(at)) or are_shown_by([], proofs[at], roots)
      }
    }
}

// The same, for the roots that were found.
pub spec fn are_stored_roots(witnesses: [Witness], roots: Roots) -> Bool {
  (every witness in witnesses {
    Witness { source, tree_size, nodes } = witness
    source is :stored_root
      and tree_size > 0
      and root_in(roots, tree_size) is some(hash)
      and nodes == [KnownNode { span: span_from(0, tree_size), hash }]
  })
    and every size, root in roots {
      if size > 0 and root is not none {
        any witness in witnesses { witness.tree_size == size }
      }
    }
}

pub spec fn has_source(witnesses: [Witness], source: ForkSource) -> Bool {
  any witness in witnesses { witness.source == source }
}

pub spec fn are_shown_by(nodes: [KnownNode], proof: ConsistencyProof, roots: Roots) -> Bool {
  opaque
  every node: KnownNode {
    nodes.has(node)
      == shows_node(proof, node, root_in(roots, proof.old_size), root_in(roots, proof.new_size))
  }
}
