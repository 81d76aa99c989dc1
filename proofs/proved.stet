part of proved

// Whether each link's newer log extends its older one.
spec fn only_grew(logs: Logs, links: [Link]) -> Bool {
  every link in links {
    logs.get(link.old_size) is some(older)
      and logs.get(link.new_size) is some(newer)
      and older.size == link.old_size
      and extends(newer, older)
  }
}

proof fn consistent_logs_only_grew(
  proofs: [Proof],
  consistency_proofs: [ConsistencyProof],
  verdicts: [ConsistencyVerdict],
  heads: Heads,
  logs: Logs,
) {
  require are_roots_of(heads, logs) and not audit_collides(proofs, consistency_proofs, logs)
  require verdicts.size == consistency_proofs.size and every at, proof in consistency_proofs {
    if verdicts[at] is :consistent {
      proof.has_verdict(:consistent, heads.get(proof.old_size), heads.get(proof.new_size))
    }
  }

  claim only_grew(logs, consistent_links(consistency_proofs, verdicts))

  prove every at, proof in consistency_proofs {
    if verdicts[at] is :consistent {
      logs.get(proof.old_size) is some(older)
        and logs.get(proof.new_size) is some(newer)
        and older.size == proof.old_size
        and extends(newer, older)
    }
  } by {
    consistent_log_grew(proof, heads, logs)
  }
}

proof fn consistent_log_grew(proof: ConsistencyProof, heads: Heads, logs: Logs) {
  require are_roots_of(heads, logs) and not consistency_collides(proof, logs)
  require proof.has_verdict(:consistent, heads.get(proof.old_size), heads.get(proof.new_size))
  claim logs.get(proof.old_size) is some(older)
    and logs.get(proof.new_size) is some(newer)
    and older.size == proof.old_size
    and extends(newer, older)

  (older, newer) = (logs[proof.old_size], logs[proof.new_size])
  growth.old_root_is_true(proof.old_size, newer, tree_hash(older), proof.path, true)
  growth.one_root_one_log(older, newer[..older.size])
}

// Whether the logs of two sizes have the same entries, up to and including an index.
spec fn agree(logs: Logs, a: u64, b: u64, index: u64) -> Bool {
  logs.get(a) is some(first)
    and logs.get(b) is some(second)
    and index < first.size
    and index < second.size
    and first[..index + 1] == second[..index + 1]
}

proof fn sharers_agree(logs: Logs, links: [Link], a: u64, b: u64, index: u64) {
  require only_grew(logs, links) and share(links, a, b, index)
  require logs.get(a) is some(leaves) and leaves.size == a
  claim agree(logs, a, b, index)

  prove every chain: Chain {
    if chain.joins(links, a, b, index) { agree(logs, a, b, index) }
  } by {
    chain_agrees(logs, links, chain, a, b, index, chain.sizes.size - 1)
  }
}

proof fn chain_agrees(logs: Logs, links: [Link], chain: Chain, a: u64, b: u64, index: u64, k: Int) {
  require only_grew(logs, links) and chain.joins(links, a, b, index) and 0 <= k < chain.sizes.size
  require logs.get(a) is some(leaves) and leaves.size == a
  claim agree(logs, a, chain.sizes[k], index)
  decreases k

  if k > 0 { chain_agrees(logs, links, chain, a, b, index, k - 1) }
}

// Whether this is the very proof that the log would send.
spec fn is_honest(proof: Proof, leaves: [Hash]) -> Bool {
  proof.is_well_formed()
    and proof.tree_size == leaves.size
    and proof.leaf_hash == leaves[proof.index]
    and is_audit_path(proof.path, proof.index, leaves)
}

proof fn accepted_proof_is_honest(proof: Proof, heads: Heads, logs: Logs) {
  require are_roots_of(heads, logs) and not inclusion_collides(proof, logs)
  require is_verdict_of(:included, proof, heads.get(proof.tree_size))
  claim logs.get(proof.tree_size) is some(leaves) and is_honest(proof, leaves)

  other_leaf_collides(proof.index, logs[proof.tree_size], proof.leaf_hash, proof.path)
}

// The leaves under a leaf's ancestor at a level.
spec fn leaves_under(leaves: [Hash], index: u64, level: Int) -> [Hash] {
  require index < leaves.size <= u64.max_value(), 0 <= level <= 64
  claim result.size == size_within(index, u64(leaves.size), level)
  claim index_within(index, level) < result.size
    and result[index_within(index, level)] == leaves[index]

  proof spans.is_within(index, u64(leaves.size), level)

  start = index - index_within(index, level)
  leaves[start..start + size_within(index, u64(leaves.size), level)]
}

// The part of an honest path that's below a level is the honest path in the subtree there.
proof fn is_honest_below(proof: Proof, leaves: [Hash], level: Int) {
  require is_honest(proof, leaves), 0 <= level <= 64
  claim is_audit_path(
    proof.path[..proof.siblings_below(level)],
    index_within(proof.index, level),
    leaves_under(leaves, proof.index, level),
  )

  decreases 64 - level

  if level < 64 {
    is_honest_below(proof, leaves, level + 1)
    one_level_down(proof, leaves, level)
  }
}

proof fn one_level_down(proof: Proof, leaves: [Hash], level: Level) {
  require proof.is_well_formed() and proof.tree_size == leaves.size
  require is_audit_path(
    proof.path[..proof.siblings_below(level + 1)],
    index_within(proof.index, level + 1),
    leaves_under(leaves, proof.index, level + 1),
  )

  claim is_audit_path(
    proof.path[..proof.siblings_below(level)],
    index_within(proof.index, level),
    leaves_under(leaves, proof.index, level),
  )

  claim if has_sibling(proof.index, proof.tree_size, level) {
    proof.path.get(proof.siblings_below(level)) is some(hash)
      and is_true(sibling_span(proof.index, proof.tree_size, level), hash, leaves)
  }

  levels.one_level_up(proof.index, proof.tree_size, level)
  children_of(leaves, proof.index, level)
  path = proof.path[..proof.siblings_below(level + 1)]
  if has_sibling(proof.index, proof.tree_size, level) {
    prove path[..path.size - 1] == proof.path[..proof.siblings_below(level)]
    unfold is_audit_path(
      path,
      index_within(proof.index, level + 1),
      leaves_under(leaves, proof.index, level + 1),
    )
  }
}

proof fn children_of(leaves: [Hash], index: u64, level: Level) {
  require index < leaves.size <= u64.max_value()

  spec size = u64(leaves.size)
  spec parent = leaves_under(leaves, index, level + 1)
  spec child = leaves_under(leaves, index, level)
  spec span = sibling_span(index, size, level)
  claim if has_sibling(index, size, level) {
    parent.size > 1
      and span.first <= span.last
      and if is_right_child(index, level) {
        child == parent[split(u64(parent.size))..]
          and leaves[span.first..span.last + 1] == parent[..split(u64(parent.size))]
      } else {
        child == parent[..split(u64(parent.size))]
          and leaves[span.first..span.last + 1] == parent[split(u64(parent.size))..]
      }
  } else {
    child == parent
  }

  levels.one_level_up(index, size, level)
  if has_sibling(index, size, level) { spans.sibling_is_the_rest(index, size, level) }
}

// Whether this is the log's own hash for the node over a span.
spec fn is_true(span: Span, hash: [u8], leaves: [Hash]) -> Bool {
  span.first <= span.last < leaves.size <= u64.max_value()
    and hash == tree_hash(leaves[span.first..span.last + 1])
}

proof fn honest_node_is_true(proof: Proof, leaves: [Hash], span: Span, hash: Hash) {
  require is_honest(proof, leaves) and has_node(proof, span, hash)
  claim is_true(span, hash, leaves)

  prove every level in 0..64 {
    if is_sibling(proof, level, span, hash) { is_true(span, hash, leaves) }
  } by {
    honest_sibling_is_true(proof, leaves, level)
  }

  prove every level in 0..=64 {
    if is_ancestor(proof, level, span, hash) { is_true(span, hash, leaves) }
  } by {
    honest_ancestor_is_true(proof, leaves, level)
  }
}

proof fn honest_sibling_is_true(proof: Proof, leaves: [Hash], level: Level) {
  require is_honest(proof, leaves)
  claim if has_sibling(proof.index, proof.tree_size, level) {
    proof.path.get(proof.siblings_below(level)) is some(hash)
      and is_true(sibling_span(proof.index, proof.tree_size, level), hash, leaves)
  }

  is_honest_below(proof, leaves, level + 1)
  one_level_down(proof, leaves, level)
}

proof fn honest_ancestor_is_true(proof: Proof, leaves: [Hash], level: NodeLevel) {
  require is_honest(proof, leaves)
  claim is_true(ancestor_span(proof.index, proof.tree_size, level), proof.ancestor(level), leaves)

  is_honest_below(proof, leaves, level)
  spans.ancestor_is_the_subtree(proof.index, proof.tree_size, level)
  audit_path_leads_to_root(
    index_within(proof.index, level),
    leaves_under(leaves, proof.index, level),
    proof.path[..proof.siblings_below(level)],
  )
}

// What an accepted proof confirms is the sibling that the suspect's own log has.
proof fn confirmed_hash_is_right(
  witness: Proof,
  suspect: Proof,
  right_path: List<Hash>,
  level: Level,
  hash: Hash,
  links: [Link],
  logs: Logs,
) {
  require only_grew(logs, links) and confirms(witness, suspect, level, hash, links)
  require logs.get(witness.tree_size) is some(leaves) and is_honest(witness, leaves)
  require is_right_path(right_path, suspect, logs)
  claim suspect.is_well_formed() and right_path.get(suspect.siblings_below(level)) == hash

  unfold confirms(witness, suspect, level, hash, links)
  (own, other) = (logs[suspect.tree_size], logs[witness.tree_size])
  span = sibling_span(suspect.index, suspect.tree_size, level)
  honest_node_is_true(witness, other, span, hash)
  sharers_agree(logs, links, suspect.tree_size, witness.tree_size, span.last)

  audit_path_leads_to_root(suspect.index, own, right_path)
  honest = Proof { ..suspect, leaf_hash: own[suspect.index], path: right_path }
  honest_sibling_is_true(honest, own, level)
}

// Whether the audit asked about just the sizes that it needs, and got the history's answers.
spec fn has_roots_from(evidence: Evidence, heads: Heads) -> Bool {
  Evidence { proofs, consistency_proofs, roots } = evidence
  are_enough(roots, proofs, consistency_proofs) and every size, root in roots {
    is_needed(size, proofs, consistency_proofs) and root == heads.get(size)
  }
}

spec fn is_report_of(report: AuditReport, evidence: Evidence, heads: Heads) -> Bool {
  has_roots_from(evidence, heads)
    and report.has_right_fork(evidence.proofs, evidence.consistency_proofs, evidence.roots)
}

proof fn side_is_shown(side: ForkSide, span: Span, evidence: Evidence, heads: Heads) {
  require has_roots_from(evidence, heads)
  require holds_up(side, span, evidence.proofs, evidence.consistency_proofs, heads)
  claim evidence.shows(side, span)
}

proof fn report_heeds(
  report: AuditReport,
  evidence: Evidence,
  heads: Heads,
  span: Span,
  a: ForkSide,
  b: ForkSide,
) {
  require is_report_of(report, evidence, heads) and a.hash != b.hash
  require holds_up(a, span, evidence.proofs, evidence.consistency_proofs, heads)
  require holds_up(b, span, evidence.proofs, evidence.consistency_proofs, heads)
  claim is_at_or_before(report.fork, span)

  side_is_shown(a, span, evidence, heads)
  side_is_shown(b, span, evidence, heads)
  unfold evidence.has_nothing_better(report.fork)
}

// The same source, with the place that its proof has in another audit.
spec fn moved(source: ForkSource, from: Evidence, to: Evidence) -> ForkSource {
  if source is :inclusion_proof(at)
      and from.proofs.get(at) is some(proof)
      and to.proofs.find(proof) is some(place) {
    return :inclusion_proof(place)
  }

  if source is :consistency_proof(at)
      and from.consistency_proofs.get(at) is some(proof)
      and to.consistency_proofs.find(proof) is some(place) {
    return :consistency_proof(place)
  }

  source
}

proof fn moved_side_holds_up(
  side: ForkSide,
  span: Span,
  from: Evidence,
  to: Evidence,
  heads: Heads,
) {
  require has_roots_from(from, heads) and from.shows(side, span)
  require has_all(to.proofs, to.consistency_proofs, from.proofs, from.consistency_proofs)

  spec same = ForkSide { ..side, source: moved(side.source, from, to) }
  claim holds_up(same, span, to.proofs, to.consistency_proofs, heads)
}

proof fn more_proofs_keep_a_fork(
  report: AuditReport,
  evidence: Evidence,
  other: AuditReport,
  more: Evidence,
  heads: Heads,
) {
  require is_report_of(report, evidence, heads) and is_report_of(other, more, heads)
  require has_all(
    more.proofs, more.consistency_proofs, evidence.proofs, evidence.consistency_proofs,
  )
  claim if report.fork is some(fork) { is_at_or_before(other.fork, fork.span()) }

  if report.fork is some(fork) {
    // The other audit has both sides too, though perhaps in other places.
    moved_side_holds_up(fork.smaller, fork.span(), evidence, more, heads)
    moved_side_holds_up(fork.larger, fork.span(), evidence, more, heads)
    a = ForkSide { ..fork.smaller, source: moved(fork.smaller.source, evidence, more) }
    b = ForkSide { ..fork.larger, source: moved(fork.larger.source, evidence, more) }
    report_heeds(other, more, heads, fork.span(), a, b)
  }
}

// A path that leads to the root of a subtree of the log has only the log's own nodes.
proof fn node_on_path_is_true(
  node: KnownNode,
  leaves: [Hash],
  first: u64,
  old_size: u64,
  size: u64,
  old_root: [u8],
  path: [Hash],
) {
  require 0 < old_size <= size and first + size <= leaves.size <= u64.max_value()

  spec subtree = leaves[first..first + size]
  claim if is_on_path(node, first, old_size, size, old_root, path)
      and implied_new_root(old_size, size, old_root, path) == tree_hash(subtree) {
    is_true(node.span, node.hash, leaves) or path_collides(old_size, subtree, old_root, path)
  }

  decreases size

  if old_size < size and path.size > 0 {
    left = split(size)
    below = path[..path.size - 1]
    if old_size <= left {
      node_on_path_is_true(node, leaves, first, old_size, left, old_root, below)
    } else {
      node_on_path_is_true(
        node,
        leaves,
        first + left,
        old_size - left,
        size - left,
        old_root,
        below,
      )
    }
  }
}

proof fn consistent_node_is_true(
  proof: ConsistencyProof,
  node: KnownNode,
  heads: Heads,
  logs: Logs,
) {
  require are_roots_of(heads, logs) and not consistency_collides(proof, logs)
  require shows_node(proof, node, heads.get(proof.old_size), heads.get(proof.new_size))
  claim logs.get(proof.new_size) is some(leaves)
    and leaves.size == proof.new_size
    and is_true(node.span, node.hash, leaves)

  (older, newer) = (logs[proof.old_size], logs[proof.new_size])
  node_on_path_is_true(node, newer, 0, proof.old_size, proof.new_size, tree_hash(older), proof.path)
}

proof fn side_is_true(side: ForkSide, span: Span, evidence: Evidence, heads: Heads, logs: Logs) {
  require are_roots_of(heads, logs) and has_roots_from(evidence, heads)
  require not audit_collides(evidence.proofs, evidence.consistency_proofs, logs)
  require evidence.shows(side, span)
  claim logs.get(side.tree_size) is some(leaves)
    and leaves.size == side.tree_size
    and is_true(span, side.hash, leaves)

  match side.source {
    :inclusion_proof(at) => {
      accepted_proof_is_honest(evidence.proofs[at], heads, logs)
      honest_node_is_true(evidence.proofs[at], logs[side.tree_size], span, side.hash)
    }
    :consistency_proof(at) => {
      node = KnownNode { span, hash: side.hash }
      consistent_node_is_true(evidence.consistency_proofs[at], node, heads, logs)
    }
    :stored_root => {}
  }
}
