part of proved

// Whether each link's newer log extends its older one.
spec fn only_grew(logs: Logs, links: [Link]) -> Bool {
  every link in links {
    logs.get(link.old_size) is some(older)
      and logs.get(link.new_size) is some(newer)
      and older.size == link.old_size
      and extends(newer, older)
  }
}

proof fn consistent_logs_only_grew(
  proofs: [Proof],
  links: [ConsistencyProof],
  verdicts: [ConsistencyVerdict],
  heads: Heads,
  logs: Logs,
) {
  require are_roots_of(heads, logs) and not audit_collides(proofs, links, logs)
  require verdicts.size == links.size and every at, link in links {
    if verdicts[at] is :consistent {
      link.has_verdict(:consistent, heads.get(link.old_size), heads.get(link.new_size))
    }
  }

  claim only_grew(logs, consistent_links(links, verdicts))

  prove every at, link in links {
    if verdicts[at] is :consistent {
      logs.get(link.old_size) is some(older)
        and logs.get(link.new_size) is some(newer)
        and older.size == link.old_size
        and extends(newer, older)
    }
  } by {
    consistent_log_grew(link, heads, logs)
  }
}

proof fn consistent_log_grew(link: ConsistencyProof, heads: Heads, logs: Logs) {
  require are_roots_of(heads, logs) and not link_collides(link, logs)
  require link.has_verdict(:consistent, heads.get(link.old_size), heads.get(link.new_size))
  claim logs.get(link.old_size) is some(older)
    and logs.get(link.new_size) is some(newer)
    and older.size == link.old_size
    and extends(newer, older)

  (older, newer) = (logs[link.old_size], logs[link.new_size])
  growth.old_root_is_true(link.old_size, newer, tree_hash(older), link.path, true)
  growth.one_root_one_log(older, newer[..older.size])
}

// Whether the logs of two sizes have the same entries, up to and including an index.
spec fn agree(logs: Logs, a: u64, b: u64, index: u64) -> Bool {
  logs.get(a) is some(first)
    and logs.get(b) is some(second)
    and index < first.size
    and index < second.size
    and first[..index + 1] == second[..index + 1]
}

proof fn sharers_agree(logs: Logs, links: [Link], a: u64, b: u64, index: u64) {
  require only_grew(logs, links) and share(links, a, b, index)
  require logs.get(a) is some(leaves) and leaves.size == a
  claim agree(logs, a, b, index)

  prove every chain: Chain {
    if chain.joins(links, a, b, index) { agree(logs, a, b, index) }
  } by {
    chain_agrees(logs, links, chain, a, b, index, chain.sizes.size - 1)
  }
}

proof fn chain_agrees(logs: Logs, links: [Link], chain: Chain, a: u64, b: u64, index: u64, k: Int) {
  require only_grew(logs, links) and chain.joins(links, a, b, index) and 0 <= k < chain.sizes.size
  require logs.get(a) is some(leaves) and leaves.size == a
  claim agree(logs, a, chain.sizes[k], index)
  decreases k

  if k > 0 { chain_agrees(logs, links, chain, a, b, index, k - 1) }
}

// Whether this is the very proof that the log would send.
spec fn is_honest(proof: Proof, leaves: [Hash]) -> Bool {
  proof.is_well_formed()
    and proof.tree_size == leaves.size
    and proof.leaf_hash == leaves[proof.index]
    and is_audit_path(proof.path, proof.index, leaves)
}

proof fn accepted_proof_is_honest(proof: Proof, heads: Heads, logs: Logs) {
  require are_roots_of(heads, logs) and not proof_collides(proof, logs)
  require is_verdict_of(:included, proof, heads.get(proof.tree_size))
  claim logs.get(proof.tree_size) is some(leaves) and is_honest(proof, leaves)

  other_leaf_collides(proof.index, logs[proof.tree_size], proof.leaf_hash, proof.path)
}

// The leaves under a leaf's ancestor at a level.
spec fn leaves_under(leaves: [Hash], index: u64, level: Int) -> [Hash] {
  require index < leaves.size <= u64.max_value(), 0 <= level <= 64
  claim result.size == size_within(index, u64(leaves.size), level)
  claim index_within(index, level) < result.size
    and result[index_within(index, level)] == leaves[index]

  proof spans.is_within(index, u64(leaves.size), level)

  start = index - index_within(index, level)
  leaves[start..start + size_within(index, u64(leaves.size), level)]
}

// The part of an honest path that's below a level is the honest path in the subtree there.
proof fn is_honest_below(proof: Proof, leaves: [Hash], level: Int) {
  require is_honest(proof, leaves), 0 <= level <= 64
  claim is_audit_path(
    proof.path[..proof.siblings_below(level)],
    index_within(proof.index, level),
    leaves_under(leaves, proof.index, level),
  )

  decreases 64 - level

  if level < 64 {
    is_honest_below(proof, leaves, level + 1)
    one_level_down(proof, leaves, level)
  }
}

proof fn one_level_down(proof: Proof, leaves: [Hash], level: Level) {
  require proof.is_well_formed() and proof.tree_size == leaves.size
  require is_audit_path(
    proof.path[..proof.siblings_below(level + 1)],
    index_within(proof.index, level + 1),
    leaves_under(leaves, proof.index, level + 1),
  )

  claim is_audit_path(
    proof.path[..proof.siblings_below(level)],
    index_within(proof.index, level),
    leaves_under(leaves, proof.index, level),
  )

  claim if has_sibling(proof.index, proof.tree_size, level) {
    proof.path.get(proof.siblings_below(level)) is some(hash)
      and is_true(sibling_span(proof.index, proof.tree_size, level), hash, leaves)
  }

  levels.one_level_up(proof.index, proof.tree_size, level)
  children_of(leaves, proof.index, level)
  path = proof.path[..proof.siblings_below(level + 1)]
  if has_sibling(proof.index, proof.tree_size, level) {
    prove path[..path.size - 1] == proof.path[..proof.siblings_below(level)]
    unfold is_audit_path(
      path,
      index_within(proof.index, level + 1),
      leaves_under(leaves, proof.index, level + 1),
    )
  }
}

proof fn children_of(leaves: [Hash], index: u64, level: Level) {
  require index < leaves.size <= u64.max_value()

  spec size = u64(leaves.size)
  spec parent = leaves_under(leaves, index, level + 1)
  spec child = leaves_under(leaves, index, level)
  spec span = sibling_span(index, size, level)
  claim if has_sibling(index, size, level) {
    parent.size > 1
      and span.first <= span.last
      and if is_right_child(index, level) {
        child == parent[split(u64(parent.size))..]
          and leaves[span.first..span.last + 1] == parent[..split(u64(parent.size))]
      } else {
        child == parent[..split(u64(parent.size))]
          and leaves[span.first..span.last + 1] == parent[split(u64(parent.size))..]
      }
  } else {
    child == parent
  }

  levels.one_level_up(index, size, level)
  if has_sibling(index, size, level) { spans.sibling_is_the_rest(index, size, level) }
}

// Whether this is the log's own hash for the node over a span.
spec fn is_true(span: Span, hash: [u8], leaves: [Hash]) -> Bool {
  span.first <= span.last < leaves.size <= u64.max_value()
    and hash == tree_hash(leaves[span.first..span.last + 1])
}

proof fn honest_node_is_true(proof: Proof, leaves: [Hash], span: Span, hash: Hash) {
  require is_honest(proof, leaves) and has_node(proof, span, hash)
  claim is_true(span, hash, leaves)

  prove every level in 0..64 {
    if is_sibling(proof, level, span, hash) or is_ancestor(proof, level, span, hash) {
      is_true(span, hash, leaves)
    }
  } by {
    honest_level_is_true(proof, leaves, level)
  }
}

proof fn honest_level_is_true(proof: Proof, leaves: [Hash], level: Level) {
  require is_honest(proof, leaves)
  claim is_true(ancestor_span(proof.index, proof.tree_size, level), proof.ancestor(level), leaves)
  claim if has_sibling(proof.index, proof.tree_size, level) {
    proof.path.get(proof.siblings_below(level)) is some(hash)
      and is_true(sibling_span(proof.index, proof.tree_size, level), hash, leaves)
  }

  is_honest_below(proof, leaves, level + 1)
  one_level_down(proof, leaves, level)
  spans.ancestor_is_the_subtree(proof.index, proof.tree_size, level)
  audit_path_leads_to_root(
    index_within(proof.index, level),
    leaves_under(leaves, proof.index, level),
    proof.path[..proof.siblings_below(level)],
  )
}

// What an accepted proof confirms is the sibling that the suspect's own log has.
proof fn confirmed_hash_is_right(
  witness: Proof,
  suspect: Proof,
  right_path: List<Hash>,
  level: Level,
  hash: Hash,
  links: [Link],
  logs: Logs,
) {
  require only_grew(logs, links) and confirms(witness, suspect, level, hash, links)
  require logs.get(witness.tree_size) is some(leaves) and is_honest(witness, leaves)
  require is_right_path(right_path, suspect, logs)
  claim suspect.is_well_formed() and right_path.get(suspect.siblings_below(level)) == hash

  unfold confirms(witness, suspect, level, hash, links)
  (own, other) = (logs[suspect.tree_size], logs[witness.tree_size])
  span = sibling_span(suspect.index, suspect.tree_size, level)
  honest_node_is_true(witness, other, span, hash)
  sharers_agree(logs, links, suspect.tree_size, witness.tree_size, span.last)

  audit_path_leads_to_root(suspect.index, own, right_path)
  honest = Proof { ..suspect, leaf_hash: own[suspect.index], path: right_path }
  honest_level_is_true(honest, own, level)
}

// A root is left out just when it's over more entries than any other node can be.
proof fn root_is_a_node(proof: Proof, span: Span, hash: Hash) {
  require has_node_or_root(proof, span, hash)
  claim has_node(proof, span, hash) == (span.last - span.first < 1 << 63)

  prove every level in 0..64 {
    if is_sibling(proof, level, span, hash) or is_ancestor(proof, level, span, hash) {
      span.last - span.first < 1 << 63
    }
  } by {
    // Both kinds of node are some leaf's ancestor.
    span_is_at_most_half(proof.index, proof.tree_size, level)
    span_is_at_most_half(proof.index ^ (u64(1) << level), proof.tree_size, level)
  }

  if not has_node(proof, span, hash) and proof.tree_size <= 1 << 63 {
    top = levels.height(proof.tree_size)
    levels.top_is_whole_tree(proof.index, proof.tree_size)
    spans.ancestor_is_the_subtree(proof.index, proof.tree_size, top)
    prove is_ancestor(proof, top, span, hash)
  }
}

proof fn span_is_at_most_half(index: u64, tree_size: u64, level: Level) {
  require tree_size > 0

  spec span = ancestor_span(index, tree_size, level)
  claim span.last - span.first < 1 << 63 by bits
}

proof fn dispute_is_heeded(
  found: Fork?,
  span: Span,
  a: Size,
  a_hash: Hash,
  b: Size,
  b_hash: Hash,
  proofs: [Proof],
  verdicts: [Verdict],
) {
  require misses_none(found, proofs, verdicts) and proofs.size == verdicts.size
  require a < proofs.size and verdicts[a] is :included and has_node(proofs[a], span, a_hash)
  require b < proofs.size and verdicts[b] is :included and has_node(proofs[b], span, b_hash)
  claim a_hash == b_hash or is_at_or_before(found, span)

  prove ForkSide { at: a, tree_size: proofs[a].tree_size, hash: a_hash }.is_of(
    span, proofs, verdicts,
  )
  prove ForkSide { at: b, tree_size: proofs[b].tree_size, hash: b_hash }.is_of(
    span, proofs, verdicts,
  )
}

spec fn is_report_of(report: AuditReport, proofs: [Proof], heads: Heads) -> Bool {
  report.inclusion.size == proofs.size <= 1 << 56
    and report.has_right_fork(proofs)
    and every at, proof in proofs {
      (report.inclusion[at].verdict is :included)
        == is_verdict_of(:included, proof, heads.get(proof.tree_size))
    }
}

proof fn report_heeds(
  report: AuditReport,
  proofs: [Proof],
  heads: Heads,
  span: Span,
  a: Size,
  a_hash: Hash,
  b: Size,
  b_hash: Hash,
) {
  require is_report_of(report, proofs, heads)
  require a < proofs.size and has_node_or_root(proofs[a], span, a_hash)
  require b < proofs.size and has_node_or_root(proofs[b], span, b_hash) and a_hash != b_hash
  claim if report.inclusion[a].verdict is :included and report.inclusion[b].verdict is :included {
    is_at_or_before(report.fork, span)
  }

  verdicts = report.inclusion.map(outcome => outcome.verdict)
  if verdicts[a] is :included and verdicts[b] is :included {
    // If either isn't a node, both are roots of one size, and so they're the same stored hash.
    root_is_a_node(proofs[a], span, a_hash)
    root_is_a_node(proofs[b], span, b_hash)
    prove has_node(proofs[a], span, a_hash)
    dispute_is_heeded(report.fork, span, a, a_hash, b, b_hash, proofs, verdicts)
  }
}

proof fn more_proofs_keep_a_fork(
  report: AuditReport,
  proofs: [Proof],
  other: AuditReport,
  more: [Proof],
  heads: Heads,
) {
  require is_report_of(report, proofs, heads) and is_report_of(other, more, heads)
  require every proof in proofs { more.has(proof) }
  claim if report.fork is some(fork) { is_at_or_before(other.fork, fork.span()) }

  if report.fork is some(fork) {
    if more.find(proofs[fork.smaller.at]) is some(a)
        and more.find(proofs[fork.larger.at]) is some(b) {
      others = other.inclusion.map(outcome => outcome.verdict)
      dispute_is_heeded(
        other.fork,
        fork.span(),
        a,
        fork.smaller.hash,
        b,
        fork.larger.hash,
        more,
        others,
      )
    }
  }
}

proof fn side_is_true(
  side: ForkSide,
  span: Span,
  proofs: [Proof],
  verdicts: [Verdict],
  heads: Heads,
  logs: Logs,
) {
  require are_roots_of(heads, logs) and not audit_collides(proofs, [], logs)
  require side.is_of(span, proofs, verdicts)
  require verdicts.size == proofs.size and every at, proof in proofs {
    if verdicts[at] is :included { is_verdict_of(:included, proof, heads.get(proof.tree_size)) }
  }

  claim logs.get(side.tree_size) is some(leaves)
    and leaves.size == side.tree_size
    and is_true(span, side.hash, leaves)

  accepted_proof_is_honest(proofs[side.at], heads, logs)
  honest_node_is_true(proofs[side.at], logs[side.tree_size], span, side.hash)
}
