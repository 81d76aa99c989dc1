part of proved

// Whether each link's newer log extends its older one.
spec fn only_grew(logs: Logs, links: [Link]) -> Bool {
  every link in links {
    logs.get(link.old_size) is some(older)
      and logs.get(link.new_size) is some(newer)
      and older.size == link.old_size
      and extends(newer, older)
  }
}

proof fn consistent_logs_only_grew(
  proofs: [Proof],
  links: [ConsistencyProof],
  verdicts: [ConsistencyVerdict],
  heads: Heads,
  logs: Logs,
) {
  require are_roots_of(heads, logs) and not audit_collides(proofs, links, logs)
  require verdicts.size == links.size and every at, link in links {
    if verdicts[at] is :consistent {
      link.has_verdict(:consistent, heads.get(link.old_size), heads.get(link.new_size))
    }
  }

  claim only_grew(logs, consistent_links(links, verdicts))

  prove every at, link in links {
    if verdicts[at] is :consistent {
      logs.get(link.old_size) is some(older)
        and logs.get(link.new_size) is some(newer)
        and older.size == link.old_size
        and extends(newer, older)
    }
  } by {
    consistent_log_grew(link, heads, logs)
  }
}

proof fn consistent_log_grew(link: ConsistencyProof, heads: Heads, logs: Logs) {
  require are_roots_of(heads, logs) and not link_collides(link, logs)
  require link.has_verdict(:consistent, heads.get(link.old_size), heads.get(link.new_size))
  claim logs.get(link.old_size) is some(older)
    and logs.get(link.new_size) is some(newer)
    and older.size == link.old_size
    and extends(newer, older)

  (older, newer) = (logs[link.old_size], logs[link.new_size])
  growth.old_root_is_true(link.old_size, newer, tree_hash(older), link.path, true)
  growth.one_root_one_log(older, newer[..older.size])
}

// Whether the logs of two sizes have the same entries, up to and including an index.
spec fn agree(logs: Logs, a: u64, b: u64, index: u64) -> Bool {
  logs.get(a) is some(first)
    and logs.get(b) is some(second)
    and index < first.size
    and index < second.size
    and first[..index + 1] == second[..index + 1]
}

proof fn sharers_agree(logs: Logs, links: [Link], a: u64, b: u64, index: u64) {
  require only_grew(logs, links) and share(links, a, b, index)
  require logs.get(a) is some(leaves) and leaves.size == a
  claim agree(logs, a, b, index)

  prove every chain: Chain {
    if chain.joins(links, a, b, index) { agree(logs, a, b, index) }
  } by {
    chain_agrees(logs, links, chain, a, b, index, chain.sizes.size - 1)
  }
}

proof fn chain_agrees(logs: Logs, links: [Link], chain: Chain, a: u64, b: u64, index: u64, k: Int) {
  require only_grew(logs, links) and chain.joins(links, a, b, index) and 0 <= k < chain.sizes.size
  require logs.get(a) is some(leaves) and leaves.size == a
  claim agree(logs, a, chain.sizes[k], index)
  decreases k

  if k > 0 { chain_agrees(logs, links, chain, a, b, index, k - 1) }
}

// Whether this is the very proof that the log would send.
spec fn is_honest(proof: Proof, leaves: [Hash]) -> Bool {
  proof.is_well_formed()
    and proof.tree_size == leaves.size
    and proof.leaf_hash == leaves[proof.index]
    and is_audit_path(proof.path, proof.index, leaves)
}

proof fn accepted_proof_is_honest(proof: Proof, heads: Heads, logs: Logs) {
  require are_roots_of(heads, logs) and not proof_collides(proof, logs)
  require is_verdict_of(:included, proof, heads.get(proof.tree_size))
  claim logs.get(proof.tree_size) is some(leaves) and is_honest(proof, leaves)

  other_leaf_collides(proof.index, logs[proof.tree_size], proof.leaf_hash, proof.path)
}

// The leaves under a leaf's ancestor at a level.
spec fn leaves_under(leaves: [Hash], index: u64, level: Int) -> [Hash] {
  require index < leaves.size <= u64.max_value(), 0 <= level <= 64
  claim result.size == size_within(index, u64(leaves.size), level)
  claim index_within(index, level) < result.size
    and result[index_within(index, level)] == leaves[index]

  proof spans.is_within(index, u64(leaves.size), level)

  start = index - index_within(index, level)
  leaves[start..start + size_within(index, u64(leaves.size), level)]
}

// The part of an honest path that's below a level is the honest path in the subtree there.
proof fn is_honest_below(proof: Proof, leaves: [Hash], level: Int) {
  require is_honest(proof, leaves), 0 <= level <= 64
  claim is_audit_path(
    proof.path[..proof.siblings_below(level)],
    index_within(proof.index, level),
    leaves_under(leaves, proof.index, level),
  )

  decreases 64 - level

  if level < 64 {
    is_honest_below(proof, leaves, level + 1)
    one_level_down(proof, leaves, level)
  }
}

proof fn one_level_down(proof: Proof, leaves: [Hash], level: Level) {
  require proof.is_well_formed() and proof.tree_size == leaves.size
  require is_audit_path(
    proof.path[..proof.siblings_below(level + 1)],
    index_within(proof.index, level + 1),
    leaves_under(leaves, proof.index, level + 1),
  )

  claim is_audit_path(
    proof.path[..proof.siblings_below(level)],
    index_within(proof.index, level),
    leaves_under(leaves, proof.index, level),
  )

  claim if has_sibling(proof.index, proof.tree_size, level) {
    proof.path.get(proof.siblings_below(level)) is some(hash)
      and is_true(sibling_span(proof.index, proof.tree_size, level), hash, leaves)
  }

  levels.one_level_up(proof.index, proof.tree_size, level)
  children_of(leaves, proof.index, level)
  path = proof.path[..proof.siblings_below(level + 1)]
  if has_sibling(proof.index, proof.tree_size, level) {
    prove path[..path.size - 1] == proof.path[..proof.siblings_below(level)]
    unfold is_audit_path(
      path,
      index_within(proof.index, level + 1),
      leaves_under(leaves, proof.index, level + 1),
    )
  }
}

proof fn children_of(leaves: [Hash], index: u64, level: Level) {
  require index < leaves.size <= u64.max_value()

  spec size = u64(leaves.size)
  spec parent = leaves_under(leaves, index, level + 1)
  spec child = leaves_under(leaves, index, level)
  spec span = sibling_span(index, size, level)
  claim if has_sibling(index, size, level) {
    parent.size > 1
      and span.first <= span.last
      and if is_right_child(index, level) {
        child == parent[split(u64(parent.size))..]
          and leaves[span.first..span.last + 1] == parent[..split(u64(parent.size))]
      } else {
        child == parent[..split(u64(parent.size))]
          and leaves[span.first..span.last + 1] == parent[split(u64(parent.size))..]
      }
  } else {
    child == parent
  }

  levels.one_level_up(index, size, level)
  if has_sibling(index, size, level) { spans.sibling_is_the_rest(index, size, level) }
}

// Whether this is the log's own hash for the node over a span.
spec fn is_true(span: Span, hash: [u8], leaves: [Hash]) -> Bool {
  span.first <= span.last < leaves.size <= u64.max_value()
    and hash == tree_hash(leaves[span.first..span.last + 1])
}

proof fn honest_node_is_true(proof: Proof, leaves: [Hash], span: Span, hash: Hash) {
  require is_honest(proof, leaves) and has_node(proof, span, hash)
  claim is_true(span, hash, leaves)

  prove every level in 0..64 {
    if is_sibling(proof, level, span, hash) or is_ancestor(proof, level, span, hash) {
      is_true(span, hash, leaves)
    }
  } by {
    honest_level_is_true(proof, leaves, level)
  }
}

proof fn honest_level_is_true(proof: Proof, leaves: [Hash], level: Level) {
  require is_honest(proof, leaves)
  claim is_true(ancestor_span(proof.index, proof.tree_size, level), proof.ancestor(level), leaves)
  claim if has_sibling(proof.index, proof.tree_size, level) {
    proof.path.get(proof.siblings_below(level)) is some(hash)
      and is_true(sibling_span(proof.index, proof.tree_size, level), hash, leaves)
  }

  is_honest_below(proof, leaves, level + 1)
  one_level_down(proof, leaves, level)
  spans.ancestor_is_the_subtree(proof.index, proof.tree_size, level)
  audit_path_leads_to_root(
    index_within(proof.index, level),
    leaves_under(leaves, proof.index, level),
    proof.path[..proof.siblings_below(level)],
  )
}

// What an accepted proof confirms is the sibling that the suspect's own log has.
proof fn confirmed_hash_is_right(
  witness: Proof,
  suspect: Proof,
  right_path: List<Hash>,
  level: Level,
  hash: Hash,
  links: [Link],
  logs: Logs,
) {
  require only_grew(logs, links) and confirms(witness, suspect, level, hash, links)
  require logs.get(witness.tree_size) is some(leaves) and is_honest(witness, leaves)
  require is_right_path(right_path, suspect, logs)
  claim suspect.is_well_formed() and right_path.get(suspect.siblings_below(level)) == hash

  unfold confirms(witness, suspect, level, hash, links)
  (own, other) = (logs[suspect.tree_size], logs[witness.tree_size])
  span = sibling_span(suspect.index, suspect.tree_size, level)
  honest_node_is_true(witness, other, span, hash)
  sharers_agree(logs, links, suspect.tree_size, witness.tree_size, span.last)

  audit_path_leads_to_root(suspect.index, own, right_path)
  honest = Proof { ..suspect, leaf_hash: own[suspect.index], path: right_path }
  honest_level_is_true(honest, own, level)
}
