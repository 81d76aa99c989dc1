part of forks

spec fn Evidence.has_verdicts(self, verdicts: [Verdict]) -> Bool {
  verdicts.size == @proofs.size and every at, proof in @proofs {
    is_verdict_of(verdicts[at], proof, root_in(@roots, proof.tree_size))
  }
}

spec fn Search.is_shown_by(self, evidence: Evidence) -> Bool {
  (every span, side in @firsts { evidence.shows(side, span) })
    and if @found is some(fork) { evidence.shows_fork(fork) }
}

spec fn Search.has_only_inclusion_proofs(self) -> Bool {
  (every _, side in @firsts { side.source is :inclusion_proof(_) })
    and if @found is some(fork) { are_inclusion_proofs(fork.smaller, fork.larger) }
}

// Whether this hash agrees with the first side that had its node, unless the fork is no later.
spec fn Search.covers(self, span: Span, hash: Hash) -> Bool {
  is_at_or_before(@found, span) or (@firsts.get(span) is some(first) and first.hash == hash)
}

spec fn Search.covers_root(self, size: u64, root: Hash?) -> Bool {
  if size > 0 and root is some(hash) { @covers(span_from(0, size), hash) }
}

// Whether it has kept each node's first side, and has only changed its fork for an earlier one.
spec fn Search.goes_on_from(self, earlier: Search) -> Bool {
  (every span, side in earlier.firsts { @firsts.get(span) == side })
    and (@found == earlier.found
      or (@found is some(fork) and not is_at_or_before(earlier.found, fork.span())))
}

spec fn Search.covers_witnesses(self, count: Int, proofs: [Proof], verdicts: [Verdict]) -> Bool {
  every each: Sighting {
    if each.at < count and each.is_witness(proofs, verdicts) { @covers(each.span, each.hash) }
  }
}

spec fn Search.covers_inclusion_proofs(self, evidence: Evidence) -> Bool {
  every span: Span {
    every side: ForkSide {
      if evidence.shows(side, span) and side.source is :inclusion_proof(_) {
        @covers(span, side.hash)
      }
    }
  }
}

proof fn witness_is_a_side(each: Sighting, evidence: Evidence, verdicts: [Verdict]) {
  require evidence.has_verdicts(verdicts) and each.is_witness(evidence.proofs, verdicts)

  spec tree_size = evidence.proofs[each.at].tree_size
  claim evidence.shows(
    ForkSide { source: :inclusion_proof(each.at), tree_size, hash: each.hash },
    each.span,
  )
}

proof fn Search.witnesses_are_all(self, evidence: Evidence, verdicts: [Verdict]) {
  require evidence.has_verdicts(verdicts)
  require @covers_witnesses(evidence.proofs.size, evidence.proofs, verdicts)
  claim @covers_inclusion_proofs(evidence)

  prove every span: Span {
    every side: ForkSide {
      if evidence.shows(side, span) and side.source is :inclusion_proof(_) {
        @covers(span, side.hash)
      }
    }
  } by {
    if evidence.shows(side, span) and side.source is :inclusion_proof(at) {
      prove any level in 0..=64 {
        Sighting { at, level, span, hash: side.hash }.is_witness(evidence.proofs, verdicts)
      }
    }
  }
}

proof fn Search.finds_the_best(self, first: Search, evidence: Evidence, known: [List<KnownNode>]) {
  require first.has_only_inclusion_proofs() and first.covers_inclusion_proofs(evidence)
  require @goes_on_from(first)
  require are_known_nodes(known, evidence.consistency_proofs, evidence.roots)
  require every nodes in known {
    every node in nodes { @covers(node.span, node.hash) }
  }

  require every size, root in evidence.roots { @covers_root(size, root) }
  claim evidence.has_nothing_better(@found)

  prove every span: Span {
    every side: ForkSide {
      if evidence.shows(side, span) { @covers(span, side.hash) }
    }
  } by {
    if evidence.shows(side, span) and side.source is :consistency_proof(at) {
      prove known[at].has(KnownNode { span, hash: side.hash })
    }
  }
}
