// Why comparing each witness with the first that had its node finds the earliest fork.

part of forks

spec fn Search.is_shown_by(self, evidence: Evidence) -> Bool {
  (every span, side in @firsts { evidence.shows(side, span) })
    and if @found is some(fork) { evidence.shows_fork(fork) }
}

spec fn Search.has_only_inclusion_proofs(self) -> Bool {
  (every _, side in @firsts { side.source is :inclusion_proof(_) })
    and if @found is some(fork) { are_inclusion_proofs(fork.smaller, fork.larger) }
}

// Whether this hash agrees with the first side that had its node, unless the fork is no later.
spec fn Search.covers(self, span: Span, hash: Hash) -> Bool {
  is_at_or_before(@found, span) or (@firsts.get(span) is some(first) and first.hash == hash)
}

// Whether it has kept each node's first side, and has only changed its fork for an earlier one.
spec fn Search.goes_on_from(self, earlier: Search) -> Bool {
  (every span, side in earlier.firsts { @firsts.get(span) == side })
    and (@found == earlier.found
      or (@found is some(fork) and not is_at_or_before(earlier.found, fork.span())))
}

spec fn Search.covers_all(self, witnesses: [Witness]) -> Bool {
  every witness in witnesses {
    every node in witness.nodes { @covers(node.span, node.hash) }
  }
}

spec type Kind = inclusion_proof | consistency_proof | stored_root

spec fn kind_of(source: ForkSource) -> Kind {
  match source {
    :inclusion_proof(_) => :inclusion_proof
    :consistency_proof(_) => :consistency_proof
    :stored_root => :stored_root
  }
}

// Whether the evidence shows each node of these witnesses.
spec fn Evidence.bears_out(self, witnesses: [Witness]) -> Bool {
  every witness in witnesses {
    every node in witness.nodes {
      @shows(
        ForkSide { source: witness.source, tree_size: witness.tree_size, hash: node.hash },
        node.span,
      )
    }
  }
}

spec fn have_node(witnesses: [Witness], node: KnownNode) -> Bool {
  any witness in witnesses { witness.nodes.has(node) }
}

// Whether the witnesses have just the nodes that one kind of evidence shows.
spec fn Evidence.has_all_of(self, kind: Kind, witnesses: [Witness]) -> Bool {
  @bears_out(witnesses)
    and (every witness in witnesses { kind_of(witness.source) == kind })
    and every span: Span {
      every side: ForkSide {
        if @shows(side, span) and kind_of(side.source) == kind {
          have_node(witnesses, KnownNode { span, hash: side.hash })
        }
      }
    }
}

pub proof fn Evidence.has_accepted(self, accepted: [Witness], verdicts: [Verdict]) {
  require are_accepted(accepted, @proofs, verdicts) and every at, proof in @proofs {
    is_verdict_of(verdicts[at], proof, root_in(@roots, proof.tree_size))
  }

  claim @has_all_of(:inclusion_proof, accepted)
}

proof fn Evidence.has_consistent(self, consistent: [Witness]) {
  require are_consistent(consistent, @consistency_proofs, @roots)
  claim @has_all_of(:consistency_proof, consistent)
}

proof fn Evidence.has_stored(self, stored: [Witness]) {
  require are_stored_roots(stored, @roots)
  claim @has_all_of(:stored_root, stored)
}

proof fn Search.finds_the_best(
  self,
  first: Search,
  second: Search,
  evidence: Evidence,
  accepted: [Witness],
  consistent: [Witness],
  stored: [Witness],
) {
  require evidence.has_all_of(:inclusion_proof, accepted) and first.covers_all(accepted)
  require evidence.has_all_of(:consistency_proof, consistent) and second.covers_all(consistent)
  require evidence.has_all_of(:stored_root, stored) and @covers_all(stored)
  require first.has_only_inclusion_proofs() and second.goes_on_from(first) and @goes_on_from(second)
  claim evidence.has_nothing_better(@found)

  prove every span: Span {
    every side: ForkSide {
      if evidence.shows(side, span) {
        @covers(span, side.hash)
          and if side.source is :inclusion_proof(_) { first.covers(span, side.hash) }
      }
    }
  }
}
