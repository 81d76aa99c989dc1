part of forks

spec fn are_shown(
  firsts: Map<Span, ForkSide>,
  found: Fork?,
  proofs: [Proof],
  verdicts: [Verdict],
) -> Bool {
  (every span, side in firsts { side.is_of(span, proofs, verdicts) })
    and if found is some(fork) { fork.is_shown(proofs, verdicts) }
}

// Whether it agrees with the first proof that had its node, unless the fork is no later.
spec fn is_compared(each: Sighting, firsts: Map<Span, ForkSide>, found: Fork?) -> Bool {
  firsts.get(each.span) is some(first)
    and (first.hash == each.hash or is_at_or_before(found, each.span))
}

spec fn are_compared_below(
  at: Int,
  firsts: Map<Span, ForkSide>,
  found: Fork?,
  proofs: [Proof],
  verdicts: [Verdict],
) -> Bool {
  every each: Sighting {
    if each.at < at and each.is_witness(proofs, verdicts) { is_compared(each, firsts, found) }
  }
}

proof fn witness_is_a_side(each: Sighting, proofs: [Proof], verdicts: [Verdict]) {
  require each.is_witness(proofs, verdicts)

  spec side = ForkSide { at: each.at, tree_size: proofs[each.at].tree_size, hash: each.hash }
  claim side.is_of(each.span, proofs, verdicts)
}

proof fn side_is_compared(
  side: ForkSide,
  span: Span,
  firsts: Map<Span, ForkSide>,
  found: Fork?,
  proofs: [Proof],
  verdicts: [Verdict],
) {
  require are_compared_below(proofs.size, firsts, found, proofs, verdicts)
  require side.is_of(span, proofs, verdicts)
  claim firsts.get(span) is some(first)
    and (first.hash == side.hash or is_at_or_before(found, span))

  prove any level in 0..64 {
    Sighting { at: side.at, level, span, hash: side.hash }.is_witness(proofs, verdicts)
  }
}

proof fn comparing_all_misses_none(
  firsts: Map<Span, ForkSide>,
  found: Fork?,
  proofs: [Proof],
  verdicts: [Verdict],
) {
  require are_compared_below(proofs.size, firsts, found, proofs, verdicts)
  claim misses_none(found, proofs, verdicts)

  prove every span: Span {
    every side: ForkSide {
      if side.is_of(span, proofs, verdicts) {
        firsts.get(span) is some(first)
          and (first.hash == side.hash or is_at_or_before(found, span))
      }
    }
  } by {
    side_is_compared(side, span, firsts, found, proofs, verdicts)
  }
}
