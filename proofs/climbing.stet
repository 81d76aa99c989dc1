// Why a plan brings each split subtree the climbs of just its own parts.

part of climbing

// The parts that have yet to be merged: whole ones from any tier, and one tier's split ones.
spec data Cuts { wholes: List<Cut>, splits: List<Cut> }

spec fn Cuts.has_enough_for(self, split: Split) -> Bool {
  split.whole_parts <= @wholes.size and split.split_parts <= @splits.size
}

spec fn Cuts.parts_of(self, split: Split) -> [Cut] {
  require @has_enough_for(split)

  @wholes[@wholes.size - split.whole_parts..] + @splits[@splits.size - split.split_parts..]
}

spec fn Cuts.without(self, split: Split) -> Cuts {
  if not @has_enough_for(split) { return self }
  Cuts {
    wholes: @wholes[..@wholes.size - split.whole_parts],
    splits: @splits[..@splits.size - split.split_parts],
  }
}

spec fn Cuts.end_with_parts_of(self, tier: [Split]) -> Bool {
  decreases tier.size

  split = tier.last() else return @splits.size == 0
  @has_enough_for(split)
    and split.cut.has_parts(@parts_of(split))
    and @without(split).end_with_parts_of(tier[..tier.size - 1])
}

// The whole parts that are left once a tier has taken its own.
spec fn Cuts.wholes_before(self, tier: [Split]) -> [Cut] {
  decreases tier.size

  split = tier.last() else return @wholes
  @without(split).wholes_before(tier[..tier.size - 1])
}

// What has yet to be merged once this tier has climbed.
spec fn Cuts.above(self, tier: [Split]) -> Cuts {
  Cuts { wholes: @wholes_before(tier), splits: tier.map(split => split.cut) }
}

// Whether merging these by each tier in turn, from the last, leaves the subtrees of the `first`.
spec fn Cuts.complete(self, tiers: [List<Split>], first: [Cut]) -> Bool {
  decreases tiers.size

  tier = tiers.last() else return identical(@splits[..], first)
  @end_with_parts_of(tier) and @above(tier).complete(tiers[..tiers.size - 1], first)
}

spec fn Done.is_of(self, cuts: Cuts, proofs: [Proof]) -> Bool {
  are_climbs_of(@wholes, cuts.wholes, proofs) and are_climbs_of(@splits, cuts.splits, proofs)
}

// Whether these all have to be split, and none goes above this level.
spec fn can_split(subtrees: [Subtree], level: Int, proofs: [Proof]) -> Bool {
  every subtree in subtrees {
    not subtree.cut.is_whole() and subtree.cut.top <= level and are_leaves(proofs, subtree.leaves)
  }
}

// Whether the plan only lacks the splits of these subtrees.
spec fn Plan.is_waiting_for(self, waiting: [Subtree], first: [Cut], proofs: [Proof]) -> Bool {
  Cuts { wholes: cuts_of(@wholes), splits: cuts_of(waiting) }.complete(@tiers, first)
    and (every subtree in @wholes { are_leaves(proofs, subtree.leaves) })
    and every tier in @tiers {
      every split in tier { are_leaves(proofs, split.cut.leaves) }
    }
}

spec fn is_under_any(part: Subtree, subtrees: [Subtree]) -> Bool {
  opaque
  any subtree in subtrees { part.cut.is_under(subtree.cut) }
}

// Whether the tier splits these subtrees into `waiting`, and the `wholes` after the `earlier` ones.
spec fn is_tier_of(
  tier: [Split],
  subtrees: [Subtree],
  earlier: [Subtree],
  wholes: [Subtree],
  waiting: [Subtree],
) -> Bool {
  opaque
  cuts = Cuts { wholes: cuts_of(wholes), splits: cuts_of(waiting) }
  cuts.end_with_parts_of(tier)
    and identical(cuts.above(tier), Cuts { wholes: cuts_of(earlier), splits: cuts_of(subtrees) })
    and earlier.size <= wholes.size
    and (every k, part in wholes {
      if k < earlier.size { identical(part, earlier[k]) } else { is_under_any(part, subtrees) }
    })
    and every part in waiting { not part.cut.is_whole() and is_under_any(part, subtrees) }
}

proof fn one_more_split(
  tier: [Split],
  subtrees: [Subtree],
  earlier: [Subtree],
  wholes: [Subtree],
  waiting: [Subtree],
  split: Split,
  parts: Parts,
) {
  require subtrees.size > 0
    and is_tier_of(tier, subtrees[..subtrees.size - 1], earlier, wholes, waiting)
  require identical(split.cut, subtrees[subtrees.size - 1].cut) and parts.are_of(split.cut)
  require split.whole_parts == parts.wholes.size and split.split_parts == parts.splits.size
  claim is_tier_of(tier + [split], subtrees, earlier, wholes + parts.wholes, waiting + parts.splits)

  before = Cuts { wholes: cuts_of(wholes), splits: cuts_of(waiting) }
  after = Cuts { wholes: cuts_of(wholes + parts.wholes), splits: cuts_of(waiting + parts.splits) }
  prove identical(after.without(split), before)
  split.cut.parts_are_under(after.parts_of(split))
}

spec fn Plan.has_added(self, before: Plan, subtrees: [Subtree], waiting: [Subtree]) -> Bool {
  @tiers.last() is some(tier)
    and identical(@tiers[..@tiers.size - 1], before.tiers[..])
    and is_tier_of(tier, subtrees, before.wholes, @wholes, waiting)
}

proof fn one_more_tier(
  before: Plan,
  subtrees: [Subtree],
  plan: Plan,
  waiting: [Subtree],
  first: [Cut],
  level: Int,
  proofs: [Proof],
) {
  require before.is_waiting_for(subtrees, first, proofs) and can_split(subtrees, level, proofs)
  require plan.has_added(before, subtrees, waiting)
  claim plan.is_waiting_for(waiting, first, proofs) and can_split(waiting, level - 1, proofs)
}
