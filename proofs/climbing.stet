// Why a plan brings each split subtree the climbs of just its own parts.

part of climbing

// Whether each subtree that the bounds cover has its parts there, and the list ends with the
// last's.
spec fn have_parts(subtrees: [Subtree], bounds: [Size], proofs: [Proof]) -> Bool {
  0 < bounds.size <= subtrees.size + 1
    and bounds[bounds.size - 1] == subtrees.size
    and (every subtree in subtrees { are_leaves(proofs, subtree.leaves) })
    and (every j in 0..bounds.size {
      every i in 0..=j { bounds[i] <= bounds[j] <= subtrees.size }
    })
    and every at in 0..bounds.size - 1 { has_parts_at(subtrees, at, bounds[at], bounds[at + 1]) }
}

spec fn has_parts_at(subtrees: [Subtree], at: Int, first: Int, end: Int) -> Bool {
  opaque
  0 <= at < subtrees.size
    and 0 <= first <= end <= subtrees.size
    and subtrees[at].cut.has_parts(subtrees[first..end], subtrees[at].leaves)
}

proof fn one_more_has_parts(
  subtrees: [Subtree],
  bounds: [Size],
  parts: [Subtree],
  proofs: [Proof],
) {
  require have_parts(subtrees, bounds, proofs) and bounds.size <= subtrees.size

  spec next = subtrees[bounds.size - 1]

  require next.cut.has_parts(parts, next.leaves)

  claim every part in parts {
    are_leaves(proofs, part.leaves) and part.cut.top < next.cut.top
  }

  claim has_parts_at(subtrees + parts, bounds.size - 1, subtrees.size, subtrees.size + parts.size)
  claim every at in 0..bounds.size - 1 {
    has_parts_at(subtrees + parts, at, bounds[at], bounds[at + 1])
  }
}

// Whether the tiers cover the subtrees that have part bounds, and each ends where its parts start.
spec fn are_tiers(tier_bounds: [Size], part_bounds: [Size]) -> Bool {
  tier_bounds.size > 0
    and tier_bounds[0] == 0
    and tier_bounds[tier_bounds.size - 1] == part_bounds.size - 1
    and every tier in 0..tier_bounds.size - 1 {
      tier_bounds[tier] <= tier_bounds[tier + 1] < part_bounds.size
        and part_bounds[tier_bounds[tier]] == tier_bounds[tier + 1]
    }
}

spec fn are_below(subtrees: [Subtree], first: Int, level: Int) -> Bool {
  every at, subtree in subtrees { at < first or subtree.cut.top < level }
}

// Whether each climb is its subtree's, apart from those of the split ones before `first`.
spec fn Plan.are_done_from(self, first: Int, climbs: [Climb]) -> Bool {
  climbs.size <= @subtrees.size and every at, climb in climbs {
    if at >= first or @subtrees[at].cut.bits == 0 { has_climbed(@subtrees[at], climb, @proofs) }
  }
}

spec fn Plan.is_ascent_of(self, found: Ascent?, at: Int) -> Bool {
  found is some(ascent)
    and 0 <= at < @subtrees.size
    and identical(ascent.proofs, @proofs)
    and identical(ascent.leaves, @subtrees[at].leaves)
    and ascent.cut == @subtrees[at].cut
}

spec fn is_left_by(found: Ascent?, before: Climb, after: Climb) -> Bool {
  ascent = found else return identical(after, before)
  after.is_at(ascent.proofs, ascent.leaves, ascent.cut.top)
}

proof fn Plan.parts_are_done(self, first: Size, at: Size, climbs: [Climb]) {
  require first <= at < @subtrees.size
  require climbs.size == @part_bounds[at + 1] and @are_done_from(@part_bounds[first], climbs)
  claim has_pile(@subtrees[at].cut, climbs[@part_bounds[at]..], @proofs, @subtrees[at].leaves)

  (start, end) = (@part_bounds[at], @part_bounds[at + 1])
  Subtree { leaves, cut } = @subtrees[at]
  parts_pile_up(cut, @subtrees[start..end], climbs[start..], @proofs, leaves)
}
