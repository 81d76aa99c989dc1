// Decides when each subtree of a batch climbs, so that the work is shared among the cores.

part proofs/climbing

import parallel
import ./climbers { Climb }
import ./intake { Leaf, are_in_batch_order, are_leaves }
import ./merging { Pile, are_climbs_of, climb_whole, parts_pile_up }
import ./paths { Proof }
import ./splitting { Cut, GroupSize, Parts, Subtree, cuts_of }

// Takes each of these proofs to the root that its path leads to.
pub fn climb(proofs: [Proof], leaves: [Leaf], group_size: GroupSize) -> Climb {
  proved require are_leaves(proofs, leaves) and are_in_batch_order(leaves)
  claim result.is_at(proofs, leaves, 64)

  cut = Cut.new(leaves, 64, group_size)
  if cut.is_whole() { return climb_whole(proofs, leaves, cut) }

  // Each part has a plan of its own, so that its paths are still in the cache when it's merged, and
  // a core that waits for one of its tiers can work on another part.
  subtrees = cut.parts(leaves, group_size)
  proof cut.parts_are_under(cuts_of(subtrees))
  parts = Forest { proofs, subtrees }
  climbs = parallel.filled_by(parts.subtrees.size, at => parts.climb_in_tiers(at, group_size))
  proof parts_pile_up(cut, cuts_of(parts.subtrees), climbs, proofs)
  var pile = Pile.new(proofs, cut, climbs)
  pile.climb_on()
}

// Some of a batch's subtrees. The prover won't carry a `proved require` into a parallel loop for
// every caller, so what a job needs is in its type, here and in a Pile.
type Forest { proofs: [Proof], subtrees: List<Subtree> }
  claim every subtree in @subtrees { are_leaves(@proofs, subtree.leaves) }

// How a subtree comes apart. It's the first tier, its parts that are split in turn are the second,
// and so on. Whoever picks the indexes picks how many tiers there are, and a host's stack may be
// small, so they're listed instead of being reached by recursion.
data Plan { tiers: List<List<Split>> = [], wholes: List<Subtree> = [] }

// A split has this many parts among its plan's whole subtrees, and this many in the next tier. In
// both lists, they come just after those of the split before it.
data Split { cut: Cut, whole_parts: Size, split_parts: Size }

// Climbs one subtree: first all of its whole parts, and then each tier's splits from the lowest up.
fn Forest.climb_in_tiers(self, at: Size, group_size: GroupSize) -> Climb {
  require at < @subtrees.size

  spec top = @subtrees[at].cut
  claim result.is_at(@proofs, top.leaves, top.top)

  if @subtrees[at].cut.is_whole() { return @climb_from_leaves(at) }
  Plan { tiers, wholes: subtrees } =
    Plan.new(@subtrees[at..at + 1], group_size, proof_only(@proofs))

  // The whole subtrees of all tiers climb at once, since one tier may have too few for the cores.
  wholes = Forest { proofs: @proofs, subtrees }
  spec whole_cuts = cuts_of(wholes.subtrees)
  var done = Done {
    wholes: parallel.filled_by(wholes.subtrees.size, k => wholes.climb_from_leaves(k)),
    splits: [],
  }

  spec var cuts = Cuts { wholes: whole_cuts, splits: [] }
  for depth, tier in reverse tiers {
    invariant done.is_of(cuts, @proofs) and cuts.complete(tiers[..depth], [top])

    done.splits = climb_each(done.pile_up(tier, @proofs, proof_only(cuts)))
    spec cuts = cuts.above(tier)
  }

  done.splits.remove(0)
}

fn Forest.climb_from_leaves(self, at: Size) -> Climb {
  require at < @subtrees.size
  claim result.is_at(@proofs, @subtrees[at].cut.leaves, @subtrees[at].cut.top)

  climb_whole(@proofs, @subtrees[at].leaves, @subtrees[at].cut)
}

fn Plan.new(first_tier: [Subtree], group_size: GroupSize, proofs: ProofOnly<List<Proof>>) -> Plan {
  proved require can_split(first_tier, 64, proofs)
  claim result.is_waiting_for([], cuts_of(first_tier), proofs)

  var plan = Plan {}
  var waiting = plan.add_tier(first_tier, group_size)
  proof one_more_tier(Plan {}, first_tier, plan, waiting, cuts_of(first_tier), 64, proofs)

  // Each split goes down at least one level, so there can't be more tiers than this.
  for depth in 1..64 {
    invariant plan.is_waiting_for(waiting, cuts_of(first_tier), proofs)
    invariant can_split(waiting, 64 - depth, proofs)

    if waiting.is_empty() { break }
    spec before = plan
    spec tier = waiting
    waiting = plan.add_tier(waiting, group_size)
    proof one_more_tier(before, tier, plan, waiting, cuts_of(first_tier), 64 - depth, proofs)
  }

  plan
}

// Splits these subtrees, and returns the parts that have to be split in turn.
fn Plan.add_tier(edit self, subtrees: [Subtree], group_size: GroupSize) -> List<Subtree> {
  proved require every subtree in subtrees { not subtree.cut.is_whole() }
  claim @has_added(old self, subtrees, result)

  var tier = List<Split>(), waiting = List<Subtree>()
  found = parallel.map(subtrees, subtree => subtree.split_up(group_size))
  for at, parts in take found {
    // The parts so far end both lists, in the order that `pile_up` takes them back from.
    invariant is_tier_of(tier, subtrees[..at], old @wholes, @wholes, waiting)

    split = Split {
      cut: subtrees[at].cut,
      whole_parts: parts.wholes.size,
      split_parts: parts.splits.size,
    }

    proof one_more_split(tier, subtrees[..at + 1], old @wholes, @wholes, waiting, split, parts)
    tier.push(split)
    @wholes.append(take parts.wholes)
    waiting.append(take parts.splits)
  }

  @tiers.push(tier)
  waiting
}

// The climbs that have yet to be merged, in the plan's order. `splits` are those of one tier.
data Done { wholes: List<Climb>, splits: List<Climb> }

// Hands each split of the tier above its parts' climbs, which are the last in both lists.
fn Done.pile_up(edit self, tier: [Split], proofs: [Proof], cuts: ProofOnly<Cuts>) -> List<Pile> {
  proved require @is_of(cuts, proofs) and cuts.end_with_parts_of(tier)
  proved require every split in tier { are_leaves(proofs, split.cut.leaves) }
  claim are_climbs_of(@wholes, cuts.above(tier).wholes, proofs)
  claim result.size == tier.size and every k, pile in result {
    identical(pile.proofs, proofs) and identical(pile.cut, tier[k].cut)
  }

  var piles = List<Pile>()
  spec var left: Cuts = cuts
  for at, split in reverse tier {
    invariant @is_of(left, proofs) and left.end_with_parts_of(tier[..at])
    invariant identical(left.wholes_before(tier[..at]), cuts.wholes_before(tier))
    invariant piles.size == tier.size - at and every k, pile in piles {
      identical(pile.proofs, proofs) and identical(pile.cut, tier[tier.size - 1 - k].cut)
    }

    var climbs = @wholes.split_off(@wholes.size - split.whole_parts)
    climbs.append(@splits.split_off(@splits.size - split.split_parts))
    proof parts_pile_up(split.cut, left.parts_of(split), climbs, proofs)
    piles.push(Pile.new(proofs, split.cut, climbs))
    spec left = left.without(split)
  }

  piles.reverse()
  piles
}

fn climb_each(take piles: List<Pile>) -> List<Climb> {
  claim result.size == (old piles).size
    and every k, pile in old piles { result[k].is_at(pile.proofs, pile.cut.leaves, pile.cut.top) }

  var climbs = List.filled(piles.size, Climb { climbers: [] })
  parallel.each_index(piles.size, at => { climbs[at] = piles[at].climb_on() })
  climbs
}
