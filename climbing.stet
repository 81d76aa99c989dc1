// Climbs all of a batch's proofs together. A large batch is split by subtree, which keeps the work
// in the CPU's cache and shares it among the cores.

part proofs/climbing

import parallel
import ./climbers { Climb }
import ./intake { Leaf, are_in_batch_order, are_leaves }
import ./merging { Ascent, has_climbed, has_pile, parts_pile_up }
import ./paths { Proof }
import ./splitting { Cut, GroupSize, Subtree }

// One part of a batch's first split. Each has a plan of its own, so that its paths are still in the
// cache when its parts are merged, and a core that waits for one tier can work on another branch.
type Branch { proofs: [Proof], leaves: [Leaf], cut: Cut }
  claim are_leaves(@proofs, @leaves) and @cut.suits(@leaves)

// Some subtrees, then their parts, then the parts of those, and so on. Whoever picks the indexes
// picks how many such tiers there are, and a host's stack may be small, so they're listed here
// instead of being reached by recursion.
type Plan {
  proofs: [Proof],
  subtrees: List<Subtree>,
  part_bounds: List<Size>,  // Where each subtree's parts start in that list, and then its size.
  tier_bounds: List<Size>,  // Where each tier starts, and then the same.
}
  claim have_parts(@subtrees, @part_bounds, @proofs) and @part_bounds.size == @subtrees.size + 1
  claim are_tiers(@tier_bounds, @part_bounds)

// Takes each of these proofs to the root that its path leads to.
pub fn climb(proofs: [Proof], leaves: [Leaf], group_size: GroupSize) -> Climb {
  proved require are_leaves(proofs, leaves) and are_in_batch_order(leaves)
  claim result.is_at(proofs, leaves, 64)

  cut = Cut.new(leaves, 64, group_size)
  parts = cut.parts(leaves, group_size)
  proof cut.parts_are_leaves(parts, proofs, leaves)
  branches = List.filled_by(parts.size, at => Branch {
    proofs,
    leaves: parts[at].leaves,
    cut: parts[at].cut,
  })

  below = parallel.map(branches, branch => branch.climb(group_size))
  proof parts_pile_up(cut, parts, below, proofs, leaves)
  Ascent.new(proofs, leaves, cut, below).climb()
}

fn Branch.climb(self, group_size: GroupSize) -> Climb {
  claim result.is_at(@proofs, @leaves, @cut.top)

  Branch { proofs, leaves, cut } = self
  parts = cut.parts(leaves, group_size)
  proof cut.parts_are_leaves(parts, proofs, leaves)
  spec first_tier = parts
  below = Plan.new(proofs, parts, group_size).climb()
  proof parts_pile_up(cut, first_tier, below, proofs, leaves)
  Ascent.new(proofs, leaves, cut, below).climb()
}

fn Plan.new(proofs: [Proof], take subtrees: List<Subtree>, group_size: GroupSize) -> Plan {
  proved require every subtree in subtrees { are_leaves(proofs, subtree.leaves) }
  claim identical(result.proofs, proofs) and result.part_bounds[0] == (old subtrees).size
  claim (old subtrees).is_prefix_of(result.subtrees)

  var part_bounds: List<Size> = [subtrees.size], tier_bounds: List<Size> = [0]

  // Each split goes down at least one level, so there can't be more tiers than this.
  for tier in 0..65 {
    invariant have_parts(subtrees, part_bounds, proofs) and are_tiers(tier_bounds, part_bounds)
    invariant are_below(subtrees, part_bounds.size - 1, 65 - tier)

    first = part_bounds.size - 1
    if first == subtrees.size { break }
    tier_bounds.push(subtrees.size)
    found = parallel.map(subtrees[first..], subtree => subtree.parts(group_size))
    spec next_tier = subtrees.size
    for at, parts in take found {
      invariant have_parts(subtrees, part_bounds, proofs) and part_bounds.size == first + at + 1
      invariant are_below(subtrees, next_tier, 64 - tier)

      proof one_more_has_parts(subtrees, part_bounds, parts, proofs)
      subtrees.append(parts)
      part_bounds.push(subtrees.size)
    }
  }

  Plan { proofs, subtrees, part_bounds, tier_bounds }
}

// Returns the climbs of the first tier.
fn Plan.climb(self) -> List<Climb> {
  claim result.size == @part_bounds[0] and @are_done_from(0, result)

  var climbs = @climb_whole_subtrees()
  for tier in reverse 0..@tier_bounds.size - 1 {
    // The latest tier is done, and its climbs are the last in the list.
    invariant climbs.size == @part_bounds[@tier_bounds[tier]]
    invariant @are_done_from(@tier_bounds[tier], climbs)

    @climb_split_subtrees(@tier_bounds[tier], @tier_bounds[tier + 1], edit climbs)
  }

  climbs
}

// Climbs the subtrees that aren't split, from all tiers at once, since one tier may have too few to
// keep the cores busy. The others get an empty climb for now.
fn Plan.climb_whole_subtrees(self) -> List<Climb> {
  claim result.size == @subtrees.size and @are_done_from(@subtrees.size, result)

  var ascents = List<Ascent?>.filled(@subtrees.size, none)
  for at, Subtree { leaves, cut } in @subtrees {
    if cut.bits == 0 { ascents[at] = Ascent.new(@proofs, leaves, cut, []) }
  }

  var climbs = List.filled(@subtrees.size, Climb { climbers: [] })
  climb_each(ascents, edit climbs)
  climbs
}

// Climbs the rest of one tier. That uses up the next tier's climbs, which are the last in the list.
fn Plan.climb_split_subtrees(self, first: Size, end: Size, edit climbs: List<Climb>) {
  proved require first <= end <= @subtrees.size and @part_bounds[first] == end
  proved require climbs.size == @part_bounds[end] and @are_done_from(end, climbs)
  claim climbs.size == end and @are_done_from(first, climbs)

  var ascents = List<Ascent?>.filled(end - first, none)
  for at in reverse first..end {
    invariant climbs.size == @part_bounds[at] and @are_done_from(end, climbs)
    invariant ascents.size == end - first and every k in first..end {
      if k >= at and @subtrees[k].cut.bits > 0 {
        @is_ascent_of(ascents[k - first], k)
      } else {
        ascents[k - first] is none
      }
    }

    Subtree { leaves, cut } = @subtrees[at]
    proof @parts_are_done(first, at, climbs)
    below = climbs.split_off(@part_bounds[at])
    if cut.bits > 0 {
      ascents[at - first] = Ascent.new(@proofs, leaves, cut, below)
    }
  }

  climb_each(ascents, edit climbs[first..])
}

// Puts each ascent's climb in the place that has its number.
fn climb_each(take ascents: List<Ascent?>, edit climbs: [Climb]) {
  require climbs.size == ascents.size
  claim every at, climb in climbs { is_left_by((old ascents)[at], (old climbs)[at], climb) }

  parallel.each_index(ascents.size, at => {
    if ascents[at].take() is some(ascent) { climbs[at] = ascent.climb() }
  })
}
