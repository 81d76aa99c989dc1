// Climbs all of a batch's proofs together. A large batch is split by subtree, which keeps the work
// in the CPU's cache and shares it among the cores.

part proofs/climbing

import parallel
import ./climbers { Ancestor, Climb, Climber, are_in_order, are_true, cover, keeps_all }
import ./intake { Leaf, are_in_batch_order, are_leaves, compare_ranks }
import ./joining { climb_levels }
import ./levels { Level, parting_level, position }
import ./ordering { goes_first, places_in_order }
import ./paths { Proof }
import ./stages

pub type GroupSize = Size where it > 0

// The most proofs that climb together from their leaves. Their paths have to fit in a core's cache.
pub const default_group_size = 512

// A subtree is split by at most this many bits of the index. More would leave more levels for one
// core to climb once the parts are merged.
const most_bits = 3

// How some leaves get to level `top`.
type Cut {
  height: Int where 0 <= it <= 64,       // The lowest level at which they're all under one node.
  bits: Int where 0 <= it <= most_bits,  // How many bits they're split by, or 0 if they stay whole.
  top: Int where 0 <= it <= 64,
} where bits <= height <= top

// One part of a split. The prover won't carry a `proved require` into a parallel loop for every
// caller, so what a job needs is in its type, here and below.
type Subtree { leaves: List<Leaf>, cut: Cut }
  claim @cut.suits(@leaves)

// One part of a batch's first split. Each has a plan of its own, so that its paths are still in the
// cache when its parts are merged, and a core that waits for one tier can work on another branch.
type Branch { proofs: [Proof], leaves: [Leaf], cut: Cut }
  claim are_leaves(@proofs, @leaves) and @cut.suits(@leaves)

// Some leaves that are ready to climb, with the climbs of their parts if they're split.
type Ascent { proofs: [Proof], leaves: [Leaf], cut: Cut, below: List<Climb> }
  claim are_leaves(@proofs, @leaves) and @cut.suits(@leaves)
  claim @cut.has_pile(@below, @proofs, @leaves)

// Some subtrees, then their parts, then the parts of those, and so on. Whoever picks the indexes
// picks how many such tiers there are, and a host's stack may be small, so they're listed here
// instead of being reached by recursion.
type Plan {
  proofs: [Proof],
  subtrees: List<Subtree>,
  part_bounds: List<Size>,  // Where each subtree's parts start in that list, and then its size.
  tier_bounds: List<Size>,  // Where each tier starts, and then the same.
}
  claim have_parts(@subtrees, @part_bounds, @proofs) and @part_bounds.size == @subtrees.size + 1
  claim are_tiers(@tier_bounds, @part_bounds)

// Takes each of these proofs to the root that its path leads to.
pub fn climb(proofs: [Proof], leaves: [Leaf], group_size: GroupSize) -> Climb {
  proved require are_leaves(proofs, leaves) and are_in_batch_order(leaves)
  claim result.is_at(proofs, leaves, 64)

  cut = Cut.new(leaves, 64, group_size)
  parts = cut.parts(leaves, group_size)
  proof cut.parts_are_leaves(parts, proofs, leaves)
  branches = List.filled_by(parts.size, at => Branch {
    proofs,
    leaves: parts[at].leaves,
    cut: parts[at].cut,
  })

  below = parallel.map(branches, branch => branch.climb(group_size))
  proof cut.parts_pile_up(parts, below, proofs, leaves)
  Ascent { proofs, leaves, cut, below }.climb()
}

fn Branch.climb(self, group_size: GroupSize) -> Climb {
  claim result.is_at(@proofs, @leaves, @cut.top)

  Branch { proofs, leaves, cut } = self
  parts = cut.parts(leaves, group_size)
  proof cut.parts_are_leaves(parts, proofs, leaves)
  spec first_tier = parts
  below = Plan.new(proofs, parts, group_size).climb()
  proof cut.parts_pile_up(first_tier, below, proofs, leaves)
  Ascent { proofs, leaves, cut, below }.climb()
}

fn Cut.new(leaves: [Leaf], top: Int, group_size: GroupSize) -> Cut {
  require 0 <= top <= 64
  proved require are_in_batch_order(leaves) and are_under_one_node(leaves, top)
  claim result.suits(leaves) and result.top == top

  height = common_height(leaves, proof_only(top))
  if leaves.size <= group_size { return Cut { height, bits: 0, top } }
  bits = min(((leaves.size - 1) / group_size).bit_width(), min(most_bits, height))
  Cut { height, bits, top }
}

fn Cut.parts(self, leaves: [Leaf], group_size: GroupSize) -> List<Subtree> {
  proved require @suits(leaves)
  claim @has_parts(result, leaves)

  if @bits == 0 { return [] }
  level = @height - @bits
  parts = largest_first(split(leaves, level, @bits), proof_only(leaves), level)
  proof parts_can_climb(leaves, parts, level)
  spec all = parts
  var subtrees = List<Subtree>()
  for at, part in take parts {
    invariant subtrees.size == at and every k, subtree in subtrees {
      identical(subtree.leaves, all[k]) and subtree.cut.top == level
    }

    cut = Cut.new(part, level, group_size)
    subtrees.push(Subtree { leaves: part, cut })
  }

  subtrees
}

fn Subtree.parts(self, group_size: GroupSize) -> List<Subtree> {
  claim @cut.has_parts(result, @leaves)

  @cut.parts(@leaves, group_size)
}

fn Plan.new(proofs: [Proof], take subtrees: List<Subtree>, group_size: GroupSize) -> Plan {
  proved require every subtree in subtrees { are_leaves(proofs, subtree.leaves) }
  claim identical(result.proofs, proofs) and result.part_bounds[0] == (old subtrees).size
  claim (old subtrees).is_prefix_of(result.subtrees)

  var part_bounds: List<Size> = [subtrees.size], tier_bounds: List<Size> = [0]

  // Each split goes down at least one level, so there can't be more tiers than this.
  for tier in 0..65 {
    invariant have_parts(subtrees, part_bounds, proofs) and are_tiers(tier_bounds, part_bounds)
    invariant are_below(subtrees, part_bounds.size - 1, 65 - tier)

    first = part_bounds.size - 1
    if first == subtrees.size { break }
    tier_bounds.push(subtrees.size)
    found = parallel.map(subtrees[first..], subtree => subtree.parts(group_size))
    spec next_tier = subtrees.size
    for at, parts in take found {
      invariant have_parts(subtrees, part_bounds, proofs) and part_bounds.size == first + at + 1
      invariant are_below(subtrees, next_tier, 64 - tier)

      proof one_more_has_parts(subtrees, part_bounds, parts, proofs)
      subtrees.append(parts)
      part_bounds.push(subtrees.size)
    }
  }

  Plan { proofs, subtrees, part_bounds, tier_bounds }
}

// Returns the climbs of the first tier.
fn Plan.climb(self) -> List<Climb> {
  claim result.size == @part_bounds[0] and @are_done_from(0, result)

  var climbs = @climb_whole_subtrees()
  for tier in reverse 0..@tier_bounds.size - 1 {
    // The latest tier is done, and its climbs are the last in the list.
    invariant climbs.size == @part_bounds[@tier_bounds[tier]]
    invariant @are_done_from(@tier_bounds[tier], climbs)

    @climb_split_subtrees(@tier_bounds[tier], @tier_bounds[tier + 1], edit climbs)
  }

  climbs
}

// Climbs the subtrees that aren't split, from all tiers at once, since one tier may have too few to
// keep the cores busy. The others get an empty climb for now.
fn Plan.climb_whole_subtrees(self) -> List<Climb> {
  claim result.size == @subtrees.size and @are_done_from(@subtrees.size, result)

  var ascents = List<Ascent?>.filled(@subtrees.size, none)
  for at, Subtree { leaves, cut } in @subtrees {
    if cut.bits == 0 {
      ascents[at] = Ascent { proofs: @proofs, leaves, cut, below: [] }
    }
  }

  var climbs = List.filled(@subtrees.size, Climb { climbers: [] })
  climb_each(ascents, edit climbs)
  climbs
}

// Climbs the rest of one tier. That uses up the next tier's climbs, which are the last in the list.
fn Plan.climb_split_subtrees(self, first: Size, end: Size, edit climbs: List<Climb>) {
  proved require first <= end <= @subtrees.size and @part_bounds[first] == end
  proved require climbs.size == @part_bounds[end] and @are_done_from(end, climbs)
  claim climbs.size == end and @are_done_from(first, climbs)

  var ascents = List<Ascent?>.filled(end - first, none)
  for at in reverse first..end {
    invariant climbs.size == @part_bounds[at] and @are_done_from(end, climbs)
    invariant ascents.size == end - first and every k in first..end {
      if k >= at and @subtrees[k].cut.bits > 0 {
        @is_ascent_of(ascents[k - first], k)
      } else {
        ascents[k - first] is none
      }
    }

    Subtree { leaves, cut } = @subtrees[at]
    proof @parts_are_done(first, at, climbs)
    below = climbs.split_off(@part_bounds[at])
    if cut.bits > 0 {
      ascents[at - first] = Ascent { proofs: @proofs, leaves, cut, below }
    }
  }

  climb_each(ascents, edit climbs[first..])
}

// Puts each ascent's climb in the place that has its number.
fn climb_each(take ascents: List<Ascent?>, edit climbs: [Climb]) {
  require climbs.size == ascents.size
  claim every at, climb in climbs { is_left_by((old ascents)[at], (old climbs)[at], climb) }

  parallel.each_index(ascents.size, at => {
    if ascents[at].take() is some(ascent) { climbs[at] = ascent.climb() }
  })
}

fn Ascent.climb(take self) -> Climb {
  claim result.is_at(old @proofs, old @leaves, old @cut.top)

  Ascent { proofs, leaves, cut: Cut { height, bits, top }, below } = take self
  if bits == 0 {
    return climb_levels(proofs, proof_only(leaves), start(proofs, leaves, height), 0, top)
  }

  level = height - bits
  merged = merge(proofs, proof_only(leaves), below, level, bits)
  climb_levels(proofs, proof_only(leaves), merged, level, top)
}

// Returns the lowest level at which the leaves are all under one node.
fn common_height(leaves: [Leaf], top: ProofOnly<Int>) -> Int {
  proved require 0 <= top <= 64 and are_under_one_node(leaves, top)
  claim 0 <= result <= top and are_under_one_node(leaves, result)

  var differences = u64(0)
  for at, leaf in leaves {
    invariant every k in 0..at {
      parting_level(leaves[k].index, leaves[0].index) < differences.bit_width()
    }

    proof {
      widest_difference(differences, leaf.index, leaves[0].index)
      levels.meet_above_parting(leaf.index, leaves[0].index, top)
    }

    differences |= leaf.index ^ leaves[0].index
  }

  prove every leaf in leaves {
    position(leaf.index, differences.bit_width())
      == position(leaves[0].index, differences.bit_width())
  } by {
    levels.meet_above_parting(leaf.index, leaves[0].index, differences.bit_width())
  }

  differences.bit_width()
}

// Which node of a level the leaf is under, among those under its ancestor `bits` levels above that.
inline fn digit(index: u64, level: Level, bits: Int) -> u64 {
  require 0 <= bits <= 64
  claim result < 1 << bits and result == digit_of(index, level, bits)

  if bits == 0 { 0 } else { (index >> level) & (u64.max_value() >> (64 - bits)) }
}

// Groups the leaves by their node at this level, whose positions differ only in their lowest bits.
fn split(leaves: [Leaf], level: Level, bits: Int) -> List<List<Leaf>> {
  require 0 <= bits <= most_bits
  proved require level + bits <= 64
    and are_under_one_node(leaves, level + bits)
    and are_in_batch_order(leaves)
  claim are_parts(result, leaves, level) and result.size <= 1 << most_bits

  var counts = List.filled(1 << bits, 0), parts = List.filled(1 << bits, List<Leaf>())
  for leaf in leaves { counts[Int(digit(leaf.index, level, bits))] += 1 }

  for at, edit part in parts { part.reserve_exact(counts[at]) }
  for at, leaf in leaves {
    invariant every number in 0..parts.size {
      parts[number] == with_digit(leaves[..at], number, level, bits)
    }

    parts[Int(digit(leaf.index, level, bits))].push(leaf)
  }

  proof digits_make_parts(parts, leaves, level, bits)
  parts.into_filtered(part => part.size > 0)
}

// The largest parts go first, so that the cores finish together.
inline fn largest_first(
  take parts: List<List<Leaf>>,
  leaves: ProofOnly<List<Leaf>>,
  level: Level,
) -> List<List<Leaf>> {
  proved require are_parts(parts, leaves, level)
  claim are_parts(result, leaves, level) and result.size == parts.size

  parts.sort_by(part => -part.size)
  parts
}

// Makes a climber of each leaf. The leaves' indexes differ only below `height`.
fn start(proofs: [Proof], leaves: [Leaf], height: Int) -> Climb {
  require 0 <= height <= 64
  proved require are_leaves(proofs, leaves)
    and are_in_batch_order(leaves)
    and are_under_one_node(leaves, height)
  claim result.is_at(proofs, leaves, 0)

  keys = leaves.map(leaf => (u64(leaf.tree), digit(leaf.index, 0, height)))
  order = places_in_order(keys)
  row = List.filled_by(order.size, number => {
    // A shuffled batch is read at random.
    if order.get(number + 12) is some(ahead) { proofs.prefetch(leaves[ahead].at) }
    leaf = leaves[order[number]]
    Climber { first: leaf, last: leaf, node: proofs[leaf.at].leaf_hash }
  })

  prove are_in_order(row) by {
    prove every j in 0..row.size {
      every i in 0..j { row[i].last.rank() < row[j].first.rank() }
    } by {
      leaves_in_order(leaves, keys, order[i], order[j], height)
    }
  }

  prove every climber in row {
    climber.stands_for(proofs, leaves, 0) and climber.has_branches(leaves, [], 0)
  } by {
    starts_alone(climber, proofs, leaves)
  }

  Climb { climbers: row }
}

// Puts the climbers of a split's parts in one order.
fn merge(
  proofs: [Proof],
  leaves: ProofOnly<List<Leaf>>,
  take below: List<Climb>,
  level: Level,
  bits: Int,
) -> Climb {
  require 0 <= bits <= most_bits
  proved require below.size <= 1 << most_bits
    and level + bits <= 64
    and are_under_one_node(leaves, level + bits)
  proved require is_pile(below, proofs, leaves, level)
  claim result.is_at(proofs, leaves, level)

  spec parts = below
  var all = List<Climber>(), ancestors = List<List<Ancestor>>(), hashed = 0
  all.reserve_exact(below.sum(part => part.climbers.size))
  for at, part in take below {
    // What each part proved of its own leaves holds for all of them, in any order of the parts.
    invariant has_piled(all, ancestors, parts, at, proofs, leaves, level)

    proof one_more_is_piled(all, ancestors, parts, at, proofs, leaves, level)
    all.extend(part.climbers)
    hashed = hashed +% part.hashed
    ancestors.append(take part.ancestors)
  }

  for climber in all { proofs.prefetch(climber.first.at) }
  keys = all.map(climber => (u64(climber.first.tree), digit(climber.first.index, level, bits)))
  order = places_in_order(keys)
  row = order.map(place => all[place])
  proof sorts_the_pile(row, all, keys, order, ancestors, parts, proofs, leaves, level, bits)
  Climb { climbers: row, ancestors, hashed }
}
