// Climbs all of a batch's proofs together. A large batch is split by subtree, which keeps the work
// in the CPU's cache and shares it among the cores.

part proofs/climbing

import parallel
import ./climbers { Ancestor, Climb, Climber, are_in_order, are_true, cover, keeps_all }
import ./intake { Leaf, are_in_batch_order, are_leaves, compare_ranks }
import ./joining { climb_levels }
import ./levels { Level, fork_level, position }
import ./ordering { goes_first, places_in_order }
import ./paths { Proof }
import ./stages

pub type GroupSize = Size where it > 0

// The most proofs that climb together from their leaves. Their paths have to fit in a core's cache.
pub const default_group_size = 512

// A subtree is split by at most this many bits of the index. More would leave more levels for one
// core to climb once the parts are merged.
const most_bits = 3

// Some leaves, and the lowest level at which they're all under one node. The prover won't carry a
// `proved require` into a parallel loop for every caller, so what a part needs is in its type.
type Subtree { proofs: [Proof], leaves: [Leaf], height: Int where 0 <= it <= 64 }
  claim are_leaves(@proofs, @leaves) and are_in_batch_order(@leaves)
  claim are_under_one_node(@leaves, @height)

// Takes each of these proofs to the root that its path leads to.
pub fn climb(proofs: [Proof], leaves: [Leaf], group_size: GroupSize) -> Climb {
  proved require are_leaves(proofs, leaves) and are_in_batch_order(leaves)
  claim result.is_at(proofs, leaves, 64)

  prove are_under_one_node(leaves, 64)
  climb_subtree(
    Subtree { proofs, leaves, height: common_height(leaves, proof_only(64)) },
    64,
    group_size,
  )
}

// Climbs to level `top`.
fn climb_subtree(subtree: Subtree, top: Int, group_size: GroupSize) -> Climb {
  require subtree.height <= top <= 64
  claim result.is_at(subtree.proofs, subtree.leaves, top)
  decreases top

  Subtree { proofs, leaves, height } = subtree
  if leaves.size <= group_size or height == 0 {
    return climb_levels(proofs, proof_only(leaves), start(proofs, leaves, height), 0, top)
  }

  bits = min(((leaves.size - 1) / group_size).bit_width(), min(most_bits, height))
  level = height - bits

  parts = largest_first(split(leaves, level, bits), proof_only(leaves), level)
  proof parts_can_climb(proofs, leaves, parts, level)
  subtrees = as_subtrees(proofs, parts, proof_only(level))

  // This is proved, but the parallel call's guard can only rely on what has been tested.
  if not subtrees.all(part => part.height <= level) { never }
  below = parallel.filled_by(subtrees.size, k => climb_subtree(subtrees[k], level, group_size))
  prove below.size == parts.size
  prove every k in 0..parts.size { below[k].is_at(proofs, parts[k], level) } by {
    prove below[k].is_at(subtrees[k].proofs, subtrees[k].leaves, level)
    prove identical(subtrees[k].proofs, proofs) and identical(subtrees[k].leaves, parts[k])
  }

  proof parts_make_a_pile(proofs, leaves, parts, below, level)
  merged = merge(proofs, proof_only(leaves), below, level, bits)
  climb_levels(proofs, proof_only(leaves), merged, level, top)
}

fn as_subtrees(proofs: [Proof], parts: [List<Leaf>], level: ProofOnly<Int>) -> List<Subtree> {
  proved require 0 <= level <= 64 and every part in parts {
    are_leaves(proofs, part) and are_in_batch_order(part) and are_under_one_node(part, level)
  }

  claim result.size == parts.size and every k, subtree in result {
    identical(subtree.proofs, proofs)
      and identical(subtree.leaves, parts[k])
      and subtree.height <= level
  }

  List.filled_by(parts.size, k => Subtree {
    proofs,
    leaves: parts[k],
    height: common_height(parts[k], level),
  })
}

// Returns the lowest level at which the leaves are all under one node.
fn common_height(leaves: [Leaf], top: ProofOnly<Int>) -> Int {
  proved require 0 <= top <= 64 and are_under_one_node(leaves, top)
  claim 0 <= result <= top and are_under_one_node(leaves, result)

  var differences = u64(0)
  for at, leaf in leaves {
    invariant every k in 0..at {
      fork_level(leaves[k].index, leaves[0].index) < differences.bit_width()
    }

    proof {
      widest_difference(differences, leaf.index, leaves[0].index)
      levels.meet_above_fork(leaf.index, leaves[0].index, top)
    }

    differences |= leaf.index ^ leaves[0].index
  }

  prove every leaf in leaves {
    position(leaf.index, differences.bit_width())
      == position(leaves[0].index, differences.bit_width())
  } by {
    levels.meet_above_fork(leaf.index, leaves[0].index, differences.bit_width())
  }

  differences.bit_width()
}

// Which node of a level the leaf is under, among those under its ancestor `bits` levels above that.
inline fn digit(index: u64, level: Level, bits: Int) -> u64 {
  require 0 <= bits <= 64
  claim result < 1 << bits and result == digit_of(index, level, bits)

  if bits == 0 { 0 } else { (index >> level) & (u64.max_value() >> (64 - bits)) }
}

// Groups the leaves by their node at this level, whose positions differ only in their lowest bits.
fn split(leaves: [Leaf], level: Level, bits: Int) -> List<List<Leaf>> {
  require 0 <= bits <= most_bits
  proved require level + bits <= 64
    and are_under_one_node(leaves, level + bits)
    and are_in_batch_order(leaves)
  claim are_parts(result, leaves, level) and result.size <= 1 << most_bits

  var counts = List.filled(1 << bits, 0), parts = List.filled(1 << bits, List<Leaf>())
  for leaf in leaves { counts[Int(digit(leaf.index, level, bits))] += 1 }

  for at, edit part in parts { part.reserve_exact(counts[at]) }
  for at, leaf in leaves {
    invariant every number in 0..parts.size {
      parts[number] == with_digit(leaves[..at], number, level, bits)
    }

    parts[Int(digit(leaf.index, level, bits))].push(leaf)
  }

  proof digits_make_parts(parts, leaves, level, bits)
  parts.into_filtered(part => part.size > 0)
}

// The largest parts go first, so that the cores finish together.
inline fn largest_first(
  take parts: List<List<Leaf>>,
  leaves: ProofOnly<List<Leaf>>,
  level: Level,
) -> List<List<Leaf>> {
  proved require are_parts(parts, leaves, level)
  claim are_parts(result, leaves, level) and result.size == parts.size

  parts.sort_by(part => -part.size)
  parts
}

// Makes a climber of each leaf. The leaves' indexes differ only below `height`.
fn start(proofs: [Proof], leaves: [Leaf], height: Int) -> Climb {
  require 0 <= height <= 64
  proved require are_leaves(proofs, leaves)
    and are_in_batch_order(leaves)
    and are_under_one_node(leaves, height)
  claim result.is_at(proofs, leaves, 0)

  keys = leaves.map(leaf => (u64(leaf.tree), digit(leaf.index, 0, height)))
  order = places_in_order(keys)
  row = List.filled_by(order.size, number => {
    // A shuffled batch is read at random.
    if order.get(number + 12) is some(ahead) { proofs.prefetch(leaves[ahead].at) }
    leaf = leaves[order[number]]
    Climber { first: leaf, last: leaf, node: proofs[leaf.at].leaf_hash }
  })

  prove are_in_order(row) by {
    prove every j in 0..row.size {
      every i in 0..j { row[i].last.rank() < row[j].first.rank() }
    } by {
      leaves_in_order(leaves, keys, order[i], order[j], height)
    }
  }

  prove every climber in row {
    climber.stands_for(proofs, leaves, 0) and climber.has_branches(leaves, [], 0)
  } by {
    starts_alone(climber, proofs, leaves)
  }

  Climb { climbers: row }
}

// Puts the climbers of a split's parts in one order.
fn merge(
  proofs: [Proof],
  leaves: ProofOnly<List<Leaf>>,
  take below: List<Climb>,
  level: Level,
  bits: Int,
) -> Climb {
  require 0 <= bits <= most_bits
  proved require below.size <= 1 << most_bits
    and level + bits <= 64
    and are_under_one_node(leaves, level + bits)
  proved require is_pile(below, proofs, leaves, level)
  claim result.is_at(proofs, leaves, level)

  spec parts = below
  var all = List<Climber>(), ancestors = List<List<Ancestor>>(), hashed = 0
  all.reserve_exact(below.sum(part => part.climbers.size))
  for at, part in take below {
    // What each part proved of its own leaves holds for all of them, in any order of the parts.
    invariant has_piled(all, ancestors, parts, at, proofs, leaves, level)

    proof one_more_is_piled(all, ancestors, parts, at, proofs, leaves, level)
    all.extend(part.climbers)
    hashed = hashed +% part.hashed
    ancestors.append(take part.ancestors)
  }

  for climber in all { proofs.prefetch(climber.first.at) }
  keys = all.map(climber => (u64(climber.first.tree), digit(climber.first.index, level, bits)))
  order = places_in_order(keys)
  row = order.map(place => all[place])
  proof sorts_the_pile(row, all, keys, order, ancestors, parts, proofs, leaves, level, bits)
  Climb { climbers: row, ancestors, hashed }
}
