// Climbs all of a batch's proofs together. A large batch is split by subtree, which keeps the work
// in the CPU's cache and shares it among the cores.

import parallel
import ./climbers { Ancestor, Climb, Climber }
import ./intake { Leaf }
import ./joining { climb_levels }
import ./levels { Level }
import ./ordering { places_in_order }
import ./paths { Proof }

pub type GroupSize = Size where it > 0

// The most proofs that climb together from their leaves. Their paths have to fit in a core's cache.
pub const default_group_size = 512

// A subtree is split by at most this many bits of the index. More would leave more levels for one
// core to climb once the parts are merged.
const most_bits = 3

// Takes each of these proofs to the root that its path leads to.
pub fn climb(proofs: [Proof], leaves: [Leaf], group_size: GroupSize) -> Climb {
  climb_subtree(proofs, leaves, 64, group_size)
}

// Climbs to level `top`, where the leaves have to be under one node.
// allow(may-not-terminate): each call's top is below its caller's, so it's at most 65 deep.
fn climb_subtree(proofs: [Proof], leaves: [Leaf], top: Int, group_size: GroupSize) -> Climb {
  height = common_height(leaves)
  if leaves.size <= group_size or height == 0 {
    return climb_levels(proofs, proof_only(leaves), start(proofs, leaves, height), 0, top)
  }

  bits = min(((leaves.size - 1) / group_size).bit_width(), min(most_bits, height))
  level = height - bits

  // The largest parts go first, so that the cores finish together.
  parts = split(leaves, level, bits).sorted_by(part => -part.size)
  below = parallel.map(parts, part => climb_subtree(proofs, part, level, group_size))
  climb_levels(proofs, proof_only(leaves), merge(proofs, below, level, bits), level, top)
}

// Returns the lowest level at which the leaves are all under one node.
fn common_height(leaves: [Leaf]) -> Int {
  var differences = u64(0)
  for leaf in leaves { differences |= leaf.index ^ leaves[0].index }
  differences.bit_width()
}

// Which node of a level the leaf is under, among those under its ancestor `bits` levels above that.
inline fn digit(index: u64, level: Level, bits: Int) -> u64 {
  if bits == 0 { 0 } else { (index >> level) & (u64.max_value() >> (64 - bits)) }
}

// Groups the leaves by their node at this level, whose positions differ only in their lowest bits.
fn split(leaves: [Leaf], level: Level, bits: Int) -> List<List<Leaf>> {
  var counts = List.filled(1 << bits, 0), parts = List.filled(1 << bits, List<Leaf>())
  for leaf in leaves { counts[Int(digit(leaf.index, level, bits))] += 1 }
  for at, edit part in parts { part.reserve_exact(counts[at]) }
  for leaf in leaves { parts[Int(digit(leaf.index, level, bits))].push(leaf) }
  parts.into_filtered(part => not part.is_empty())
}

// Makes a climber of each leaf. The leaves' indexes differ only below `height`.
fn start(proofs: [Proof], leaves: [Leaf], height: Int) -> Climb {
  order = places_in_order(leaves.map(leaf => (u64(leaf.tree), digit(leaf.index, 0, height))))
  Climb {
    climbers: List.filled_by(order.size, number => {
      // A shuffled batch is read at random.
      if order.get(number + 12) is some(ahead) { proofs.prefetch(leaves[ahead].at) }
      leaf = leaves[order[number]]
      Climber { first: leaf, last: leaf, node: proofs[leaf.at].leaf_hash }
    }),
  }
}

// Puts the climbers of a split's parts in one order.
fn merge(proofs: [Proof], take below: List<Climb>, level: Level, bits: Int) -> Climb {
  var all = List<Climber>(), ancestors = List<List<Ancestor>>(), hashed = 0
  all.reserve_exact(below.sum(part => part.climbers.size))
  for part in take below {
    all.extend(part.climbers)
    hashed = hashed +% part.hashed
    ancestors.append(take part.ancestors)
  }

  for climber in all { proofs.prefetch(climber.first.at) }
  order = places_in_order(
    all.map(climber => (u64(climber.first.tree), digit(climber.first.index, level, bits)))
  )
  Climb { climbers: order.map(place => all[place]), ancestors, hashed }
}
