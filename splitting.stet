// Splits a large batch's leaves by the subtree that they're in, so that each group's paths fit in a
// core's cache.

part proofs/splitting

import ./intake { Leaf, are_in_batch_order }
import ./levels { Level, NodeLevel, parting_level, position }

pub type GroupSize = Size where it > 0

// The most proofs that climb together from their leaves. Their paths have to fit in a core's cache.
pub const default_group_size = 512

// A subtree is split by at most this many bits of the index. More would leave more levels for one
// core to climb once the parts are merged.
pub const most_bits = 3

pub type Bits = Int where 0 <= it <= most_bits

// How some leaves get to level `top`. It only names them for the claims, so that a batch can be cut
// without copying its leaves.
pub type Cut {
  pub readonly leaves: ProofOnly<List<Leaf>>,
  pub readonly height: NodeLevel,  // The lowest level at which they're all under one node.
  pub readonly bits: Bits,         // How many bits they're split by, or 0 if they stay whole.
  pub readonly top: NodeLevel,
} where bits <= height <= top
  claim are_in_batch_order(@leaves) and are_under_one_node(@leaves, @height)

// One part of a split.
pub type Subtree { pub readonly leaves: List<Leaf>, pub readonly cut: Cut }
  claim identical(@leaves, @cut.leaves)

pub fn Cut.new(leaves: [Leaf], top: NodeLevel, group_size: GroupSize) -> Cut {
  proved require are_in_batch_order(leaves) and are_under_one_node(leaves, top)
  claim result.leaves == leaves and result.top == top

  height = common_height(leaves, proof_only(top))
  wanted = if leaves.size <= group_size { 0 } else { ((leaves.size - 1) / group_size).bit_width() }
  Cut { leaves: proof_only(leaves), height, bits: min(wanted, min(most_bits, height)), top }
}

pub fn Cut.is_whole(self) -> Bool { @bits == 0 }

// The level that a split's parts are merged at.
pub fn Cut.level(self) -> Level {
  require not @is_whole()

  @height - @bits
}

pub fn Cut.without_leaves(self) -> Cut { Cut { ..self, leaves: proof_only([]) } }

pub fn Cut.parts(self, leaves: [Leaf], group_size: GroupSize) -> List<Subtree> {
  require not @is_whole()
  proved require leaves == @leaves
  claim @has_parts(cuts_of(result))

  level = @level()
  parts = largest_first(split(leaves, level, @bits), proof_only(leaves), level)
  proof parts_can_climb(leaves, parts, level)
  spec all = parts
  var subtrees = List<Subtree>()
  for at, part in take parts {
    invariant subtrees.size == at and every k, subtree in subtrees {
      identical(subtree.leaves, all[k]) and subtree.cut.top == level
    }

    cut = Cut.new(part, level, group_size)
    subtrees.push(Subtree { leaves: part, cut })
  }

  subtrees
}

// A subtree's parts, by whether they stay whole or are split in turn.
pub data Parts { wholes: List<Subtree> = [], splits: List<Subtree> = [] }

// A whole subtree has no parts. That isn't ruled out by a `require`, since this runs in parallel,
// and the laws about a batch would then have to assume that it returns.
pub fn Subtree.split_up(self, group_size: GroupSize) -> Parts {
  claim @cut.is_whole() or result.are_of(@cut)

  if @cut.is_whole() { return Parts {} }
  found = @cut.parts(@leaves, group_size)
  spec all = found
  var parts = Parts {}
  for part in take found {
    if part.cut.is_whole() { parts.wholes.push(part) } else { parts.splits.push(part) }
  }

  proof parts.are_still_parts(all, @cut)
  parts
}

// Returns the lowest level at which the leaves are all under one node.
fn common_height(leaves: [Leaf], top: ProofOnly<Int>) -> Int {
  proved require 0 <= top <= 64 and are_under_one_node(leaves, top)
  claim 0 <= result <= top and are_under_one_node(leaves, result)

  var differences = u64(0)
  for at, leaf in leaves {
    invariant every k in 0..at {
      parting_level(leaves[k].index, leaves[0].index) < differences.bit_width()
    }

    proof {
      widest_difference(differences, leaf.index, leaves[0].index)
      levels.meet_above_parting(leaf.index, leaves[0].index, top)
    }

    differences |= leaf.index ^ leaves[0].index
  }

  prove every leaf in leaves {
    position(leaf.index, differences.bit_width())
      == position(leaves[0].index, differences.bit_width())
  } by {
    levels.meet_above_parting(leaf.index, leaves[0].index, differences.bit_width())
  }

  differences.bit_width()
}

// Which node of a level the leaf is under, among those under its ancestor `bits` levels above that.
pub inline fn digit(index: u64, level: Level, bits: Int) -> u64 {
  require 0 <= bits <= 64
  claim result < 1 << bits and result == digit_of(index, level, bits)

  if bits == 0 { 0 } else { (index >> level) & (u64.max_value() >> (64 - bits)) }
}

// Groups the leaves by their node at this level, whose positions differ only in their lowest bits.
fn split(leaves: [Leaf], level: Level, bits: Int) -> List<List<Leaf>> {
  require 0 <= bits <= most_bits
  proved require level + bits <= 64
    and are_under_one_node(leaves, level + bits)
    and are_in_batch_order(leaves)
  claim are_parts(result, leaves, level) and result.size <= 1 << most_bits

  var counts = List.filled(1 << bits, 0), parts = List.filled(1 << bits, List<Leaf>())
  for leaf in leaves { counts[Int(digit(leaf.index, level, bits))] += 1 }

  for at, edit part in parts { part.reserve_exact(counts[at]) }
  for at, leaf in leaves {
    invariant every number in 0..parts.size {
      parts[number] == with_digit(leaves[..at], number, level, bits)
    }

    parts[Int(digit(leaf.index, level, bits))].push(leaf)
  }

  proof digits_make_parts(parts, leaves, level, bits)
  parts.into_filtered(part => part.size > 0)
}

// The largest parts go first, so that the cores finish together.
inline fn largest_first(
  take parts: List<List<Leaf>>,
  leaves: ProofOnly<List<Leaf>>,
  level: Level,
) -> List<List<Leaf>> {
  proved require are_parts(parts, leaves, level)
  claim are_parts(result, leaves, level) and result.size == parts.size

  parts.sort_by(part => -part.size)
  parts
}
