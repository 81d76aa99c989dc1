// Climbs one subtree of a batch. It starts from its own leaves if it's whole, and otherwise from
// the climbs of its parts, once they're merged into one row.

part proofs/merging

import ./climbers { Ancestor, Climb, Climber, are_in_order, are_true, cover, keeps_all }
import ./intake { Leaf, are_in_batch_order, are_leaves }
import ./joining { climb_levels }
import ./levels { Level, parting_level, position }
import ./ordering { goes_first, places_in_order }
import ./paths { Proof }
import ./splitting {
  Cut, Subtree, are_parts, are_under_one_node, compare_digits, digit, digit_of, is_part, most_bits,
  node_over,
}

// Some leaves that are ready to climb, with the climbs of their parts if they're split.
pub type Ascent {
  pub readonly proofs: [Proof],
  pub readonly leaves: [Leaf],
  pub readonly cut: Cut,
  below: List<Climb>,
}
  claim are_leaves(@proofs, @leaves) and @cut.suits(@leaves)
  claim has_pile(@cut, @below, @proofs, @leaves)

pub fn Ascent.climb(take self) -> Climb {
  claim result.is_at(old @proofs, old @leaves, old @cut.top)

  Ascent { proofs, leaves, cut: Cut { height, bits, top }, below } = take self
  if bits == 0 {
    return climb_levels(proofs, proof_only(leaves), start(proofs, leaves, height), 0, top)
  }

  level = height - bits
  merged = merge(proofs, proof_only(leaves), below, level, bits)
  climb_levels(proofs, proof_only(leaves), merged, level, top)
}

pub fn Ascent.new(proofs: [Proof], leaves: [Leaf], cut: Cut, take below: List<Climb>) -> Ascent {
  proved require are_leaves(proofs, leaves) and cut.suits(leaves)
  proved require has_pile(cut, below, proofs, leaves)

  Ascent { proofs, leaves, cut, below }
}

// Makes a climber of each leaf. The leaves' indexes differ only below `height`.
fn start(proofs: [Proof], leaves: [Leaf], height: Int) -> Climb {
  require 0 <= height <= 64
  proved require are_leaves(proofs, leaves)
    and are_in_batch_order(leaves)
    and are_under_one_node(leaves, height)
  claim result.is_at(proofs, leaves, 0)

  keys = leaves.map(leaf => (u64(leaf.tree), digit(leaf.index, 0, height)))
  order = places_in_order(keys)
  row = List.filled_by(order.size, number => {
    // A shuffled batch is read at random.
    if order.get(number + 12) is some(ahead) { proofs.prefetch(leaves[ahead].at) }
    leaf = leaves[order[number]]
    Climber { first: leaf, last: leaf, node: proofs[leaf.at].leaf_hash }
  })

  prove are_in_order(row) by {
    prove every j in 0..row.size {
      every i in 0..j { row[i].last.rank() < row[j].first.rank() }
    } by {
      leaves_in_order(leaves, keys, order[i], order[j], height)
    }
  }

  prove every climber in row {
    climber.stands_for(proofs, leaves, 0) and climber.has_branches(leaves, [], 0)
  } by {
    starts_alone(climber, proofs, leaves)
  }

  Climb { climbers: row }
}

// Puts the climbers of a split's parts in one order.
fn merge(
  proofs: [Proof],
  leaves: ProofOnly<List<Leaf>>,
  take below: List<Climb>,
  level: Level,
  bits: Int,
) -> Climb {
  require 0 <= bits <= most_bits
  proved require below.size <= 1 << most_bits
    and level + bits <= 64
    and are_under_one_node(leaves, level + bits)
  proved require is_pile(below, proofs, leaves, level)
  claim result.is_at(proofs, leaves, level)

  spec parts = below
  var all = List<Climber>(), ancestors = List<List<Ancestor>>(), hashed = 0
  all.reserve_exact(below.sum(part => part.climbers.size))
  for at, part in take below {
    // What each part proved of its own leaves holds for all of them, in any order of the parts.
    invariant has_piled(all, ancestors, parts, at, proofs, leaves, level)

    proof one_more_is_piled(all, ancestors, parts, at, proofs, leaves, level)
    all.extend(part.climbers)
    hashed = hashed +% part.hashed
    ancestors.append(take part.ancestors)
  }

  for climber in all { proofs.prefetch(climber.first.at) }
  keys = all.map(climber => (u64(climber.first.tree), digit(climber.first.index, level, bits)))
  order = places_in_order(keys)
  row = order.map(place => all[place])
  proof sorts_the_pile(row, all, keys, order, ancestors, parts, proofs, leaves, level, bits)
  Climb { climbers: row, ancestors, hashed }
}
