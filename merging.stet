// Climbs one subtree of a batch. It starts from its own leaves if it's whole, and otherwise from
// the climbs of its parts, once they're merged into one row.

part proofs/merging

import ./climbers { Ancestor, Climb, Climber, are_in_order, are_true, cover, keeps_all }
import ./intake { Leaf, are_in_batch_order, are_leaves }
import ./joining { climb_levels }
import ./levels { Level, parting_level, position }
import ./ordering { goes_first, places_in_order }
import ./paths { Proof }
import ./proofs/limits
import ./splitting {
  Cut, are_parts, are_under_one_node, compare_digits, digit, digit_of, is_part, most_bits,
  node_over,
}

pub fn climb_whole(proofs: [Proof], leaves: [Leaf], cut: Cut) -> Climb {
  proved require are_leaves(proofs, leaves) and leaves == cut.leaves
  claim result.is_at(proofs, leaves, cut.top)

  climb_levels(proofs, cut.leaves, start(proofs, leaves, cut.height), 0, cut.top)
}

// The climbs of all of a split subtree's parts, in any order.
pub type Pile { pub readonly proofs: [Proof], pub readonly cut: Cut, climbs: List<Climb> }
  where not cut.is_whole()
  claim are_leaves(@proofs, @cut.leaves) and has_pile(@cut, @climbs, @proofs)

pub fn Pile.new(proofs: [Proof], cut: Cut, take climbs: List<Climb>) -> Pile {
  require not cut.is_whole()
  proved require are_leaves(proofs, cut.leaves) and has_pile(cut, climbs, proofs)

  Pile { proofs, cut, climbs }
}

// This leaves the pile empty. It can't take it, since a parallel loop only lends out its items.
pub fn Pile.climb_on(edit self) -> Climb {
  claim result.is_at(old @proofs, old @cut.leaves, old @cut.top)

  cut = replace(edit @cut, @cut.without_leaves())
  merged = merge(@proofs, cut.leaves, @climbs.take(), cut.level(), cut.bits)
  climb_levels(@proofs, cut.leaves, merged, cut.level(), cut.top)
}

// Makes a climber of each leaf. The leaves' indexes differ only below `height`.
fn start(proofs: [Proof], leaves: [Leaf], height: Int) -> Climb {
  require 0 <= height <= 64
  proved require are_leaves(proofs, leaves)
    and are_in_batch_order(leaves)
    and are_under_one_node(leaves, height)
  claim result.is_at(proofs, leaves, 0)

  keys = leaves.map(leaf => (u64(leaf.tree), digit(leaf.index, 0, height)))
  order = places_in_order(keys)
  row = List.filled_by(order.size, number => {
    // A shuffled batch is read at random.
    if order.get(number + 12) is some(ahead) { proofs.prefetch(leaves[ahead].at) }
    leaf = leaves[order[number]]
    Climber { first: leaf, last: leaf, node: proofs[leaf.at].leaf_hash }
  })

  prove are_in_order(row) by {
    prove every j in 0..row.size {
      every i in 0..j { row[i].last.rank() < row[j].first.rank() }
    } by {
      leaves_in_order(leaves, keys, order[i], order[j], height)
    }
  }

  prove every climber in row {
    climber.stands_for(proofs, leaves, 0) and climber.has_branches(leaves, [], 0)
  } by {
    starts_alone(climber, proofs, leaves)
  }

  Climb { climbers: row }
}

// Puts the climbers of a split's parts in one order.
fn merge(
  proofs: [Proof],
  leaves: ProofOnly<List<Leaf>>,
  take below: List<Climb>,
  level: Level,
  bits: Int,
) -> Climb {
  require 0 <= bits <= most_bits
  proved require below.size <= 1 << most_bits
    and level + bits <= 64
    and are_under_one_node(leaves, level + bits)
  proved require is_pile(below, proofs, leaves, level)
  claim result.is_at(proofs, leaves, level)

  spec parts = below
  var all = List<Climber>(), ancestors = List<List<Ancestor>>(), hashed = 0
  all.reserve_exact(below.sum(part => part.climbers.size))
  for at, part in take below {
    // What each part proved of its own leaves holds for all of them, in any order of the parts.
    invariant has_piled(all, ancestors, parts, at, proofs, leaves, level)

    proof one_more_is_piled(all, ancestors, parts, at, proofs, leaves, level)
    all.extend(part.climbers)
    hashed = hashed +% part.hashed
    ancestors.append(take part.ancestors)
  }

  for climber in all { proofs.prefetch(climber.first.at) }
  keys = all.map(climber => (u64(climber.first.tree), digit(climber.first.index, level, bits)))
  order = places_in_order(keys)
  row = order.map(place => all[place])
  proof sorts_the_pile(row, all, keys, order, ancestors, parts, proofs, leaves, level, bits)
  Climb { climbers: row, ancestors, hashed }
}
