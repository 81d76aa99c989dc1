// Why merging the climbs of a subtree's parts leaves a true climb of all of its leaves.

part of merging

proof fn leaves_in_order(leaves: [Leaf], keys: [(u64, u64)], a: Int, b: Int, height: Int) {
  require 0 <= height <= 64 and are_in_batch_order(leaves) and are_under_one_node(leaves, height)
  require keys.size == leaves.size and goes_first(keys, a, b)
  require keys[a].0 == leaves[a].tree and keys[a].1 == digit_of(leaves[a].index, 0, height)
  require keys[b].0 == leaves[b].tree and keys[b].1 == digit_of(leaves[b].index, 0, height)
  claim leaves[a].rank() < leaves[b].rank()

  compare_digits(leaves[a].index, leaves[b].index, 0, height)
}

proof fn starts_alone(climber: Climber, proofs: [Proof], leaves: [Leaf]) {
  require leaves.has(climber.first) and climber.first.is_of(proofs)
  require climber.last == climber.first and climber.node == proofs[climber.first.at].leaf_hash
  claim climber.stands_for(proofs, leaves, 0) and climber.has_branches(leaves, [], 0)

  prove every leaf in leaves {
    if climber.covers(leaf) { leaf == climber.first }
  }
}

spec fn node_above(climber: Climber, level: Level) -> u64 { position(climber.first.index, level) }

// What's true of a climber wherever it is in the order.
spec fn is_sound(
  climber: Climber,
  ancestors: [List<Ancestor>],
  proofs: [Proof],
  leaves: [Leaf],
  level: Level,
) -> Bool {
  climber.stands_for(proofs, leaves, level)
    and climber.has_branches(leaves, ancestors, level)
    and climber.is_run_of(leaves)
    and position(climber.last.index, level) == node_above(climber, level)
}

// Whether these are the climbs of different nodes, and between them have all of the leaves.
spec fn is_pile(below: [Climb], proofs: [Proof], leaves: [Leaf], level: Level) -> Bool {
  opaque
  (every part in below {
    are_in_order(part.climbers)
      and are_true(part.ancestors, proofs)
      and every climber in part.climbers {
        is_sound(climber, part.ancestors, proofs, leaves, level)
      }
  })
    and (every j in 0..below.size {
      every i in 0..j { are_apart(below[i].climbers, below[j].climbers, level) }
    })
    and every leaf in leaves {
      any part in below { has_leaf(part.climbers, leaf) }
    }
}

spec fn has_leaf(row: [Climber], leaf: Leaf) -> Bool {
  opaque
  any climber in row { climber.covers(leaf) }
}

spec fn are_apart(row: [Climber], other_row: [Climber], level: Level) -> Bool {
  opaque
  every a in row {
    every b in other_row { node_above(a, level) != node_above(b, level) }
  }
}

// A part's climber is as good for all of the leaves, since no other leaf is in its run or parts
// from it below this level.
proof fn part_of_the_whole(
  climber: Climber,
  ancestors: [List<Ancestor>],
  proofs: [Proof],
  part: [Leaf],
  leaves: [Leaf],
  level: Level,
) {
  require is_part(part, leaves, level)
    and climber.stands_for(proofs, part, level)
    and climber.has_branches(part, ancestors, level)
  claim is_sound(climber, ancestors, proofs, leaves, level)
    and node_above(climber, level) == node_over(part, level)

  prove climber.is_run_of(leaves)
    and position(climber.last.index, level) == node_over(part, level)
    and node_above(climber, level) == node_over(part, level)
  prove every leaf in leaves {
    if climber.covers(leaf) { part.has(leaf) }
  } by {
    climbers.is_between(climber.first, leaf, climber.last)
  }

  prove every leaf in leaves {
    part.has(leaf)
      or (parting_level(climber.first.index, leaf.index) >= level
        and parting_level(climber.last.index, leaf.index) >= level)
  } by {
    levels.meet_above_parting(climber.first.index, leaf.index, level)
    levels.meet_above_parting(climber.last.index, leaf.index, level)
  }
}

proof fn parts_make_a_pile(
  proofs: [Proof],
  leaves: [Leaf],
  parts: [List<Leaf>],
  below: [Climb],
  level: Level,
) {
  require are_parts(parts, leaves, level) and below.size == parts.size
  require every k in 0..parts.size { below[k].is_at(proofs, parts[k], level) }
  claim is_pile(below, proofs, leaves, level)

  prove every k in 0..below.size {
    every climber in below[k].climbers {
      is_sound(climber, below[k].ancestors, proofs, leaves, level)
        and node_above(climber, level) == node_over(parts[k], level)
    }
  } by {
    part_of_the_whole(climber, below[k].ancestors, proofs, parts[k], leaves, level)
  }
}

// Whether `all` and `ancestors` have what the first `count` climbs had, in order within each.
spec fn has_piled(
  all: [Climber],
  ancestors: [List<Ancestor>],
  below: [Climb],
  count: Int,
  proofs: [Proof],
  leaves: [Leaf],
  level: Level,
) -> Bool {
  opaque
  0 <= count <= below.size
    and are_true(ancestors, proofs)
    and (every climber in all { is_sound(climber, ancestors, proofs, leaves, level) })
    and are_in_order_by_node(all, level)
    and (every k in count..below.size { are_apart(all, below[k].climbers, level) })
    and every k in 0..count {
      every leaf in leaves {
        if has_leaf(below[k].climbers, leaf) { has_leaf(all, leaf) }
      }
    }
}

spec fn are_in_order_by_node(all: [Climber], level: Level) -> Bool {
  opaque
  every j in 0..all.size {
    every i in 0..j {
      if node_above(all[i], level) == node_above(all[j], level) {
        all[i].last.rank() < all[j].first.rank()
      }
    }
  }
}

proof fn one_more_is_piled(
  all: [Climber],
  ancestors: [List<Ancestor>],
  below: [Climb],
  count: Int,
  proofs: [Proof],
  leaves: [Leaf],
  level: Level,
) {
  require is_pile(below, proofs, leaves, level) and 0 <= count < below.size
  require has_piled(all, ancestors, below, count, proofs, leaves, level)
  claim has_piled(
    all + below[count].climbers,
    ancestors + below[count].ancestors,
    below,
    count + 1,
    proofs,
    leaves,
    level,
  )

  part = below[count]
  (longer, kept) = (all + part.climbers, ancestors + part.ancestors)
  joined_ancestors(ancestors, part.ancestors, proofs)
  prove every climber in all { is_sound(climber, kept, proofs, leaves, level) } by {
    still_has_branches(climber, leaves, ancestors, kept, level)
  }
}

proof fn joined_ancestors(a: [List<Ancestor>], b: [List<Ancestor>], proofs: [Proof]) {
  require are_true(a, proofs) and are_true(b, proofs)
  claim are_true(a + b, proofs) and keeps_all(a + b, a) and keeps_all(a + b, b)
}

proof fn still_has_branches(
  climber: Climber,
  leaves: [Leaf],
  earlier: [List<Ancestor>],
  ancestors: [List<Ancestor>],
  level: Level,
) {
  require climber.has_branches(leaves, earlier, level) and keeps_all(ancestors, earlier)
  claim climber.has_branches(leaves, ancestors, level)
}

proof fn sorts_the_pile(
  row: [Climber],
  all: [Climber],
  keys: [(u64, u64)],
  order: [Size],
  ancestors: [List<Ancestor>],
  below: [Climb],
  proofs: [Proof],
  leaves: [Leaf],
  level: Level,
  bits: Int,
) {
  require 0 <= bits and level + bits <= 64 and are_under_one_node(leaves, level + bits)
  require is_pile(below, proofs, leaves, level)
    and has_piled(all, ancestors, below, below.size, proofs, leaves, level)
  require keys.size == all.size
    and order.size == all.size
    and row.size == all.size <= limits.longest_list
  require every k in 0..all.size {
    keys[k].0 == all[k].first.tree
      and keys[k].1 == digit_of(all[k].first.index, level, bits)
      and order[k] < all.size
      and row[k] == all[order[k]]
  }

  require every place in 0..all.size { order.has(place) }
  require every j in 0..order.size {
    every i in 0..j { goes_first(keys, order[i], order[j]) }
  }

  claim are_in_order(row) and cover(row, leaves) and are_true(ancestors, proofs)
  claim every climber in row {
    climber.stands_for(proofs, leaves, level) and climber.has_branches(leaves, ancestors, level)
  }

  prove every j in 0..row.size {
    every i in 0..j { row[i].last.rank() < row[j].first.rank() }
  } by {
    (a, b) = (all[order[i]], all[order[j]])
    prove goes_first(keys, order[i], order[j])
      and is_sound(a, ancestors, proofs, leaves, level)
      and is_sound(b, ancestors, proofs, leaves, level)
    compare_digits(a.first.index, b.first.index, level, bits)
    if b.first.index <= a.last.index {
      levels.positions_keep_order(b.first.index, a.last.index, level)
    }
  }

  prove every leaf in leaves { has_leaf(all, leaf) }
}

pub spec fn has_pile(cut: Cut, below: [Climb], proofs: [Proof]) -> Bool {
  not cut.is_whole()
    and below.size <= 1 << most_bits
    and is_pile(below, proofs, cut.leaves, cut.level())
}

pub spec fn are_climbs_of(climbs: [Climb], cuts: [Cut], proofs: [Proof]) -> Bool {
  climbs.size == cuts.size and every k, cut in cuts { climbs[k].is_at(proofs, cut.leaves, cut.top) }
}

pub proof fn parts_pile_up(cut: Cut, parts: [Cut], below: [Climb], proofs: [Proof]) {
  require cut.has_parts(parts) and are_climbs_of(below, parts, proofs)
  claim has_pile(cut, below, proofs)

  parts_make_a_pile(proofs, cut.leaves, parts.map(part => part.leaves), below, cut.level())
}
