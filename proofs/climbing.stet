// Why splitting a subtree and merging its parts leaves a true climb of all of its leaves.

part of climbing

spec fn are_under_one_node(leaves: [Leaf], level: Int) -> Bool {
  every leaf in leaves {
    position(leaf.index, level) == position(leaves[0].index, level)
  }
}

proof fn widest_difference(bits: u64, a: u64, b: u64) {
  claim (bits | (a ^ b)).bit_width() == max(bits.bit_width(), parting_level(a, b) + 1)

  prove (bits | (a ^ b)).bit_width() == max(bits.bit_width(), (a ^ b).bit_width()) by bits
}

spec fn digit_of(index: u64, level: Level, bits: Int) -> u64 {
  opaque
  if 0 < bits <= 64 { (index >> level) & (u64.max_value() >> (64 - bits)) } else { 0 }
}

// Under one node, digits are in the same order as positions.
proof fn compare_digits(a: u64, b: u64, level: Level, bits: Int) {
  require 0 <= bits
    and level + bits <= 64
    and position(a, level + bits) == position(b, level + bits)
  claim (digit_of(a, level, bits) < digit_of(b, level, bits))
    == (position(a, level) < position(b, level))
  claim (digit_of(a, level, bits) == digit_of(b, level, bits))
    == (position(a, level) == position(b, level))

  if bits > 0 {
    shift_twice(a, level, bits)
    compare_low_bits(a >> level, b >> level, bits)
  }
}

proof fn shift_twice(index: u64, level: Level, bits: Int) {
  require 0 < bits and level + bits <= 64
  claim position(index >> level, bits) == position(index, level + bits)
}

proof fn compare_low_bits(a: u64, b: u64, bits: Int) {
  require 0 < bits <= 64 and position(a, bits) == position(b, bits)

  spec mask = u64.max_value() >> (64 - bits)
  claim ((a & mask) < (b & mask)) == (a < b) and ((a & mask) == (b & mask)) == (a == b)

  if bits < 64 { prove a >> bits == b >> bits }
}

spec fn with_digit(leaves: [Leaf], number: Int, level: Level, bits: Int) -> [Leaf] {
  leaves.filter(leaf => digit_of(leaf.index, level, bits) == number)
}

// The position of the node that a part is under.
spec fn node_over(part: [Leaf], level: Level) -> Int {
  if part.size == 0 { -1 } else { position(part[0].index, level) }
}

// Whether the part has just the leaves that are under one node of this level.
spec fn is_part(part: [Leaf], leaves: [Leaf], level: Level) -> Bool {
  opaque
  part.size > 0
    and are_in_batch_order(part)
    and (every leaf in part {
      leaves.has(leaf) and position(leaf.index, level) == node_over(part, level)
    })
    and every leaf in leaves {
      if position(leaf.index, level) == node_over(part, level) { part.has(leaf) }
    }
}

spec fn are_parts(parts: [List<Leaf>], leaves: [Leaf], level: Level) -> Bool {
  opaque
  (every part in parts { is_part(part, leaves, level) })
    and parts.all_distinct(part => node_over(part, level))
    and every leaf in leaves {
      any part in parts { part.has(leaf) }
    }
}

proof fn digit_makes_part(leaves: [Leaf], number: Int, level: Level, bits: Int) {
  require 0 <= bits
    and level + bits <= 64
    and are_under_one_node(leaves, level + bits)
    and are_in_batch_order(leaves)

  spec part = with_digit(leaves, number, level, bits)
  claim if part.size > 0 {
    is_part(part, leaves, level)
      and leaves.has(part[0])
      and digit_of(part[0].index, level, bits) == number
  }

  if part.size > 0 {
    prove are_in_batch_order(part)

    prove every leaf in leaves {
      (position(leaf.index, level) == node_over(part, level))
        == (digit_of(leaf.index, level, bits) == number)
    } by {
      compare_digits(leaf.index, part[0].index, level, bits)
    }
  }
}

proof fn digits_make_parts(parts: [List<Leaf>], leaves: [Leaf], level: Level, bits: Int) {
  require 0 <= bits
    and level + bits <= 64
    and are_under_one_node(leaves, level + bits)
    and are_in_batch_order(leaves)
  require every leaf in leaves { digit_of(leaf.index, level, bits) < parts.size }
  require every number in 0..parts.size { parts[number] == with_digit(leaves, number, level, bits) }
  claim are_parts(parts.filter(part => part.size > 0), leaves, level)

  prove every number in 0..parts.size {
    if parts[number].size > 0 {
      is_part(parts[number], leaves, level)
        and leaves.has(parts[number][0])
        and digit_of(parts[number][0].index, level, bits) == number
    }
  } by {
    digit_makes_part(leaves, number, level, bits)
  }

  prove every j in 0..parts.size {
    every i in 0..j {
      if parts[i].size > 0 and parts[j].size > 0 {
        node_over(parts[i], level) != node_over(parts[j], level)
      }
    }
  }

  prove every leaf in leaves { parts[digit_of(leaf.index, level, bits)].has(leaf) }
}

proof fn parts_can_climb(leaves: [Leaf], parts: [List<Leaf>], level: Level) {
  require are_parts(parts, leaves, level)
  claim every part in parts { are_in_batch_order(part) and are_under_one_node(part, level) }
}

proof fn leaves_in_order(leaves: [Leaf], keys: [(u64, u64)], a: Int, b: Int, height: Int) {
  require 0 <= height <= 64 and are_in_batch_order(leaves) and are_under_one_node(leaves, height)
  require keys.size == leaves.size and goes_first(keys, a, b)
  require keys[a].0 == leaves[a].tree and keys[a].1 == digit_of(leaves[a].index, 0, height)
  require keys[b].0 == leaves[b].tree and keys[b].1 == digit_of(leaves[b].index, 0, height)
  claim leaves[a].rank() < leaves[b].rank()

  compare_digits(leaves[a].index, leaves[b].index, 0, height)
}

proof fn starts_alone(climber: Climber, proofs: [Proof], leaves: [Leaf]) {
  require leaves.has(climber.first) and climber.first.is_of(proofs)
  require climber.last == climber.first and climber.node == proofs[climber.first.at].leaf_hash
  claim climber.stands_for(proofs, leaves, 0) and climber.has_branches(leaves, [], 0)

  prove every leaf in leaves {
    if climber.covers(leaf) { leaf == climber.first }
  }
}

spec fn node_above(climber: Climber, level: Level) -> u64 { position(climber.first.index, level) }

// What's true of a climber wherever it is in the order.
spec fn is_sound(
  climber: Climber,
  ancestors: [List<Ancestor>],
  proofs: [Proof],
  leaves: [Leaf],
  level: Level,
) -> Bool {
  climber.stands_for(proofs, leaves, level)
    and climber.has_branches(leaves, ancestors, level)
    and climber.is_run_of(leaves)
    and position(climber.last.index, level) == node_above(climber, level)
}

// Whether these are the climbs of different nodes, and between them have all of the leaves.
spec fn is_pile(below: [Climb], proofs: [Proof], leaves: [Leaf], level: Level) -> Bool {
  opaque
  (every part in below {
    are_in_order(part.climbers)
      and are_true(part.ancestors, proofs)
      and every climber in part.climbers {
        is_sound(climber, part.ancestors, proofs, leaves, level)
      }
  })
    and (every j in 0..below.size {
      every i in 0..j { are_apart(below[i].climbers, below[j].climbers, level) }
    })
    and every leaf in leaves {
      any part in below { has_leaf(part.climbers, leaf) }
    }
}

spec fn has_leaf(row: [Climber], leaf: Leaf) -> Bool {
  opaque
  any climber in row { climber.covers(leaf) }
}

spec fn are_apart(row: [Climber], other_row: [Climber], level: Level) -> Bool {
  opaque
  every a in row {
    every b in other_row { node_above(a, level) != node_above(b, level) }
  }
}

// A part's climber is as good for all of the leaves, since no other leaf is in its run or parts
// from it below this level.
proof fn part_of_the_whole(
  climber: Climber,
  ancestors: [List<Ancestor>],
  proofs: [Proof],
  part: [Leaf],
  leaves: [Leaf],
  level: Level,
) {
  require is_part(part, leaves, level)
    and climber.stands_for(proofs, part, level)
    and climber.has_branches(part, ancestors, level)
  claim is_sound(climber, ancestors, proofs, leaves, level)
    and node_above(climber, level) == node_over(part, level)

  prove climber.is_run_of(leaves)
    and position(climber.last.index, level) == node_over(part, level)
    and node_above(climber, level) == node_over(part, level)
  prove every leaf in leaves {
    if climber.covers(leaf) { part.has(leaf) }
  } by {
    climbers.is_between(climber.first, leaf, climber.last)
  }

  prove climber.stands_for(proofs, leaves, level)
  prove every leaf in leaves {
    part.has(leaf)
      or (parting_level(climber.first.index, leaf.index) >= level
        and parting_level(climber.last.index, leaf.index) >= level)
  } by {
    levels.meet_above_parting(climber.first.index, leaf.index, level)
    levels.meet_above_parting(climber.last.index, leaf.index, level)
  }
}

proof fn parts_make_a_pile(
  proofs: [Proof],
  leaves: [Leaf],
  parts: [List<Leaf>],
  below: [Climb],
  level: Level,
) {
  require are_parts(parts, leaves, level) and below.size == parts.size
  require every k in 0..parts.size { below[k].is_at(proofs, parts[k], level) }
  claim is_pile(below, proofs, leaves, level)

  prove every k in 0..below.size {
    every climber in below[k].climbers {
      is_sound(climber, below[k].ancestors, proofs, leaves, level)
        and node_above(climber, level) == node_over(parts[k], level)
    }
  } by {
    part_of_the_whole(climber, below[k].ancestors, proofs, parts[k], leaves, level)
  }
}

// Whether `all` and `ancestors` have what the first `count` climbs had, in order within each.
spec fn has_piled(
  all: [Climber],
  ancestors: [List<Ancestor>],
  below: [Climb],
  count: Int,
  proofs: [Proof],
  leaves: [Leaf],
  level: Level,
) -> Bool {
  opaque
  0 <= count <= below.size
    and are_true(ancestors, proofs)
    and (every climber in all { is_sound(climber, ancestors, proofs, leaves, level) })
    and are_in_order_by_node(all, level)
    and (every k in count..below.size { are_apart(all, below[k].climbers, level) })
    and every k in 0..count {
      every leaf in leaves {
        if has_leaf(below[k].climbers, leaf) { has_leaf(all, leaf) }
      }
    }
}

spec fn are_in_order_by_node(all: [Climber], level: Level) -> Bool {
  opaque
  every j in 0..all.size {
    every i in 0..j {
      if node_above(all[i], level) == node_above(all[j], level) {
        all[i].last.rank() < all[j].first.rank()
      }
    }
  }
}

proof fn one_more_is_piled(
  all: [Climber],
  ancestors: [List<Ancestor>],
  below: [Climb],
  count: Int,
  proofs: [Proof],
  leaves: [Leaf],
  level: Level,
) {
  require is_pile(below, proofs, leaves, level) and 0 <= count < below.size
  require has_piled(all, ancestors, below, count, proofs, leaves, level)
  claim has_piled(
    all + below[count].climbers,
    ancestors + below[count].ancestors,
    below,
    count + 1,
    proofs,
    leaves,
    level,
  )

  part = below[count]
  (longer, kept) = (all + part.climbers, ancestors + part.ancestors)
  joined_ancestors(ancestors, part.ancestors, proofs)
  prove every climber in all { is_sound(climber, kept, proofs, leaves, level) } by {
    still_has_branches(climber, leaves, ancestors, kept, level)
  }
}

proof fn joined_ancestors(a: [List<Ancestor>], b: [List<Ancestor>], proofs: [Proof]) {
  require are_true(a, proofs) and are_true(b, proofs)
  claim are_true(a + b, proofs) and keeps_all(a + b, a) and keeps_all(a + b, b)
}

proof fn still_has_branches(
  climber: Climber,
  leaves: [Leaf],
  earlier: [List<Ancestor>],
  ancestors: [List<Ancestor>],
  level: Level,
) {
  require climber.has_branches(leaves, earlier, level) and keeps_all(ancestors, earlier)
  claim climber.has_branches(leaves, ancestors, level)
}

proof fn sorts_the_pile(
  row: [Climber],
  all: [Climber],
  keys: [(u64, u64)],
  order: [Size],
  ancestors: [List<Ancestor>],
  below: [Climb],
  proofs: [Proof],
  leaves: [Leaf],
  level: Level,
  bits: Int,
) {
  require 0 <= bits and level + bits <= 64 and are_under_one_node(leaves, level + bits)
  require is_pile(below, proofs, leaves, level)
    and has_piled(all, ancestors, below, below.size, proofs, leaves, level)
  require keys.size == all.size and order.size == all.size and row.size == all.size <= 1 << 48
  require every k in 0..all.size {
    keys[k].0 == all[k].first.tree
      and keys[k].1 == digit_of(all[k].first.index, level, bits)
      and order[k] < all.size
      and row[k] == all[order[k]]
  }

  require every place in 0..all.size { order.has(place) }
  require every j in 0..order.size {
    every i in 0..j { goes_first(keys, order[i], order[j]) }
  }

  claim are_in_order(row) and cover(row, leaves) and are_true(ancestors, proofs)
  claim every climber in row {
    climber.stands_for(proofs, leaves, level) and climber.has_branches(leaves, ancestors, level)
  }

  prove every j in 0..row.size {
    every i in 0..j { row[i].last.rank() < row[j].first.rank() }
  } by {
    (a, b) = (all[order[i]], all[order[j]])
    prove goes_first(keys, order[i], order[j])
      and is_sound(a, ancestors, proofs, leaves, level)
      and is_sound(b, ancestors, proofs, leaves, level)
    compare_digits(a.first.index, b.first.index, level, bits)
    if b.first.index <= a.last.index {
      levels.positions_keep_order(b.first.index, a.last.index, level)
    }
  }

  prove every leaf in leaves { has_leaf(all, leaf) }

  prove every leaf in leaves {
    any climber in row { climber.covers(leaf) }
  } by {
    if all.find_where(climber => climber.covers(leaf)) is some(place) { prove order.has(place) }
  }
}

spec fn Cut.suits(self, leaves: [Leaf]) -> Bool {
  are_in_batch_order(leaves) and are_under_one_node(leaves, @height)
}

spec fn Cut.has_pile(self, below: [Climb], proofs: [Proof], leaves: [Leaf]) -> Bool {
  @bits == 0 or (below.size <= 1 << most_bits and is_pile(below, proofs, leaves, @height - @bits))
}

spec fn Cut.has_parts(self, parts: [Subtree], leaves: [Leaf]) -> Bool {
  opaque
  if @bits == 0 { return parts.size == 0 }
  parts.size <= 1 << most_bits
    and are_parts(parts.map(part => part.leaves), leaves, @height - @bits)
    and every part in parts { part.cut.top == @height - @bits }
}

proof fn Cut.parts_are_leaves(self, parts: [Subtree], proofs: [Proof], leaves: [Leaf]) {
  require are_leaves(proofs, leaves) and @has_parts(parts, leaves)
  claim every part in parts { are_leaves(proofs, part.leaves) and part.cut.top < @top }

  if @bits > 0 {
    lists = parts.map(part => part.leaves)
    prove every k in 0..parts.size { is_part(lists[k], leaves, @height - @bits) }
  }
}

spec fn Subtree.has_climbed(self, climb: Climb, proofs: [Proof]) -> Bool {
  climb.is_at(proofs, @leaves, @cut.top)
}

proof fn Cut.parts_pile_up(
  self,
  parts: [Subtree],
  below: [Climb],
  proofs: [Proof],
  leaves: [Leaf],
) {
  require @has_parts(parts, leaves) and below.size == parts.size
  require every k, part in parts { part.has_climbed(below[k], proofs) }
  claim @has_pile(below, proofs, leaves)

  if @bits > 0 {
    parts_make_a_pile(proofs, leaves, parts.map(part => part.leaves), below, @height - @bits)
  }
}

// Whether each subtree that the bounds cover has its parts there, and the list ends with the
// last's.
spec fn have_parts(subtrees: [Subtree], bounds: [Size], proofs: [Proof]) -> Bool {
  0 < bounds.size <= subtrees.size + 1
    and bounds[bounds.size - 1] == subtrees.size
    and (every subtree in subtrees { are_leaves(proofs, subtree.leaves) })
    and (every j in 0..bounds.size {
      every i in 0..=j { bounds[i] <= bounds[j] <= subtrees.size }
    })
    and every at in 0..bounds.size - 1 { has_parts_at(subtrees, at, bounds[at], bounds[at + 1]) }
}

spec fn has_parts_at(subtrees: [Subtree], at: Int, first: Int, end: Int) -> Bool {
  opaque
  0 <= at < subtrees.size
    and 0 <= first <= end <= subtrees.size
    and subtrees[at].cut.has_parts(subtrees[first..end], subtrees[at].leaves)
}

proof fn one_more_has_parts(
  subtrees: [Subtree],
  bounds: [Size],
  parts: [Subtree],
  proofs: [Proof],
) {
  require have_parts(subtrees, bounds, proofs) and bounds.size <= subtrees.size

  spec next = subtrees[bounds.size - 1]

  require next.cut.has_parts(parts, next.leaves)

  claim every part in parts {
    are_leaves(proofs, part.leaves) and part.cut.top < next.cut.top
  }

  claim has_parts_at(subtrees + parts, bounds.size - 1, subtrees.size, subtrees.size + parts.size)
  claim every at in 0..bounds.size - 1 {
    has_parts_at(subtrees + parts, at, bounds[at], bounds[at + 1])
  }
}

// Whether the tiers cover the subtrees that have part bounds, and each ends where its parts start.
spec fn are_tiers(tier_bounds: [Size], part_bounds: [Size]) -> Bool {
  tier_bounds.size > 0
    and tier_bounds[0] == 0
    and tier_bounds[tier_bounds.size - 1] == part_bounds.size - 1
    and every tier in 0..tier_bounds.size - 1 {
      tier_bounds[tier] <= tier_bounds[tier + 1] < part_bounds.size
        and part_bounds[tier_bounds[tier]] == tier_bounds[tier + 1]
    }
}

spec fn are_below(subtrees: [Subtree], first: Int, level: Int) -> Bool {
  every at, subtree in subtrees { at < first or subtree.cut.top < level }
}

// Whether each climb is its subtree's, apart from those of the split ones before `first`.
spec fn Plan.are_done_from(self, first: Int, climbs: [Climb]) -> Bool {
  climbs.size <= @subtrees.size and every at, climb in climbs {
    if at >= first or @subtrees[at].cut.bits == 0 { @subtrees[at].has_climbed(climb, @proofs) }
  }
}

spec fn Plan.is_ascent_of(self, found: Ascent?, at: Int) -> Bool {
  found is some(ascent)
    and 0 <= at < @subtrees.size
    and identical(ascent.proofs, @proofs)
    and identical(ascent.leaves, @subtrees[at].leaves)
    and ascent.cut == @subtrees[at].cut
}

spec fn is_left_by(found: Ascent?, before: Climb, after: Climb) -> Bool {
  ascent = found else return identical(after, before)
  after.is_at(ascent.proofs, ascent.leaves, ascent.cut.top)
}

proof fn Plan.parts_are_done(self, first: Size, at: Size, climbs: [Climb]) {
  require first <= at < @subtrees.size
  require climbs.size == @part_bounds[at + 1] and @are_done_from(@part_bounds[first], climbs)
  claim @subtrees[at].cut.has_pile(climbs[@part_bounds[at]..], @proofs, @subtrees[at].leaves)

  (start, end) = (@part_bounds[at], @part_bounds[at + 1])
  Subtree { leaves, cut } = @subtrees[at]
  cut.parts_pile_up(@subtrees[start..end], climbs[start..], @proofs, leaves)
}
