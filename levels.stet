// Where a leaf's path runs in a tree. Level 0 has the leaves, and the leaf at `index` is under node
// `index >> level` of each level. A node that's last in its level and has no sibling is carried up
// unchanged, and adds nothing to the path.

import ./rfc9162 { audit_path_length, split }

// The levels that can be below a root.
pub type Level = Int where 0 <= it < 64

// The same, and the one that only the root of more than 2^63 leaves is at.
pub type NodeLevel = Int where 0 <= it <= 64

// The root's level.
pub fn height(tree_size: u64) -> Int {
  require tree_size > 0

  (tree_size - 1).bit_width()
}

pub fn is_right_child(index: u64, level: Level) -> Bool { ((index >> level) & 1) == 1 }

pub fn has_sibling(index: u64, tree_size: u64, level: Level) -> Bool {
  require index < tree_size

  is_right_child(index, level) or index >> level < (tree_size - 1) >> level
}

// Where two leaves' paths part. That's the highest level at which they're under different nodes,
// which are then siblings.
pub fn find_parting(index: u64, other_index: u64) -> Level? {
  claim (result is none) == (index == other_index)
  claim (result else -1) == parting_level(index, other_index)

  Level.of((index ^ other_index).bit_width() - 1)
}

pub fn path_length(index: u64, tree_size: u64) -> Size {
  require index < tree_size
  claim result == audit_path_length(index, tree_size)

  proof counting_levels_gives_length(index, tree_size)
  sibling_levels(index, tree_size - 1).count_ones()
}

// A bit for each level at which the path has a sibling. It has one at every level until it joins
// the path of the tree's last leaf. From there on, it only has those on its left.
fn sibling_levels(index: u64, last_index: u64) -> u64 { index | filled_below(index ^ last_index) }

// Sets every bit below the highest one.
fn filled_below(bits: u64) -> u64 {
  if bits == 0 { 0 } else { u64.max_value() >> bits.leading_zeros() }
}

// Each of the RFC's splits accounts for one of those bits.
proof fn counting_levels_gives_length(index: u64, tree_size: u64) {
  require index < tree_size
  claim sibling_levels(index, tree_size - 1).count_ones() == audit_path_length(index, tree_size)
  decreases tree_size

  if tree_size > 1 {
    left = split(tree_size)
    if index < left {
      levels_on_the_left(index, tree_size - 1, left)
      one_more_bit(left - 1, left)
      counting_levels_gives_length(index, left)
    } else {
      levels_on_the_right(index - left, tree_size - 1 - left, left)
      one_more_bit(sibling_levels(index - left, tree_size - 1 - left), left)
      counting_levels_gives_length(index - left, tree_size - left)
    }
  }
}

proof fn levels_on_the_left(index: u64, last: u64, left: u64) {
  require left.is_power_of_two() and index < left <= last < 2 * left
  claim sibling_levels(index, left - 1) == left - 1
  claim sibling_levels(index, last) == ((left - 1) | left)

  apart = index ^ (left - 1)
  prove apart < left and (index | apart) == left - 1 by bits
  filling_stays_below(apart, left)
  prove (index | filled_below(apart)) == left - 1 by bits
  prove left <= (index ^ last) < 2 * left by bits
  filling_from(index ^ last, left)
  prove (index | ((left - 1) | left)) == ((left - 1) | left) by bits
}

proof fn levels_on_the_right(index: u64, last: u64, left: u64) {
  require left.is_power_of_two() and index <= last < left
  claim sibling_levels(index, last) < left
  claim sibling_levels(left + index, left + last) == (sibling_levels(index, last) | left)

  prove left + index == (left | index) and left + last == (left | last) by bits
  prove ((left | index) ^ (left | last)) == (index ^ last) and (index ^ last) < left by bits

  // The two leaves differ only below the split, so its bit is the only one that's added.
  filling_stays_below(index ^ last, left)
  adding_a_bit(index, filled_below(index ^ last), left)
}

proof fn adding_a_bit(a: u64, b: u64, bit: u64) {
  require bit.is_power_of_two() and a < bit and b < bit
  claim (a | b) < bit and ((bit | a) | b) == ((a | b) | bit) by bits
}

proof fn filling_stays_below(bits: u64, bit: u64) {
  require bit.is_power_of_two() and bits < bit
  claim filled_below(bits) < bit and (filled_below(bits) | bits) == filled_below(bits) by bits
}

proof fn filling_from(bits: u64, bit: u64) {
  require bit.is_power_of_two() and bit <= bits < 2 * bit
  claim filled_below(bits) == ((bit - 1) | bit) by bits
}

proof fn one_more_bit(bits: u64, bit: u64) {
  require bit.is_power_of_two() and bits < bit
  claim (bits | bit).count_ones() == bits.count_ones() + 1 by bits
}

// How many of a path's siblings are at this level or above it.
pub inline fn siblings_from(index: u64, tree_size: u64, level: Int) -> Size {
  require index < tree_size, 0 <= level <= 64

  if level == 64 { 0 } else { path_length(index >> level, ((tree_size - 1) >> level) + 1) }
}

// Those are the ones that the climb to that level hasn't used.
pub proof fn siblings_add_up(index: u64, tree_size: u64, level: Int) {
  require index < tree_size, 0 <= level <= 64
  claim siblings_below(index, tree_size, level) + siblings_from(index, tree_size, level)
    == audit_path_length(index, tree_size)
  decreases 64 - level

  if level < 64 {
    one_level_up(index, tree_size, level)
    siblings_from_one_up(index, tree_size, level)
    siblings_add_up(index, tree_size, level + 1)
  }
}

proof fn siblings_from_one_up(index: u64, tree_size: u64, level: Level) {
  require index < tree_size
  claim siblings_from(index, tree_size, level)
    == siblings_from(index, tree_size, level + 1) + Int(has_sibling(index, tree_size, level))

  node = index >> level
  last = (tree_size - 1) >> level
  prove node <= last
    and if level < 63 {
      index >> (level + 1) == node / 2 and (tree_size - 1) >> (level + 1) == last / 2
    } else {
      last <= 1
    } by bits

  lowest_level(node, last)
  counting_levels_gives_length(node / 2, last / 2 + 1)
}

proof fn lowest_level(index: u64, last: u64) {
  require index <= last
  claim sibling_levels(index, last).count_ones()
    == sibling_levels(index / 2, last / 2).count_ones() + Int((index & 1) == 1 or index < last)

  mask = sibling_levels(index, last)
  filling_half(index ^ last)
  prove ((index / 2) ^ (last / 2)) == (index ^ last) / 2 by bits
  prove ((index / 2) | (filled_below(index ^ last) / 2)) == mask / 2 by bits
  prove ((mask & 1) == 1) == ((index & 1) == 1 or index < last) by bits
  lowest_bit(mask)
}

proof fn filling_half(bits: u64) {
  claim filled_below(bits / 2) == filled_below(bits) / 2 by bits
}

proof fn lowest_bit(bits: u64) {
  claim bits.count_ones() == (bits / 2).count_ones() + Int((bits & 1) == 1) by bits
}

pub proof fn no_sibling_above_root(index: u64, tree_size: u64, level: Level) {
  require index < tree_size and level >= height(tree_size)
  claim not has_sibling(index, tree_size, level) by bits
}

// Which node of a level the leaf is under.
pub spec fn position(index: u64, level: Int) -> u64 {
  opaque
  if 0 <= level < 64 { index >> level } else { 0 }
}

pub proof fn stay_under_one_node(a: u64, b: u64, level: Int, top: Int) {
  require 0 <= level <= top <= 64 and position(a, level) == position(b, level)
  claim position(a, top) == position(b, top)

  if top < 64 {
    prove if a >> level == b >> level { a >> top == b >> top } by bits
  }
}

// The level that `find_parting` finds, or -1 for one leaf.
pub spec fn parting_level(a: u64, b: u64) -> Int {
  opaque

  claim -1 <= result < 64 and (result == -1) == (a == b)

  (a ^ b).bit_width() - 1
}

pub proof fn meet_above_parting(a: u64, b: u64, level: Int) {
  require 0 <= level <= 64
  claim (position(a, level) == position(b, level)) == (parting_level(a, b) < level)
  claim parting_level(a, b) == parting_level(b, a)

  if level < 64 {
    prove (a >> level == b >> level) == ((a ^ b).bit_width() <= level) by bits
  }
}

pub proof fn positions_keep_order(a: u64, b: u64, level: Int) {
  require a <= b
  claim position(a, level) <= position(b, level)
}

// A leaf that's between two others parts from each no higher than they part from one another.
pub proof fn parting_is_nearer(a: u64, between: u64, b: u64) {
  require a <= between <= b
  claim parting_level(a, between) <= parting_level(a, b)
    and parting_level(between, b) <= parting_level(a, b)
  claim parting_level(b, between) <= parting_level(a, b)

  level = parting_level(a, b) + 1
  meet_above_parting(a, b, level)
  meet_above_parting(a, between, level)
  meet_above_parting(between, b, level)
}

// Where two leaves part, the earlier one is under a left child, and the later one under its
// sibling.
pub proof fn sides_of_parting(a: u64, b: u64, tree_size: u64) {
  require a < b < tree_size

  spec level = parting_level(a, b)
  claim 0 <= level and parting_level(b, a) == level
  claim not is_right_child(a, level)
    and is_right_child(b, level)
    and has_sibling(a, tree_size, level)

  meet_above_parting(a, b, level)
  meet_above_parting(a, b, level + 1)
  parent_position(a, level)
  parent_position(b, level)
}

pub proof fn siblings_are_at_parting(a: u64, b: u64, level: Level) {
  claim (b >> level == (a >> level) ^ 1) == (parting_level(a, b) == level)

  prove (b >> level == (a >> level) ^ 1) == ((a ^ b).bit_width() == level + 1) by bits
}

pub proof fn parting_is_below_root(a: u64, b: u64, tree_size: u64) {
  require a < tree_size and b < tree_size
  claim parting_level(a, b) < height(tree_size)

  prove (a ^ b).bit_width() <= (tree_size - 1).bit_width() by bits
}

pub proof fn parent_position(index: u64, level: Level) {
  claim position(index, level) == 2 * position(index, level + 1) + Int(is_right_child(index, level))
  claim position(index, level) == index >> level
}

// Two leaves under one parent agree on whether it has two children.
pub proof fn same_parent(a: u64, b: u64, tree_size: u64, level: Level) {
  require a < tree_size and b < tree_size and parting_level(a, b) <= level
  claim has_sibling(a, tree_size, level) == has_sibling(b, tree_size, level)
  claim (is_right_child(a, level) == is_right_child(b, level)) == (parting_level(a, b) < level)

  meet_above_parting(a, b, level)
  meet_above_parting(a, b, level + 1)
  parent_position(a, level)
  parent_position(b, level)
}

// The leaf's index within the subtree that its ancestor at `level` covers.
pub spec fn index_within(index: u64, level: Int) -> u64 {
  require 0 <= level <= 64

  if level == 64 { index } else { index & ((u64(1) << level) - 1) }
}

// The number of leaves in that subtree.
pub spec fn size_within(index: u64, tree_size: u64, level: Int) -> u64 {
  require index < tree_size, 0 <= level <= 64

  if level == 64 { return tree_size }
  min(u64(1) << level, tree_size - (index - index_within(index, level)))
}

// How much of the path it takes to reach that ancestor.
pub spec fn siblings_below(index: u64, tree_size: u64, level: Int) -> Int {
  require index < tree_size, 0 <= level <= 64

  audit_path_length(index_within(index, level), size_within(index, tree_size, level))
}

// Climbing a level undoes one of the RFC's splits if there's a sibling, and else changes nothing.
pub proof fn one_level_up(index: u64, tree_size: u64, level: Level) {
  require index < tree_size

  spec child_index = index_within(index, level)
  spec child_size = size_within(index, tree_size, level)
  spec parent_index = index_within(index, level + 1)
  spec parent_size = size_within(index, tree_size, level + 1)

  claim if has_sibling(index, tree_size, level) {
    parent_size > 1
      and if is_right_child(index, level) {
        parent_index == split(parent_size) + child_index
          and parent_size == split(parent_size) + child_size
      } else {
        parent_index == child_index
          and child_index < child_size
          and child_size == split(parent_size)
      }
  } else {
    parent_index == child_index and parent_size == child_size
  }

  claim siblings_below(index, tree_size, level + 1)
    == siblings_below(index, tree_size, level) + Int(has_sibling(index, tree_size, level))

  prove parent_index
    == child_index + if is_right_child(index, level) { u64(1) << level } else { 0 } by bits

  // There's a sibling just when the parent covers more leaves than one child can.
  prove has_sibling(index, tree_size, level) == (parent_size > u64(1) << level) by bits

  // It covers at most twice that many.
  prove parent_size <= 2 * (u64(1) << level) by bits

  // So the RFC splits it between the two children.
  if parent_size > u64(1) << level { split_at_level(parent_size, level) }
}

proof fn split_at_level(size: u64, level: Level) {
  require u64(1) << level < size <= 2 * (u64(1) << level)
  claim split(size) == u64(1) << level by bits
}

pub proof fn top_is_whole_tree(index: u64, tree_size: u64) {
  require index < tree_size
  claim index_within(index, height(tree_size)) == index
  claim size_within(index, tree_size, height(tree_size)) == tree_size
}

pub proof fn path_covers_level(index: u64, tree_size: u64, level: Int) {
  require index < tree_size, 0 <= level <= 64
  claim siblings_below(index, tree_size, level) <= audit_path_length(index, tree_size)
  decreases 64 - level

  if level < 64 {
    one_level_up(index, tree_size, level)
    path_covers_level(index, tree_size, level + 1)
  }
}
