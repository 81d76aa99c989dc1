// Where a leaf's path runs in a tree. Level 0 has the leaves, and the leaf at `index` is under node
// `index >> level` of each level. A node that's last in its level and has no sibling is carried up
// unchanged, and adds nothing to the path.

import ./rfc9162 { audit_path_length, split }

// The levels that can be below a root.
pub type Level = Int where 0 <= it < 64

// The root's level.
pub fn height(tree_size: u64) -> Int {
  require tree_size > 0

  (tree_size - 1).bit_width()
}

pub fn is_right_child(index: u64, level: Level) -> Bool { ((index >> level) & 1) == 1 }

pub fn has_sibling(index: u64, tree_size: u64, level: Level) -> Bool {
  require index < tree_size

  is_right_child(index, level) or index >> level < (tree_size - 1) >> level
}

// The highest level at which two leaves are under different nodes, which are then siblings.
pub fn fork(index: u64, other_index: u64) -> Level? {
  Level.of((index ^ other_index).bit_width() - 1)
}

// The path has a sibling at every level until it joins that of the tree's last leaf. From there on,
// it only has those on its left.
pub fn path_length(index: u64, tree_size: u64) -> Size {
  require index < tree_size
  tested claim result == audit_path_length(index, tree_size)

  joined = (index ^ (tree_size - 1)).bit_width()
  if joined == 64 { 64 } else { joined + (index >> joined).count_ones() }
}

// How many of a path's siblings are at this level or above it.
pub inline fn siblings_from(index: u64, tree_size: u64, level: Int) -> Size {
  require index < tree_size, 0 <= level <= 64

  if level == 64 { 0 } else { path_length(index >> level, ((tree_size - 1) >> level) + 1) }
}

// The leaf's index within the subtree that its ancestor at `level` covers.
pub spec fn index_within(index: u64, level: Int) -> u64 {
  require 0 <= level <= 64

  if level == 64 { index } else { index & ((u64(1) << level) - 1) }
}

// The number of leaves in that subtree.
pub spec fn size_within(index: u64, tree_size: u64, level: Int) -> u64 {
  require index < tree_size, 0 <= level <= 64

  if level == 64 { return tree_size }
  min(u64(1) << level, tree_size - (index - index_within(index, level)))
}

// How much of the path it takes to reach that ancestor.
pub spec fn siblings_below(index: u64, tree_size: u64, level: Int) -> Int {
  require index < tree_size, 0 <= level <= 64

  audit_path_length(index_within(index, level), size_within(index, tree_size, level))
}

// Climbing a level undoes one of the RFC's splits if there's a sibling, and else changes nothing.
pub proof fn one_level_up(index: u64, tree_size: u64, level: Level) {
  require index < tree_size

  spec child_index = index_within(index, level)
  spec child_size = size_within(index, tree_size, level)
  spec parent_index = index_within(index, level + 1)
  spec parent_size = size_within(index, tree_size, level + 1)

  claim if has_sibling(index, tree_size, level) {
    parent_size > 1
      and if is_right_child(index, level) {
        parent_index == split(parent_size) + child_index
          and parent_size == split(parent_size) + child_size
      } else {
        parent_index == child_index
          and child_index < child_size
          and child_size == split(parent_size)
      }
  } else {
    parent_index == child_index and parent_size == child_size
  }

  claim siblings_below(index, tree_size, level + 1)
    == siblings_below(index, tree_size, level) + Int(has_sibling(index, tree_size, level))

  prove parent_index
    == child_index + if is_right_child(index, level) { u64(1) << level } else { 0 } by bits

  // There's a sibling just when the parent covers more leaves than one child can.
  prove has_sibling(index, tree_size, level) == (parent_size > u64(1) << level) by bits

  // It covers at most twice that many.
  prove parent_size <= 2 * (u64(1) << level) by bits

  // So the RFC splits it between the two children.
  if parent_size > u64(1) << level { split_at_level(parent_size, level) }
}

proof fn split_at_level(size: u64, level: Level) {
  require u64(1) << level < size <= 2 * (u64(1) << level)
  claim split(size) == u64(1) << level by bits
}

pub proof fn top_is_whole_tree(index: u64, tree_size: u64) {
  require index < tree_size
  claim index_within(index, height(tree_size)) == index
  claim size_within(index, tree_size, height(tree_size)) == tree_size
}

pub proof fn path_covers_level(index: u64, tree_size: u64, level: Int) {
  require index < tree_size, 0 <= level <= 64
  claim siblings_below(index, tree_size, level) <= audit_path_length(index, tree_size)
  decreases 64 - level

  if level < 64 {
    one_level_up(index, tree_size, level)
    path_covers_level(index, tree_size, level + 1)
  }
}
