// Names a node by the entries that it covers. That's the same in every tree that has the node,
// while its level may not be.

import ./levels { Level, has_sibling }

pub data Span { first: u64, last: u64 }

// The span of a leaf's ancestor at a level.
pub fn ancestor_span(index: u64, tree_size: u64, level: Level) -> Span {
  require tree_size > 0

  low_bits = (u64(1) << level) - 1
  Span { first: index & ~low_bits, last: min(index | low_bits, tree_size - 1) }
}

// The span of that ancestor's sibling, if it has one.
pub fn sibling_span(index: u64, tree_size: u64, level: Level) -> Span {
  require tree_size > 0

  ancestor_span(index ^ (u64(1) << level), tree_size, level)
}
