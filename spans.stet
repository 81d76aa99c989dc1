// Names a node by the entries that it covers. That's the same in every tree that has the node,
// while its level may not be.

import ./consistency { ConsistencyProof }
import ./hashing { Hash }
import ./levels { Level, NodeLevel, has_sibling, height, index_within, is_right_child, size_within }
import ./paths { Proof }
import ./rfc9162 { implied_new_root, split }

pub data Span { first: u64, last: u64 }

// The hash that something has for the node over a span.
pub data KnownNode { span: Span, hash: Hash }

// The span of this many entries, from `first` on.
pub fn span_from(first: u64, size: u64) -> Span {
  require 0 < size <= u64.max_value() - first

  Span { first, last: first + size - 1 }
}

// The span of a leaf's ancestor at a level.
pub fn ancestor_span(index: u64, tree_size: u64, level: NodeLevel) -> Span {
  require tree_size > 0
  claim result.last < tree_size

  low_bits = u64((i128(1) << level) - 1)
  Span { first: index & ~low_bits, last: min(index | low_bits, tree_size - 1) }
}

// The span of that ancestor's sibling, if it has one.
pub fn sibling_span(index: u64, tree_size: u64, level: Level) -> Span {
  require tree_size > 0
  claim result.last < tree_size

  ancestor_span(index ^ (u64(1) << level), tree_size, level)
}

// Whether the proof has this hash for the node over a span, as a sibling or by climbing through it.
pub spec fn has_node(proof: Proof, span: Span, hash: Hash) -> Bool {
  (any level in 0..64 { is_sibling(proof, level, span, hash) })
    or any level in 0..=64 { is_ancestor(proof, level, span, hash) }
}

pub spec fn are_nodes_of(nodes: [KnownNode], proof: Proof) -> Bool {
  opaque
  every node: KnownNode { nodes.has(node) == has_node(proof, node.span, node.hash) }
}

pub spec fn is_sibling(proof: Proof, level: Level, span: Span, hash: Hash) -> Bool {
  proof.is_well_formed()
    and has_sibling(proof.index, proof.tree_size, level)
    and span == sibling_span(proof.index, proof.tree_size, level)
    and proof.path.get(proof.siblings_below(level)) == hash
}

pub spec fn is_ancestor(proof: Proof, level: NodeLevel, span: Span, hash: Hash) -> Bool {
  proof.is_well_formed()
    and level <= height(proof.tree_size)
    and span == ancestor_span(proof.index, proof.tree_size, level)
    and hash == proof.ancestor(level)
}

// Whether the proof is consistent with these roots, and has this node in its new tree.
pub spec fn shows_node(
  proof: ConsistencyProof,
  node: KnownNode,
  old_root: Hash?,
  new_root: Hash?,
) -> Bool {
  proof.is_well_formed()
    and proof.has_verdict(:consistent, old_root, new_root)
    and old_root is some(older)
    and is_on_path(node, 0, proof.old_size, proof.new_size, older, proof.path)
}

// Whether a path starts from this node, has it as a sibling or climbs through it, in the subtree of
// `size` entries from `first` on.
pub spec fn is_on_path(
  node: KnownNode,
  first: u64,
  old_size: u64,
  size: u64,
  old_root: [u8],
  path: [Hash],
) -> Bool {
  require 0 < old_size <= size <= u64.max_value() - first
  decreases size

  if node.span == span_from(first, size)
      and node.hash == implied_new_root(old_size, size, old_root, path) {
    return true
  }

  if old_size == size or path.size == 0 { return false }
  left = split(size)
  is_sibling = node.hash == path[path.size - 1]
  below = path[..path.size - 1]
  if old_size <= left {
    (is_sibling and node.span == span_from(first + left, size - left))
      or is_on_path(node, first, old_size, left, old_root, below)
  } else {
    (is_sibling and node.span == span_from(first, left))
      or is_on_path(node, first + left, old_size - left, size - left, old_root, below)
  }
}

pub proof fn is_within(index: u64, tree_size: u64, level: Int) {
  require index < tree_size, 0 <= level <= 64
  claim index_within(index, level) <= index
  claim index_within(index, level) < size_within(index, tree_size, level)
  claim index - index_within(index, level) + size_within(index, tree_size, level) <= tree_size
}

pub proof fn ancestor_is_the_subtree(index: u64, tree_size: u64, level: NodeLevel) {
  require index < tree_size

  spec span = ancestor_span(index, tree_size, level)
  claim span.first == index - index_within(index, level) by bits
  claim span.last + 1 == span.first + size_within(index, tree_size, level) by bits
}

// A node that has no sibling is carried up, and covers the same entries there.
pub proof fn only_child_is_the_parent(index: u64, tree_size: u64, level: Level) {
  require index < tree_size and not has_sibling(index, tree_size, level)
  claim ancestor_span(index, tree_size, level + 1) == ancestor_span(index, tree_size, level) by bits
}

pub proof fn sibling_is_at_parting(index: u64, tree_size: u64, level: Level) {
  require tree_size > 0
  claim levels.parting_level(index, sibling_span(index, tree_size, level).first) == level

  first = sibling_span(index, tree_size, level).first
  prove first >> level == (index >> level) ^ 1 by bits
  levels.siblings_are_at_parting(index, first, level)
}

// A sibling covers what's left of the parent.
pub proof fn sibling_is_the_rest(index: u64, tree_size: u64, level: Level) {
  require index < tree_size and has_sibling(index, tree_size, level)

  spec span = sibling_span(index, tree_size, level)
  spec start = index - index_within(index, level)
  spec parent_start = index - index_within(index, level + 1)
  claim if is_right_child(index, level) {
    span.first == parent_start and span.last + 1 == start
  } else {
    span.first == start + size_within(index, tree_size, level)
      and span.last + 1 == parent_start + size_within(index, tree_size, level + 1)
  } by bits
}
