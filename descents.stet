// The way down a consistency proof's new tree, from its root to the node that ends the old tree.
//
// The sender picks how long that is, and a host's stack may be small, so none of this recurses. Nor
// may it have a guard that takes a claim to prove, or a `must not panic` program that got the
// package by `stet add` couldn't call `verify_consistency`. slow/releases.sh checks that.

import ./hashing { Hash }
import ./levels { height }
import ./rfc9162 { consistency_proof_length, implied_new_root, implied_old_root, split }
import ./spans { Span, span_from }

// A node of the new tree. It has `size` entries from `first` on, and the old tree has `old_size` of
// those.
pub data Overlap { first: u64, old_size: u64, size: u64 }
  where 0 < old_size <= size <= u64.max_value() - first

pub fn Overlap.span(self) -> Span { span_from(@first, @size) }

pub fn Overlap.is_all_old(self) -> Bool { @old_size == @size }

// A node's two children. The way down goes on through `child`, which has the old tree's last entry.
pub data Turn { child: Overlap, is_right: Bool, sibling: Span }

pub inline fn Overlap.turn(self) -> Turn {
  require not @is_all_old()

  left = left_size(@size)
  if @old_size <= left {
    sibling = span_from(@first + left, @size - left)
    Turn { child: Overlap { ..self, size: left }, is_right: false, sibling }
  } else {
    child = Overlap { first: @first + left, old_size: @old_size - left, size: @size - left }
    Turn { child, is_right: true, sibling: span_from(@first, left) }
  }
}

// The number of leaves under the root's left child.
fn left_size(size: u64) -> u64 {
  require size > 1
  claim result == split(size)
  claim height(result) < height(size)
  claim height(size - result) < height(size)

  u64(1) << (height(size) - 1)
}

// Returns the number of hashes in the proof between two sizes, or none if there can't be one.
pub fn path_length(old_size: u64, new_size: u64) -> Size? {
  claim (result is none) == (old_size == 0 or old_size > new_size)
  claim if result is some(length) {
    length == consistency_proof_length(old_size, new_size, true) and length <= 65
  }

  if old_size == 0 or old_size > new_size { return none }

  var node = Overlap { first: 0, old_size, size: new_size }, siblings: Size = 0
  while not node.is_all_old() {
    invariant siblings + height(node.size) <= 64
    invariant siblings + consistency_proof_length(node.old_size, node.size, node.first == 0)
      == consistency_proof_length(old_size, new_size, true)
    decreases node.size

    node = node.turn().child
    siblings += 1
  }

  // The path leaves out the lowest node if that's the whole old tree.
  siblings + Int(node.first > 0)
}

// The hashes that a path gives a node, as it was in the old tree and as it is in the new.
pub data Hashes { older: Hash, newer: Hash }

// A node on the way down, and the path's hash for the sibling that its turn passes.
pub data Step { parent: Overlap, sibling: Hash } where not parent.is_all_old()

// Takes the child's hashes up to the parent's.
pub inline fn Step.climb(self, child: Hashes, hash_pair: fn(Hash, Hash) -> Hash) -> Hashes {
  if not @parent.turn().is_right {
    return Hashes { ..child, newer: hash_pair(child.newer, @sibling) }
  }

  Hashes { older: hash_pair(@sibling, child.older), newer: hash_pair(@sibling, child.newer) }
}

// The steps from the root down, and the node that they end at, which both trees have.
pub data Descent { steps: List<Step>, bottom: Overlap, bottom_hash: Hash }

pub fn Descent.new(top: Overlap, old_root: Hash, path: [Hash]) -> Descent {
  claim result.follows(top, old_root, path)

  var steps = List<Step>(), node = top, rest = path
  steps.reserve_exact(path.size)
  while not node.is_all_old() and rest.last() is some(sibling) {
    invariant steps.size <= path.size and rest == path[..path.size - steps.size]
    invariant Descent { steps, bottom: node, bottom_hash: old_root }.has_steps(top, path)
    decreases rest.size

    steps.push(Step { parent: node, sibling })
    (node, rest) = (node.turn().child, rest[..rest.size - 1])
  }

  Descent { steps, bottom: node, bottom_hash: rest.last() else old_root }
}

pub fn Descent.start(self) -> Hashes { Hashes { older: @bottom_hash, newer: @bottom_hash } }

pub spec fn Descent.node(self, depth: Int) -> Overlap { @steps.get(depth)?.parent else @bottom }

// Whether each step takes the right turn, with the next hash from the end of the path.
pub spec fn Descent.has_steps(self, top: Overlap, path: [Hash]) -> Bool {
  @node(0) == top and @steps.size <= path.size and every depth, step in @steps {
    @node(depth + 1) == step.parent.turn().child and step.sibling == path[path.size - 1 - depth]
  }
}

pub spec fn Descent.follows(self, top: Overlap, old_root: Hash, path: [Hash]) -> Bool {
  @has_steps(top, path)
    and (@bottom.is_all_old() or @steps.size == path.size)
    and @bottom.has_hashes(@start(), old_root, path[..path.size - @steps.size])
}

// Whether these are the hashes that the RFC gives the node, where `path` is the part below it.
pub spec fn Overlap.has_hashes(self, hashes: Hashes, old_root: Hash, path: [Hash]) -> Bool {
  hashes.older == implied_old_root(@old_size, @size, old_root, path)
    and hashes.newer == implied_new_root(@old_size, @size, old_root, path)
}
