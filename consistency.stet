// A proof that a newer tree starts with an older one, as in RFC 9162, section 2.1.4.

import ./hashing { Hash }
import ./levels
import ./nodes { Nodes }
import ./rfc9162 { consistency_proof_length, implied_new_root, implied_old_root, split }
import ./spans { KnownNode, span_from }

// Says that the tree of `new_size` leaves starts with the tree of `old_size`. The path lists its
// nodes from the lowest up.
pub data ConsistencyProof { old_size: u64, new_size: u64, path: List<Hash> }

pub type ConsistencyVerdict =
  | consistent
  | invalid_sizes
  | wrong_path_length(Size)  // This holds the length that the path should have.
  | missing_root(u64)        // This holds the size that has none.
  | root_mismatch(Hash)      // This holds the new root that the path leads to.
  | fork(Hash)               // This holds the old root that the path gives.

ConsistencyVerdict is Shown {
  fn text(self) -> Text {
    match self {
      :consistent => "consistent"
      :invalid_sizes => "the old size is 0, or is above the new size"
      :wrong_path_length(length) => "the path should have {length.with_noun("hash", "hashes")}"
      :missing_root(size) => "no root is known for tree size {size}"
      :root_mismatch(_) => "the path doesn't lead to the known new root"
      :fork(_) => "the log has forked: the path leads to the known new root, but not to the old one"
    }
  }
}

pub spec fn ConsistencyProof.is_well_formed(self) -> Bool {
  0 < @old_size <= @new_size and @path.size == consistency_proof_length(@old_size, @new_size, true)
}

// Whether this is the right verdict, given what the lookup has for the proof's two sizes.
pub spec fn ConsistencyProof.has_verdict(
  self,
  verdict: ConsistencyVerdict,
  old_root: Hash?,
  new_root: Hash?,
) -> Bool {
  if not (0 < @old_size <= @new_size) { return verdict is :invalid_sizes }
  length = consistency_proof_length(@old_size, @new_size, true)
  if @path.size != length {
    return verdict is :wrong_path_length(right) and right == length
  }

  older = old_root else return verdict == :missing_root(@old_size)
  newer = new_root else return verdict == :missing_root(@new_size)
  reached = implied_new_root(@old_size, @new_size, older, @path)
  if reached != newer { return verdict is :root_mismatch(hash) and hash == reached }
  given = implied_old_root(@old_size, @new_size, older, @path)
  if given != older { return verdict is :fork(hash) and hash == given }
  verdict is :consistent
}

// Whether the proof is consistent with these roots, and has this node in its new tree.
internal spec fn ConsistencyProof.shows(
  self,
  node: KnownNode,
  old_root: Hash?,
  new_root: Hash?,
) -> Bool {
  @is_well_formed()
    and @has_verdict(:consistent, old_root, new_root)
    and old_root is some(older)
    and is_on_path(node, 0, @old_size, @new_size, older, @path)
}

// Whether a path starts from this node, has it as a sibling or climbs through it, in the subtree of
// `size` entries from `first` on.
pub spec fn is_on_path(
  node: KnownNode,
  first: u64,
  old_size: u64,
  size: u64,
  old_root: [u8],
  path: [Hash],
) -> Bool {
  require 0 < old_size <= size <= u64.max_value() - first
  decreases size

  if node.span == span_from(first, size)
      and node.hash == implied_new_root(old_size, size, old_root, path) {
    return true
  }

  if old_size == size or path.size == 0 { return false }
  left = split(size)
  is_sibling = node.hash == path[path.size - 1]
  below = path[..path.size - 1]
  if old_size <= left {
    (is_sibling and node.span == span_from(first + left, size - left))
      or is_on_path(node, first, old_size, left, old_root, below)
  } else {
    (is_sibling and node.span == span_from(first, left))
      or is_on_path(node, first + left, old_size - left, size - left, old_root, below)
  }
}

// Returns the verdict on a proof that's wrong whatever its hashes and the roots are.
internal fn ConsistencyProof.shape_fault(self) -> ConsistencyVerdict? {
  claim (result is none) == @is_well_formed()
  claim if result is some(verdict) { @has_verdict(verdict, none, none) } else { @path.size <= 65 }

  length = path_length(@old_size, @new_size) else return :invalid_sizes
  if @path.size == length { none } else { :wrong_path_length(length) }
}

// Returns the verdict, given what the lookup has for the proof's two sizes. If it's consistent,
// that comes with the nodes that the proof has in its new tree.
internal fn ConsistencyProof.check(
  self,
  old_root: Hash?,
  new_root: Hash?,
  edit nodes: Nodes,
) -> (ConsistencyVerdict, List<KnownNode>) {
  claim @has_verdict(result.0, old_root, new_root)
  claim every node: KnownNode { result.1.has(node) == @shows(node, old_root, new_root) }
  claim if not @is_well_formed() or old_root is none or new_root is none {
    hashing.hash_children never called
  }

  if @shape_fault() is some(fault) { return (fault, []) }
  older = old_root else return (:missing_root(@old_size), [])
  newer = new_root else return (:missing_root(@new_size), [])
  whole = Subtree { first: 0, old_size: @old_size, size: @new_size }
  (given, reached, known) = climb(whole, older, @path, edit nodes)
  if reached != newer { return (:root_mismatch(reached), []) }
  if given != older { (:fork(given), []) } else { (:consistent, known) }
}

// The new tree's `size` entries from `first` on, of which the old tree has `old_size`.
data Subtree { first: u64, old_size: u64, size: u64 }
  where 0 < old_size <= size <= u64.max_value() - first

// The child that has the old tree's last entry.
fn Subtree.child(self) -> Subtree {
  require @old_size < @size

  left = left_size(@size)
  if @old_size <= left { return Subtree { ..self, size: left } }
  Subtree { first: @first + left, old_size: @old_size - left, size: @size - left }
}

// Whether these are the roots that a path gives the subtree, as it was in the old tree and as it is
// in the new, and the nodes that it has in the new one.
spec fn Subtree.has_climb(
  self,
  older: Hash,
  newer: Hash,
  known: [KnownNode],
  old_root: Hash,
  path: [Hash],
) -> Bool {
  opaque
  older == implied_old_root(@old_size, @size, old_root, path)
    and newer == implied_new_root(@old_size, @size, old_root, path)
    and every node: KnownNode {
      known.has(node) == is_on_path(node, @first, @old_size, @size, old_root, path)
    }
}

// Returns the old and the new root that a path gives, and its nodes in the new tree. The sender
// picks how far down it starts, and a host's stack may be small, so this mustn't recurse.
fn climb(
  whole: Subtree,
  old_root: Hash,
  path: [Hash],
  edit nodes: Nodes,
) -> (Hash, Hash, List<KnownNode>) {
  claim whole.has_climb(result.0, result.1, result.2, old_root, path)

  way = way_down(whole, path.size)
  steps = way.size - 1

  // The path leaves out the node that it starts from if that's the whole old tree.
  start = path[..path.size - steps].last() else old_root
  var older = start, newer = start, known = List<KnownNode>()
  known.reserve_exact(2 * steps + 1)
  known.push(KnownNode { span: span_from(way[steps].first, way[steps].size), hash: start })
  for depth in reverse 0..steps {
    invariant way[depth].has_climb(older, newer, known, old_root, path[..path.size - depth])

    (older, newer) = way[depth].climb_from_child(
      older,
      newer,
      path[..path.size - depth],
      proof_only(old_root),
      edit nodes,
      edit known,
    )
  }

  (older, newer, known)
}

// Takes the child's two roots up to this subtree's, by the last hash of the path.
inline fn Subtree.climb_from_child(
  self,
  older: Hash,
  newer: Hash,
  path: [Hash],
  old_root: ProofOnly<Hash>,
  edit nodes: Nodes,
  edit known: List<KnownNode>,
) -> (Hash, Hash) {
  proved require @old_size < @size and path.size > 0
  proved require @child().has_climb(older, newer, known, old_root, path[..path.size - 1])
  claim @has_climb(result.0, result.1, known, old_root, path)

  left = left_size(@size)
  sibling = path[path.size - 1]
  roots = if @old_size <= left {
    known.push(KnownNode { span: span_from(@first + left, @size - left), hash: sibling })
    (older, nodes.parent(newer, sibling))
  } else {
    known.push(KnownNode { span: span_from(@first, left), hash: sibling })
    (nodes.parent(sibling, older), nodes.parent(sibling, newer))
  }

  known.push(KnownNode { span: span_from(@first, @size), hash: roots.1 })
  roots
}

// Lists the subtrees from the root down to the one that ends the old tree, in at most this many
// steps.
fn way_down(whole: Subtree, most_steps: Size) -> List<Subtree> {
  claim 0 < result.size <= most_steps + 1 and result[0] == whole
  claim result.size == most_steps + 1
    or result[result.size - 1].old_size == result[result.size - 1].size
  claim every at in 1..result.size {
    result[at - 1].old_size < result[at - 1].size and result[at] == result[at - 1].child()
  }

  var way: List<Subtree> = [whole]
  for depth in 0..most_steps {
    if way[depth].old_size == way[depth].size { break }
    way.push(way[depth].child())
  }

  way
}

// Returns the number of hashes in the proof between two sizes, or none if there can't be one.
pub fn path_length(old_size: u64, new_size: u64) -> Size? {
  claim (result is none) == (old_size == 0 or old_size > new_size)
  claim if result is some(length) {
    length == consistency_proof_length(old_size, new_size, true) and length <= 65
  }

  if old_size == 0 or old_size > new_size { return none }

  // This goes down to the subtree that ends the old tree, and passes a sibling at each split.
  var older = old_size, newer = new_size, siblings: Size = 0, is_old_root = true
  while older < newer {
    invariant 0 < older <= newer and siblings + levels.height(newer) <= 64
    invariant siblings + consistency_proof_length(older, newer, is_old_root)
      == consistency_proof_length(old_size, new_size, true)
    decreases newer

    left = left_size(newer)
    if older <= left {
      newer = left
    } else {
      (older, newer, is_old_root) = (older - left, newer - left, false)
    }

    siblings += 1
  }

  siblings + Int(not is_old_root)
}

// The number of leaves under the root's left child.
fn left_size(size: u64) -> u64 {
  require size > 1
  claim result == split(size)
  claim levels.height(result) < levels.height(size)
  claim levels.height(size - result) < levels.height(size)

  u64(1) << (levels.height(size) - 1)
}
