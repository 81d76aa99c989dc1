// A proof, and the root that its path leads to.

import ./hashing { Hash, hash_children, node_hash }
import ./levels { Level, has_sibling, height, is_right_child }
import ./rfc9162 { audit_path_length, implied_root }

// Says that the leaf at `index`, counting from 0, has this hash in the tree of `tree_size` leaves.
// The path lists the siblings from the leaf's up to the root's child.
pub data Proof { index: u64, tree_size: u64, leaf_hash: Hash, path: List<Hash> }

pub spec fn Proof.is_well_formed(self) -> Bool {
  @index < @tree_size and @path.size == audit_path_length(@index, @tree_size)
}

pub spec fn Proof.root(self) -> [u8] { implied_root(@index, @tree_size, @leaf_hash, @path) }

// Hashes the whole path, and returns the root that it leads to.
internal fn Proof.climb(self) -> Hash {
  proved require @is_well_formed()
  claim result == @root()

  var node = @leaf_hash, used = 0
  for level in 0..height(@tree_size) {
    invariant used == @siblings_below(level) and node == @ancestor(level)

    proof @climbing_step(level)
    if has_sibling(@index, @tree_size, level) {
      sibling = @path[used]
      used += 1
      node = if is_right_child(@index, level) {
        hash_children(sibling, node)
      } else {
        hash_children(node, sibling)
      }
    }
  }

  proof levels.top_is_whole_tree(@index, @tree_size)
  node
}

internal spec fn Proof.siblings_below(self, level: Int) -> Int {
  require @is_well_formed(), 0 <= level <= 64
  claim 0 <= result <= @path.size by { levels.path_covers_level(@index, @tree_size, level) }

  levels.siblings_below(@index, @tree_size, level)
}

// The hash that the proof gives its leaf's ancestor at a level.
internal spec fn Proof.ancestor(self, level: Int) -> [u8] {
  require @is_well_formed(), 0 <= level <= 64

  implied_root(
    levels.index_within(@index, level),
    levels.size_within(@index, @tree_size, level),
    @leaf_hash,
    @path[..@siblings_below(level)],
  )
}

// The hash that the proof has for the left or the right child of its leaf's ancestor above a level.
// One is its own ancestor, and the other is its sibling.
pub spec fn Proof.child(self, level: Level, is_right: Bool) -> [u8] {
  opaque
  if not @is_well_formed() { return [] }
  if is_right == is_right_child(@index, level) { return @ancestor(level) }
  if @siblings_below(level) < @path.size { @path[@siblings_below(level)] } else { [] }
}

internal proof fn Proof.climbing_step(self, level: Level) {
  require @is_well_formed()

  spec used = @siblings_below(level)

  claim @siblings_below(level + 1) == used + Int(has_sibling(@index, @tree_size, level))
  claim @ancestor(level + 1)
    == if not has_sibling(@index, @tree_size, level) {
      @ancestor(level)
    } else if is_right_child(@index, level) {
      node_hash(@path[used], @ancestor(level))
    } else {
      node_hash(@ancestor(level), @path[used])
    }

  levels.one_level_up(@index, @tree_size, level)
}

internal proof fn Proof.has_sibling_in_path(self, level: Level) {
  require @is_well_formed() and has_sibling(@index, @tree_size, level)
  claim @siblings_below(level) < @path.size

  @climbing_step(level)
}
