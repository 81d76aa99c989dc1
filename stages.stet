// How far a proof has got at a level. Two proofs that are at one stage can't differ from there on,
// which is what lets a batch climb just one of them. None of this is compiled.

import ./hashing { Hash, node_hash, std_follows_fips }
import ./lanes { Pair, is_parent }
import ./levels { Level, has_sibling, height, is_right_child, position }
import ./paths { Proof }

// `rest` is the siblings that are still to come. `node` is only kept track of if the batch's hash
// is the standard library's, so that the proofs that a batch doesn't panic needn't assume that.
pub spec data Stage { tree_size: u64, position: u64, node: List<u8>, rest: List<Hash> }

pub spec fn stage(proof: Proof, level: Int) -> Stage {
  opaque
  if not (proof.is_well_formed() and 0 <= level <= 64) {
    return Stage { tree_size: 0, position: 0, node: [], rest: [] }
  }

  Stage {
    tree_size: proof.tree_size,
    position: position(proof.index, level),
    node: if std_follows_fips() { proof.ancestor(level) } else { [] },
    rest: proof.path[proof.siblings_below(level)..],
  }
}

pub spec fn Stage.is_at(self, hash: [u8]) -> Bool {
  opaque
  not std_follows_fips() or @node == hash
}

// The half of a pair that's the left child, or the right one.
pub spec fn half(pair: Pair, is_right: Bool) -> [u8] {
  if is_right { pair[32..] } else { pair[..32] }
}

pub proof fn ends_at_root(proof: Proof, node: Hash) {
  require proof.is_well_formed() and stage(proof, 64).is_at(node)
  claim if std_follows_fips() { node == proof.root() }
}

pub proof fn rest_is_last_items(proof: Proof, level: Int) {
  require proof.is_well_formed(), 0 <= level <= 64

  spec count = levels.siblings_from(proof.index, proof.tree_size, level)
  claim count <= proof.path.size
    and stage(proof, level).rest == proof.path[proof.path.size - count..]

  levels.siblings_add_up(proof.index, proof.tree_size, level)
}

// A level uses up a sibling just if the proof has one there.
pub proof fn rest_one_up(proof: Proof, level: Level) {
  require proof.is_well_formed()

  spec rest = stage(proof, level).rest
  claim if has_sibling(proof.index, proof.tree_size, level) {
    rest.size > 0 and stage(proof, level + 1).rest == rest[1..]
  } else {
    stage(proof, level + 1).rest == rest
      and stage(proof, level + 1).node == stage(proof, level).node
  }

  proof.climbing_step(level)
}

proof fn node_one_up(proof: Proof, level: Level) {
  require proof.is_well_formed() and has_sibling(proof.index, proof.tree_size, level)

  spec node = stage(proof, level).node
  spec rest = stage(proof, level).rest
  claim rest.size > 0
    and stage(proof, level + 1).node
      == if not std_follows_fips() {
        []
      } else if is_right_child(proof.index, level) {
        node_hash(rest[0], node)
      } else {
        node_hash(node, rest[0])
      }

  proof.climbing_step(level)
}

pub proof fn reaches_parent(proof: Proof, level: Level, pair: Pair, parent: Hash) {
  spec is_right = is_right_child(proof.index, level)

  require proof.is_well_formed() and has_sibling(proof.index, proof.tree_size, level)
  require stage(proof, level).is_at(half(pair, is_right)) and is_parent(parent, pair)
  require stage(proof, level).rest.size > 0
    and half(pair, not is_right) == stage(proof, level).rest[0]

  claim stage(proof, level + 1).is_at(parent)

  node_one_up(proof, level)
}

// A node is carried up unchanged from its tree's root.
pub proof fn stays_at_root(proof: Proof, level: Int, top: Int, node: Hash) {
  require proof.is_well_formed() and height(proof.tree_size) <= level <= top <= 64
  require stage(proof, level).is_at(node)
  claim stage(proof, top).is_at(node)
  decreases top - level

  if level < top {
    levels.no_sibling_above_root(proof.index, proof.tree_size, level)
    rest_one_up(proof, level)
    stays_at_root(proof, level + 1, top, node)
  }
}

// Whether two proofs have the same siblings from this level up, in the same place of one tree.
pub spec fn share_route(a: Proof, b: Proof, level: Int) -> Bool {
  stage(a, level).tree_size == stage(b, level).tree_size
    and stage(a, level).position == stage(b, level).position
    and stage(a, level).rest == stage(b, level).rest
}

pub proof fn routes_stay_together(a: Proof, b: Proof, level: Int, top: Int) {
  require a.is_well_formed() and b.is_well_formed() and 0 <= level <= top <= 64
  require share_route(a, b, level)
  claim share_route(a, b, top)
  claim if stage(a, level) == stage(b, level) { stage(a, top) == stage(b, top) }
  decreases top - level

  if level < top {
    one_step_together(a, b, level)
    routes_stay_together(a, b, level + 1, top)
  }
}

proof fn one_step_together(a: Proof, b: Proof, level: Level) {
  require a.is_well_formed() and b.is_well_formed() and share_route(a, b, level)
  claim share_route(a, b, level + 1)
  claim if stage(a, level) == stage(b, level) { stage(a, level + 1) == stage(b, level + 1) }

  levels.stay_under_one_node(a.index, b.index, level, level + 1)

  rest_one_up(a, level)
  rest_one_up(b, level)
  if has_sibling(a.index, a.tree_size, level) {
    node_one_up(a, level)
    node_one_up(b, level)
  }
}

pub proof fn same_place(a: Proof, b: Proof, level: Int) {
  require a.is_well_formed()
    and b.is_well_formed()
    and 0 <= level <= 64
    and share_route(a, b, level)
  claim a.tree_size == b.tree_size and position(a.index, level) == position(b.index, level)
  claim if level < 64 {
    is_right_child(a.index, level) == is_right_child(b.index, level)
      and has_sibling(a.index, a.tree_size, level) == has_sibling(b.index, b.tree_size, level)
  }
}
