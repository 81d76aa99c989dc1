// Makes the batches and audits that the tests draw, from the plain log in model.tests.

import random
import ./inclusion { ConsistencyProof, Hash, Proof }
import ./model {
  consistency_nodes, forked_leaves, honest_consistency, honest_proof, leaf, leaves, parent, root,
  split,
}

// Generated batches draw on only a few trees and forgeries, so that their proofs overlap.
pub table Tree | size: Size {
  single       | 1
  seven        | 7
  eight        | 8
  thirteen     | 13
  unknown      | 9
  forked       | 6
}

pub type Damage = intact | sibling(u8, Bool) | entry(Bool) | index(u8) | shorter | longer
pub data Recipe { tree: Tree, index: u8, damage: Damage, more_damage: Damage? }

// The history has no root for the unknown tree, and another log's for the forked one.
pub fn stored_root(tree_size: u64) -> Hash? {
  if tree_size == Tree.unknown.size { return none }
  if tree_size == Tree.forked.size { return leaf(-1) }
  root(leaves(Int(tree_size)))
}

pub fn cook(recipe: Recipe) -> Proof {
  var proof = honest_proof(Int(recipe.index) % recipe.tree.size, leaves(recipe.tree.size))
  damage(edit proof, recipe.damage)
  if recipe.more_damage is some(more) { damage(edit proof, more) }
  proof
}

fn damage(edit proof: Proof, how: Damage) {
  match how {
    :intact => {}
    :sibling(pick, which) => if proof.path.size > 0 {
      proof.path[Int(pick) % proof.path.size] = leaf(-2 - Int(which))
    }
    :entry(which) => proof.leaf_hash = leaf(-2 - Int(which))
    :index(index) => proof.index = index % 16
    :shorter => _ = proof.path.pop()
    :longer => proof.path.push(leaf(-2))
  }
}

// A log that can be of any size, since it repeats one leaf. These are its complete subtrees' roots.
// The same hashes turn up at every position, which only their places can tell apart.
const repeated: List<Hash> = repeated_subtrees()

fn repeated_subtrees() -> List<Hash> {
  var roots: List<Hash> = [leaf(0)]
  for level in 0..63 { roots.push(parent(roots[level], roots[level])) }
  roots
}

fn repeated_root(size: u64) -> Hash {
  if size.is_power_of_two() { return repeated[size.trailing_zeros()] }
  parent(repeated_root(split(size)), repeated_root(size - split(size)))
}

fn repeated_path(index: u64, size: u64) -> List<Hash> {
  if size == 1 { return [] }
  left = split(size)
  if index < left {
    repeated_path(index, left) + [repeated_root(size - left)]
  } else {
    repeated_path(index - left, size - left) + [repeated_root(left)]
  }
}

// The consistency proof between any two valid sizes of that log.
pub fn repeated_consistency(old_size: u64, new_size: u64) -> ConsistencyProof {
  path = consistency_nodes(old_size, new_size).map(node => repeated_root(node.end - node.start))
  ConsistencyProof { old_size, new_size, path }
}

pub data Batch { proofs: List<Proof>, heads: Map<u64, Hash> }

// Draws a batch from a few nearby sizes of that log, of any magnitude. Its indexes come in clusters
// of any width, some of its proofs come twice, and some of its roots are missing or wrong.
pub fn any_batch(seed: u64, count: Size) -> Batch {
  var rng = random.new(seed), proofs = List<Proof>(), heads = Map<u64, Hash>()
  largest = any_number(edit rng) | 1
  sizes = List.filled_by(1 + rng.below(4), _ => largest - any_number(edit rng) % largest)
  for size in sizes {
    match rng.below(8) {
      0 => {}
      1 => heads[size] = leaf(-1)
      else => heads[size] = repeated_root(size)
    }
  }

  centers = [0, largest - 1, any_number(edit rng)]
  while proofs.size < count {
    tree_size = sizes[rng.below(sizes.size)]
    index = (centers[rng.below(3)] ^ (any_number(edit rng) >> rng.below(64))) % tree_size
    var proof = Proof {
      index,
      tree_size,
      leaf_hash: leaf(0),
      path: repeated_path(index, tree_size),
    }

    for _ in 0..2 { damage(edit proof, any_damage(edit rng)) }
    if rng.below(8) == 0 { proofs.push(proof) }
    proofs.push(proof)
  }

  rng.shuffle(edit proofs)
  Batch { proofs, heads }
}

// Each width is as likely as any other, except that the full 64 bits are favored.
fn any_number(edit rng: random.Rng) -> u64 {
  bits = (u64(rng.below(1 << 32)) << 32) | u64(rng.below(1 << 32))
  if rng.below(8) == 0 { bits } else { bits >> rng.below(64) }
}

fn any_damage(edit rng: random.Rng) -> Damage {
  match rng.below(24) {
    0..=2 => :sibling(u8(rng.below(256)), rng.below(2) == 0)
    3 => :entry(rng.below(2) == 0)
    4 => :index(u8(rng.below(256)))
    5 => if rng.below(2) == 0 { :shorter } else { :longer }
    else => :intact
  }
}

pub data Audit {
  proofs: List<Proof>,
  consistency_proofs: List<ConsistencyProof>,
  heads: Map<u64, Hash>,
  logs: Map<u64, List<Hash>>,  // The leaves that each size's root is of.
}

// Draws an audit of a few small trees. Each is from one of three logs that have forked, and some of
// their roots are missing. The proofs are from the log that has the newer or only root, and some
// are damaged.
pub fn any_audit(seed: u64, count: Size) -> Audit {
  var rng = random.new(seed), logs = Map<u64, List<Hash>>(), heads = Map<u64, Hash>()
  largest = 2 + rng.below(22)
  changed_entries = [-1, -1, rng.below(largest), rng.below(largest)]
  for _ in 0..2 + rng.below(6) {
    size = 1 + rng.below(largest)
    logs[u64(size)] = forked_leaves(size, changed_entries[rng.below(changed_entries.size)])
  }

  for size, tree in logs {
    if rng.below(12) > 0 { heads[size] = root(tree) }
  }

  trees = logs.values()
  proofs = List.filled_by(count, _ => {
    tree = trees[rng.below(trees.size)]
    var proof = honest_proof(rng.below(tree.size), tree)
    for _ in 0..3 { damage(edit proof, any_damage(edit rng)) }
    proof
  })

  consistency_proofs = List.filled_by(rng.below(2 * trees.size), _ => {
    pair = List.filled_by(2, _ => trees[rng.below(trees.size)]).sorted_by(tree => tree.size)
    var proof = honest_consistency(pair[0].size, pair[1])
    damage_consistency(edit proof, any_damage(edit rng))
    proof
  })

  Audit { proofs, consistency_proofs, heads, logs }
}

fn damage_consistency(edit proof: ConsistencyProof, how: Damage) {
  match how {
    :intact => {}
    :sibling(pick, which) => if proof.path.size > 0 {
      proof.path[Int(pick) % proof.path.size] = leaf(-2 - Int(which))
    }
    :entry(_) => (proof.old_size, proof.new_size) = (proof.new_size, proof.old_size)
    :index(size) => proof.old_size = size % 16
    :shorter => _ = proof.path.pop()
    :longer => proof.path.push(leaf(-2))
  }
}
