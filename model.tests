// A slow, plain log and verifier, written from RFC 9162. They call none of the package's code.

import sha256
import ./inclusion { Hash, Proof, Verdict }

pub fn leaf(number: Int) -> Hash { sha256.sha256(concat([[u8(0)], "entry {number}"])) }

pub fn leaves(count: Size) -> List<Hash> { List.filled_by(count, leaf) }

fn parent(left: Hash, right: Hash) -> Hash { sha256.sha256(concat([[u8(1)], left, right])) }

fn split(size: u64) -> u64 {
  var left = u64(1)
  while left < size - left { left *= 2 }
  left
}

// Section 2.1.1.
pub fn root(tree: [Hash]) -> Hash {
  if tree.size == 1 { return tree[0] }
  left = Int(split(u64(tree.size)))
  parent(root(tree[..left]), root(tree[left..]))
}

// Section 2.1.3.1.
fn path(index: Int, tree: [Hash]) -> List<Hash> {
  if tree.size == 1 { return [] }
  left = Int(split(u64(tree.size)))
  if index < left {
    path(index, tree[..left]) + [root(tree[left..])]
  } else {
    path(index - left, tree[left..]) + [root(tree[..left])]
  }
}

pub fn honest_proof(index: Int, tree: [Hash]) -> Proof {
  Proof {
    index: u64(index),
    tree_size: u64(tree.size),
    leaf_hash: tree[index],
    path: path(index, tree),
  }
}

pub fn length(index: u64, size: u64) -> Size {
  if size == 1 { return 0 }
  left = split(size)
  1 + if index < left { length(index, left) } else { length(index - left, size - left) }
}

// Section 2.1.3.2.
pub fn verdict(proof: Proof, known_root: Hash?) -> Verdict {
  if proof.index >= proof.tree_size { return :index_out_of_range }
  var index = proof.index, last = proof.tree_size - 1, node = proof.leaf_hash
  for sibling in proof.path {
    if last == 0 {
      return :wrong_path_length(length(proof.index, proof.tree_size))
    }

    if index % 2 == 1 or index == last {
      node = parent(sibling, node)
      while index % 2 == 0 and index != 0 { (index, last) = (index / 2, last / 2) }
    } else {
      node = parent(node, sibling)
    }

    (index, last) = (index / 2, last / 2)
  }

  if last != 0 {
    return :wrong_path_length(length(proof.index, proof.tree_size))
  }

  known = known_root else return :missing_root
  if node == known { :included } else { :root_mismatch(node) }
}

// An interior node as one proof sees it. It covers the leaves from `start`, and its right child
// those from `middle`.
pub data Fork { start: u64, middle: u64, left: Hash, right: Hash }

// Lists the interior nodes above a well-formed proof's leaf, one for each sibling in its path.
pub fn forks(proof: Proof) -> List<Fork> {
  var spans = List<(u64, u64)>(), start = u64(0), end = proof.tree_size
  while end - start > 1 {
    middle = start + split(end - start)
    spans.insert(0, (start, middle))
    if proof.index < middle { end = middle } else { start = middle }
  }

  var found = List<Fork>(), node = proof.leaf_hash
  for at, (first, middle) in spans {
    (left, right) = if proof.index < middle {
      (node, proof.path[at])
    } else {
      (proof.path[at], node)
    }

    found.push(Fork { start: first, middle, left, right })
    node = parent(left, right)
  }

  found
}

// The hash that `witness` has for the sibling at a position in the suspect's path, if it has one.
pub fn confirmed(witness: Proof, suspect: Proof, position: Int) -> Hash? {
  if witness.tree_size != suspect.tree_size { return none }
  wanted = forks(suspect)[position]
  fork = try forks(witness).first_where(each => each.middle == wanted.middle)
  if suspect.index < fork.middle { fork.right } else { fork.left }
}

// Generated batches draw on only a few trees and forgeries, so that their proofs overlap.
pub table Tree | size: Size {
  single       | 1
  seven        | 7
  eight        | 8
  thirteen     | 13
  unknown      | 9
  forked       | 6
}

pub type Damage = intact | sibling(u8, Bool) | entry(Bool) | index(u8) | shorter | longer
pub data Recipe { tree: Tree, index: u8, damage: Damage, more_damage: Damage? }

// The history has no root for the unknown tree, and another log's for the forked one.
pub fn stored_root(tree_size: u64) -> Hash? {
  if tree_size == Tree.unknown.size { return none }
  if tree_size == Tree.forked.size { return leaf(-1) }
  root(leaves(Int(tree_size)))
}

pub fn cook(recipe: Recipe) -> Proof {
  var proof = honest_proof(Int(recipe.index) % recipe.tree.size, leaves(recipe.tree.size))
  damage(edit proof, recipe.damage)
  if recipe.more_damage is some(more) { damage(edit proof, more) }
  proof
}

fn damage(edit proof: Proof, how: Damage) {
  match how {
    :intact => {}
    :sibling(pick, which) => if proof.path.size > 0 {
      proof.path[Int(pick) % proof.path.size] = leaf(-2 - Int(which))
    }
    :entry(which) => proof.leaf_hash = leaf(-2 - Int(which))
    :index(index) => proof.index = index % 16
    :shorter => _ = proof.path.pop()
    :longer => proof.path.push(leaf(-2))
  }
}
