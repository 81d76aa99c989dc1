// A slow, plain log and verifier, written from RFC 9162. They call none of the package's code.

import sha256
import ./inclusion { Hash, Proof, Verdict }

pub fn leaf(number: Int) -> Hash { sha256.sha256(concat([[u8(0)], "entry {number}"])) }

pub fn leaves(count: Size) -> List<Hash> { List.filled_by(count, leaf) }

fn parent(left: Hash, right: Hash) -> Hash { sha256.sha256(concat([[u8(1)], left, right])) }

fn split(size: u64) -> u64 {
  var left = u64(1)
  while left < size - left { left *= 2 }
  left
}

// Section 2.1.1.
pub fn root(tree: [Hash]) -> Hash {
  if tree.size == 1 { return tree[0] }
  left = Int(split(u64(tree.size)))
  parent(root(tree[..left]), root(tree[left..]))
}

// Section 2.1.3.1.
fn path(index: Int, tree: [Hash]) -> List<Hash> {
  if tree.size == 1 { return [] }
  left = Int(split(u64(tree.size)))
  if index < left {
    path(index, tree[..left]) + [root(tree[left..])]
  } else {
    path(index - left, tree[left..]) + [root(tree[..left])]
  }
}

pub fn honest_proof(index: Int, tree: [Hash]) -> Proof {
  Proof {
    index: u64(index),
    tree_size: u64(tree.size),
    leaf_hash: tree[index],
    path: path(index, tree),
  }
}

pub fn length(index: u64, size: u64) -> Size {
  if size == 1 { return 0 }
  left = split(size)
  1 + if index < left { length(index, left) } else { length(index - left, size - left) }
}

// Section 2.1.3.2.
pub fn verdict(proof: Proof, known_root: Hash?) -> Verdict {
  if proof.index >= proof.tree_size { return :index_out_of_range }
  var index = proof.index, last = proof.tree_size - 1, node = proof.leaf_hash
  for sibling in proof.path {
    if last == 0 {
      return :wrong_path_length(length(proof.index, proof.tree_size))
    }

    if index % 2 == 1 or index == last {
      node = parent(sibling, node)
      while index % 2 == 0 and index != 0 { (index, last) = (index / 2, last / 2) }
    } else {
      node = parent(node, sibling)
    }

    (index, last) = (index / 2, last / 2)
  }

  if last != 0 {
    return :wrong_path_length(length(proof.index, proof.tree_size))
  }

  known = known_root else return :missing_root
  if node == known { :included } else { :root_mismatch(node) }
}
