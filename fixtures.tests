// The proofs and lookups that the tests share. The honest ones are of the log in model.tests.

import ./inclusion { ConsistencyProof, Hash, Proof }
import ./model

pub fn honest(index: Int, tree_size: Size) -> Proof {
  model.honest_proof(index, model.leaves(tree_size))
}

pub fn honest_growth(old_size: Int, new_size: Size) -> ConsistencyProof {
  model.honest_consistency(old_size, model.leaves(new_size))
}

// An honest proof, but for the siblings at these positions.
pub fn forge(index: Int, tree_size: Size, positions: [Int]) -> Proof {
  var proof = honest(index, tree_size)
  for position in positions { proof.path[position] = model.leaf(-1) }
  proof
}

pub fn honest_root(tree_size: u64) -> Hash? { model.root(model.leaves(Int(tree_size))) }

// A history that has the roots of just these trees.
pub fn heads_of(trees: [List<Hash>]) -> Map<u64, Hash> {
  Map.of(trees, tree => (u64(tree.size), model.root(tree)))
}

// A history behind a port, so that a test can see what it was asked.
pub port Heads {
  root(tree_size: u64) readonly -> Hash?
}

pub data StoredHeads { roots: Map<u64, Hash> }

pub StoredHeads is Heads {
  fn root(self, tree_size: u64) -> Hash? { @roots.get(tree_size) }
}

pub fn honest_heads(sizes: [Size]) -> StoredHeads {
  StoredHeads { roots: heads_of(sizes.map(model.leaves)) }
}

pub data StoreIsDown {}

// A lookup that fails for one size, and has the honest root for any other.
pub fn root_unless_broken(tree_size: u64, broken_size: u64) -> Hash? {
  if tree_size == broken_size { fail StoreIsDown {} }
  honest_root(tree_size)
}
