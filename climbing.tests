import ./batch
import ./generators { Batch, Recipe, Tree, any_batch, cook, stored_root }
import ./intake { Intake }
import ./model
import ./splitting { default_group_size }

fn hashes_for(proofs: [Proof]) -> Int {
  leaves = Intake.new(proofs, stored_root).leaves
  climb(proofs, leaves, each(1, 4, default_group_size)).hashed
}

test "the proofs for a whole tree hash each of its nodes once, however they're shuffled" {
  tree = model.leaves(37)
  expect hashes_for(List.filled_by(74, at => model.honest_proof(at * 10 % 37, tree))) == 36
}

test "trees of different sizes share the nodes that they have in common" {
  expect hashes_for([8, 13, 16].map(size => model.honest_proof(2, model.leaves(size)))) == 3 + 1 + 1
}

test "a forged proof doesn't push out the nodes that honest ones share" {
  honest = model.honest_proof(2, model.leaves(8))
  forged = Proof { ..honest, leaf_hash: model.leaf(-1) }
  expect hashes_for([forged, honest, forged, honest, forged]) == 3 + 3
}

test "nothing is hashed for a proof that's malformed or has no root" {
  honest = model.honest_proof(2, model.leaves(8))
  short = Proof { ..honest, path: honest.path[1..] }
  long = Proof { ..honest, path: honest.path + honest.path }
  rootless = model.honest_proof(2, model.leaves(Tree.unknown.size))
  expect hashes_for([short, long, Proof { ..honest, index: 8 }, rootless]) == 0
}

test "any batch hashes each distinct node exactly once" (recipes: List<Recipe>) {
  proofs = recipes.map(cook)
  climbed = proofs.filter(
    proof => model.verdict(proof, stored_root(proof.tree_size)) is :included | :root_mismatch(_)
  )
  expect hashes_for(proofs) == Set.of(climbed.flat_map(model.interior_nodes)).size
}

test "each distinct node is hashed exactly once, across trees of any size" (
  seed: u64,
  count: u8,
  group_size: u8,
) {
  Batch { proofs, heads } = any_batch(seed, count % 32)
  climbed = proofs.filter(
    proof => model.verdict(proof, heads.get(proof.tree_size)) is :included | :root_mismatch(_)
  )
  leaves = Intake.new(proofs, size => heads.get(size)).leaves
  expect climb(proofs, leaves, 1 + group_size % 32).hashed
    == Set.of(climbed.flat_map(model.interior_nodes)).size
}

test "a batch has the plain version's outcomes, however it's split into subtrees" (
  seed: u64,
  count: u8,
  group_size: u8,
) {
  Batch { proofs, heads } = any_batch(seed, count % 32)
  expect batch.check(Intake.new(proofs, size => heads.get(size)), 1 + group_size % 8)
    == model.outcomes(proofs, size => heads.get(size))
}

test "a batch that's large enough to be split as it is in use has the plain version's outcomes" {
  Batch { proofs, heads } = any_batch(each(u64(1), 2, 3), 4 * default_group_size)
  intake = Intake.new(proofs, size => heads.get(size))
  expect intake.leaves.size > default_group_size
  expect batch.check(intake, default_group_size) == model.outcomes(proofs, size => heads.get(size))
}

test "honest neighbors join up, and a forged proof only parts the two beside it" {
  tree = model.leaves(13)
  var proofs = List.filled_by(13, index => model.honest_proof(index, tree))
  proofs[6].path[2] = model.leaf(-1)
  leaves = Intake.new(proofs, stored_root).leaves
  climbers = climb(proofs, leaves, each(1, default_group_size)).climbers
  expect climbers.map(climber => (climber.first.at, climber.last.at)) == [(0, 5), (6, 6), (7, 12)]
}
