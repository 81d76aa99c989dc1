import ./fixtures { Heads, StoreIsDown, StoredHeads, honest, honest_heads, root_unless_broken }
import ./generators { Batch, Recipe, any_batch, cook, stored_root }
import ./inclusion { verify, verify_batch }
import ./model

test "each tree size is looked up once, and never for a malformed proof"
    with Heads = honest_heads([3, 5, 7]) {
  short = Proof { ..honest(0, 3), path: [] }
  proofs = [honest(0, 5), honest(1, 9), short, honest(6, 7), honest(4, 5), honest(2, 9)]
  expect verify_batch(proofs, Heads.root).map(outcome => outcome.verdict)
    == [:included, :missing_root, :wrong_path_length(2), :included, :included, :missing_root]
  expect Heads.root.calls.map(call => call.args.tree_size) == [5, 9, 7]
}

test "a tree size is looked up once, even if more come round again than are kept at hand"
    with Heads = honest_heads([]) {
  sizes = List.filled_by(600, at => u64(at + 1))
  proofs = (sizes + sizes).map(tree_size => Proof {
    index: tree_size - 1,
    tree_size,
    leaf_hash: [0; 32],
    path: List.filled(model.length(tree_size - 1, tree_size), [u8(0); 32]),
  })

  expect verify_batch(proofs, Heads.root).all(outcome => outcome.verdict == :missing_root)
  expect Heads.root.calls.map(call => call.args.tree_size) == sizes
}

// The proofs don't cover a lookup that asks a port.
test "any batch asks a port just what it needs to, and has the plain version's outcomes" (
  seed: u64,
  count: u8,
  stray_size: u64,
) {
  Batch { proofs: drawn, heads } = any_batch(seed, count % 32)
  out_of_range = Proof { ..honest(0, 1), index: stray_size, tree_size: stray_size }
  proofs = drawn + [out_of_range]
  well_formed = proofs.filter(proof => model.verdict(proof, none) == :missing_root)
  with Heads = StoredHeads { roots: heads } {
    expect verify_batch(proofs, Heads.root) == model.outcomes(proofs, size => heads.get(size))
    expect Heads.root.calls.map(call => call.args.tree_size)
      == Set.of(well_formed.map(proof => proof.tree_size)).keys()
  }
}

test "an empty batch has no verdicts" { expect verify_batch([], _ => none).is_empty() }

test "a lookup's failure reaches the caller" {
  expect verify_batch([honest(0, 2)], size => root_unless_broken(size, 2)) fails StoreIsDown {}
}

test "a batch agrees with the RFC's verifier, and with each proof alone" (recipes: List<Recipe>) {
  proofs = recipes.map(cook)
  found = verify_batch(proofs, stored_root).map(outcome => outcome.verdict)
  expect found == proofs.map(proof => model.verdict(proof, stored_root(proof.tree_size)))
  expect found == proofs.map(proof => verify(proof, stored_root))
}

test "every outcome is the plain version's" (recipes: List<Recipe>) {
  proofs = recipes.map(cook)
  expect verify_batch(proofs, stored_root) == model.outcomes(proofs, stored_root)
}

test "a batch's outcomes are the plain version's, in trees of any size" (seed: u64, count: u8) {
  Batch { proofs, heads } = any_batch(seed, count % 32)
  expect verify_batch(proofs, size => heads.get(size))
    == model.outcomes(proofs, size => heads.get(size))
}

// Puts one proof among the others, and returns its outcome.
fn outcome_among(recipes: [Recipe], place: u8, proof: Proof) -> Outcome {
  var proofs = recipes.map(cook)
  at = Int(place) % (proofs.size + 1)
  proofs.insert(at, proof)
  verify_batch(proofs, stored_root)[at]
}

test "nothing else in a batch can fail an honest proof, or have one of its siblings blamed" (
  recipes: List<Recipe>,
  place: u8,
  index: u8,
) {
  expect outcome_among(recipes, place, honest(index % 13, 13))
    == Outcome { verdict: :included, wrong_sibling: none }
}

test "nothing else in a batch can get an entry accepted that the log doesn't have" (
  recipes: List<Recipe>,
  place: u8,
  index: u8,
) {
  forged = Proof { ..honest(index % 13, 13), leaf_hash: model.leaf(-2) }
  expect outcome_among(recipes, place, forged).verdict is :root_mismatch(_)
}

test "one wrong byte anywhere in a path is caught, even beside an honest neighbor" {
  neighbor = honest(each(4, 5), 13)
  original = honest(5, 13)
  for position in 0..original.path.size {
    for byte in 0..32 {
      var forged = copy original
      forged.path[position][byte] ^= 1
      found = verify_batch([neighbor, forged], stored_root)
      expect found[0].verdict == :included
      expect found[1].wrong_sibling?.position == position
    }
  }
}

test "a stored root that's wrong in only one byte accepts nothing" {
  root = model.root(model.leaves(13))
  var stored = root
  stored[each(0..32)] ^= each(u8(1), 0x80)
  proofs = [honest(4, 13), honest(5, 13)]
  expect verify(proofs[0], _ => stored) == :root_mismatch(root)
  expect verify_batch(proofs, _ => stored)
    == List.filled(2, Outcome { verdict: :root_mismatch(root), wrong_sibling: none })
}
