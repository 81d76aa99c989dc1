// Audits a batch of proofs from a log of four entries. Only the first two are sound.

import inclusion { Hash, Proof, hash_children, hash_leaf, verify_batch }

fn main() {
  // The log's tree. An auditor would only be sent the proofs and the signed root.
  a = hash_leaf("a.example")
  b = hash_leaf("b.example")
  c = hash_leaf("c.example")
  d = hash_leaf("d.example")
  ab = hash_children(a, b)
  cd = hash_children(c, d)

  // The auditor's history, by tree size. A root goes in once its signature has been checked.
  var heads = Map<u64, Hash>()
  heads[4] = hash_children(ab, cd)

  proofs = [
    Proof { index: 0, tree_size: 4, leaf_hash: a, path: [b, cd] },
    Proof { index: 3, tree_size: 4, leaf_hash: d, path: [c, ab] },
    Proof { index: 1, tree_size: 4, leaf_hash: b, path: [a, hash_leaf("forged")] },
    Proof { index: 2, tree_size: 4, leaf_hash: hash_leaf("evil.example"), path: [d, ab] },
    Proof { index: 2, tree_size: 4, leaf_hash: c, path: [d] },
    Proof { index: 2, tree_size: 3, leaf_hash: c, path: [ab] },
  ]

  for at, outcome in verify_batch(proofs, tree_size => heads.get(tree_size)) {
    mark = if outcome.verdict == :included { "ok  " } else { "FAIL" }
    Console.print("{mark} proof {at}: {outcome}")
  }
}
