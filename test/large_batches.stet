// Checks large batches, friendly and hostile, and times each against checking its proofs one by
// one.

import inclusion { Hash, Proof, verify, verify_batch }
import random
import ../bench/batches { Batch, batch_size, log_size }
import ../bench/logs { Tree, forge }

data Wrong { batch: Text }

fn check(name: Str, tree: Tree, proofs: [Proof], included: Int, pinned: Int) {
  heads = Map.of(proofs, proof => (proof.tree_size, tree.root(0, Int(proof.tree_size))))
  check_against(name, tree, proofs, heads, included, pinned)
}

fn check_against(
  name: Str,
  tree: Tree,
  proofs: [Proof],
  heads: Map<u64, Hash>,
  included: Int,
  pinned: Int,
) {
  start = Clock.monotonic()
  outcomes = verify_batch(proofs, size => heads.get(size))
  batch_done = Clock.monotonic()
  alone = proofs.map(proof => verify(proof, size => heads.get(size)))
  Console.print(
    "{name}: {batch_done - start} as a batch, {Clock.monotonic() - batch_done} one by one"
  )

  if outcomes.map(outcome => outcome.verdict) != alone
      or alone.count(verdict => verdict == :included) != included
      or outcomes.count(outcome => outcome.wrong_sibling is not none) != pinned {
    fail Wrong { batch: name }
  }

  for at, proof in proofs {
    wrong = outcomes[at].wrong_sibling else continue
    honest = tree.proof(Int(proof.index), Int(proof.tree_size))
    if wrong.expected != honest.path[wrong.position]
        or wrong.expected == proof.path[wrong.position] {
      fail Wrong { batch: name }
    }
  }
}

fn main() {
  tree = Tree.new(log_size)
  var rng = random.new(1)

  Batch { proofs, heads } = Batch.new(tree)
  check_against("an auditor's mix", tree, proofs, heads, included: 19_800, pinned: 26)

  var neighbors = List.filled_by(batch_size, at => tree.proof(500_000 + at, log_size))
  rng.shuffle(edit neighbors)
  check("neighboring entries", tree, neighbors, included: batch_size, pinned: 0)

  scattered = List.filled_by(batch_size, _ => tree.proof(rng.below(log_size), log_size))
  check("scattered entries", tree, scattered, included: batch_size, pinned: 0)

  forked = Map.of_pairs([(u64(log_size), tree.root(0, log_size - 1))])
  check_against(
    "a root that none of them leads to",
    tree,
    scattered,
    forked,
    included: 0,
    pinned: 0,
  )

  growing = List.filled_by(batch_size, at => tree.proof(rng.below(500_000), log_size - at))
  check("a tree size for each proof", tree, growing, included: batch_size, pinned: 0)

  half_forged = List.filled_by(batch_size, at => {
    proof = tree.proof(at, log_size)
    if at % 2 == 0 { proof } else { forge(proof, rng.below(proof.path.size), at) }
  })

  check(
    "every other proof forged",
    tree,
    half_forged,
    included: batch_size / 2,
    pinned: batch_size / 2,
  )

  // This shares nothing, and has many versions of the same nodes.
  honest = tree.proof(0, log_size)
  flood = List.filled_by(batch_size - 1, at => forge(honest, 0, at)) + [honest]
  check("one entry forged in every way", tree, flood, included: 1, pinned: batch_size - 1)
}
