// An auditor's typical batch, and the history that it's checked against.

import inclusion { Hash, Proof, hash_leaf }
import random
import ./logs { Tree, forge }

pub const log_size = 1_000_003
pub const batch_size = 20_000

const recent_heads = 24
const older_heads = 4000
const run_length = 50

// The runs of neighbors are among this many of the log's last entries.
const recent_entries = 50_000

pub data Batch { proofs: List<Proof>, heads: Map<u64, Hash> }

// Half of the proofs are for runs of recent entries, and half are scattered. Nine in ten have a
// recent tree size, each of the rest has its own, and one in a hundred has a fault.
pub fn Batch.new(tree: Tree) -> Batch {
  var rng = random.new(1), heads = Map<u64, Hash>()
  recent = List.filled_by(recent_heads, age => log_size - age * 97)
  for size in recent { heads[u64(size)] = tree.root(0, size) }

  newest_entry = recent[recent_heads - 1] - run_length
  var proofs = List<Proof>(), run_start = 0
  for at in 0..batch_size {
    if at % run_length == 0 { run_start = newest_entry - rng.below(recent_entries) }
    index = if at < batch_size / 2 { run_start + at % run_length } else { rng.below(newest_entry) }
    size = if rng.below(10) == 0 {
      add_head(edit heads, tree, index, edit rng)
    } else {
      recent[rng.below(recent_heads)]
    }

    proofs.push(tree.proof(index, size))
  }

  while heads.size < recent_heads + older_heads { _ = add_head(edit heads, tree, 0, edit rng) }

  rng.shuffle(edit proofs)
  for fault in 0..batch_size / 100 {
    edit proof = proofs[fault * 100]
    match fault % 4 {
      0 => proof = forge(proof, rng.below(proof.path.size), fault)
      1 => proof.leaf_hash = hash_leaf("forgery {fault}")
      2 => _ = proof.path.pop()
      else => proof = tree.proof(Int(proof.index), unseen_size(heads, Int(proof.index), edit rng))
    }
  }

  Batch { proofs, heads }
}

// Stores the root of a new tree that has the leaf at `index`, and returns its size.
fn add_head(edit heads: Map<u64, Hash>, tree: Tree, index: Int, edit rng: random.Rng) -> Int {
  size = unseen_size(heads, index, edit rng)
  heads[u64(size)] = tree.root(0, size)
  size
}

fn unseen_size(heads: Map<u64, Hash>, index: Int, edit rng: random.Rng) -> Int {
  loop {
    size = log_size - rng.below(log_size - index)
    if not heads.has(u64(size)) { return size }
  }
}
