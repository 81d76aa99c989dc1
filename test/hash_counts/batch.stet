// Verifies a batch whose distinct nodes are easy to count, and prints that count. It hashes nothing
// through the package itself, so that test/hash_counts.sh sees only the batch's hashes.

import inclusion { Hash, Proof, verify_batch }
import sha256

// The tree has enough leaves to be split among the cores, and then split again.
const height = 13
const tree_size = 1 << height

fn entry(number: Int) -> Hash { sha256.sha256("entry {number}") }

fn main() {
  var levels: List<List<Hash>> = [List.filled_by(tree_size, entry)]
  for level in 0..height {
    above = levels[level].chunks(2).map(pair => sha256.sha256(concat([[u8(1)], pair[0], pair[1]])))
    levels.push(above)
  }

  // Every leaf comes twice, out of order.
  var proofs = List.filled_by(2 * tree_size, at => {
    index = at * 1001 % tree_size
    path = List.filled_by(height, level => levels[level][(index >> level) ^ 1])
    Proof { index: u64(index), tree_size, leaf_hash: levels[0][index], path }
  })

  // This shares no node with the others.
  forged = Proof { ..proofs[7], leaf_hash: entry(-1) }
  proofs += [forged, forged]

  // Nor do these, which mustn't be hashed at all.
  stray = Proof { ..proofs[0], leaf_hash: entry(-2) }
  proofs += [
    Proof { ..stray, tree_size: tree_size - 1 },
    Proof { ..stray, index: tree_size },
    Proof { ..stray, path: stray.path[1..] },
    Proof { ..stray, path: stray.path + [entry(-3)] },
  ]

  outcomes = verify_batch(proofs, size => if size == tree_size { levels[height][0] } else { none })
  if outcomes.count(outcome => outcome.verdict == :included) != 2 * tree_size { panic("refused") }
  Console.print("{tree_size - 1 + height}")
}
