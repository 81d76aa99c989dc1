// Runs an audit whose distinct nodes are easy to count, and prints that count. It hashes nothing
// through the package itself, so that test/hash_counts.sh sees only the audit's hashes.

import inclusion { ConsistencyProof, Hash, Proof, audit }
import sha256

const height = 8
const tree_size = 1 << height

fn entry(number: Int) -> Hash { sha256.sha256("entry {number}") }

fn parent(left: Hash, right: Hash) -> Hash { sha256.sha256(concat([[u8(1)], left, right])) }

// The siblings of a leaf, up to a level.
fn path(levels: [List<Hash>], index: Int, top: Int) -> List<Hash> {
  List.filled_by(top, level => levels[level][(index >> level) ^ 1])
}

fn main() {
  var levels: List<List<Hash>> = [List.filled_by(tree_size, entry)]
  for level in 0..height {
    above = levels[level].chunks(2).map(pair => parent(pair[0], pair[1]))
    levels.push(above)
  }

  // Every leaf of the left half is proved twice in that half's tree, which has this many nodes.
  half = tree_size / 2
  var heads =
    Map.of_pairs([(u64(half), levels[height - 1][0]), (u64(tree_size), levels[height][0])])
  var distinct = half - 1
  var proofs = List.filled_by(2 * half, at => Proof {
    index: u64(at % half),
    tree_size: u64(half),
    leaf_hash: levels[0][at % half],
    path: path(levels, at % half, height - 1),
  })

  // Only a node that those proofs climb through shows which sibling of this one is forged.
  var forged = Proof { ..proofs[0], tree_size, path: path(levels, 0, height) }
  forged.path[3] = entry(-1)
  proofs += [forged, forged]
  distinct += height - 3

  // Each odd old size has nodes of its own, one for each sibling on the left of its last leaf.
  // Between them, these proofs also climb through every node of the new tree.
  var growth: List<ConsistencyProof> = [
    ConsistencyProof { old_size: u64(half), new_size: tree_size, path: [levels[height - 1][1]] },
  ]

  for index in 0..tree_size by 2 {
    siblings = path(levels, index, height)
    var old_root = levels[0][index]
    for level, sibling in siblings {
      if (index >> level) % 2 == 1 { old_root = parent(sibling, old_root) }
    }

    heads[u64(index + 1)] = old_root
    start = levels[0][index..index + Int(index > 0)]
    proof = ConsistencyProof {
      old_size: u64(index + 1),
      new_size: tree_size,
      path: start + siblings,
    }

    growth += [proof, proof]
    distinct += index.count_ones()
  }

  distinct += tree_size - 1

  // None of these may be hashed at all.
  stray = ConsistencyProof {
    old_size: 3,
    new_size: 7,
    path: List.filled_by(4, at => entry(-2 - at)),
  }

  refused = [
    ConsistencyProof { ..stray, old_size: 0 },
    ConsistencyProof { ..stray, path: stray.path[1..] },
    ConsistencyProof { ..stray, old_size: 6, path: stray.path[1..] },
    ConsistencyProof { ..stray, new_size: 8 },
  ]

  proofs += [
    Proof { index: 0, tree_size: 16, leaf_hash: entry(-9), path: stray.path },
    Proof { index: 0, tree_size, leaf_hash: entry(-9), path: stray.path },
  ]

  report = audit(proofs, growth + refused, size => heads.get(size))
  if report.consistency.count(verdict => verdict == :consistent) != growth.size
      or report.inclusion.count(outcome => outcome.largest_size == tree_size) != 2 * half
      or report.inclusion.count(outcome => outcome.wrong_sibling?.position == 3) != 2 {
    panic("refused")
  }

  Console.print("{distinct}")
}
