// A log that hands out roots and proofs, for the programs that check and time large batches.

import inclusion { ConsistencyProof, Hash, Proof, hash_children, hash_leaf }

// The roots of a log's complete subtrees, by level.
pub type Tree { levels: List<List<Hash>> }

pub fn Tree.new(size: Size) -> Tree {
  var levels: List<List<Hash>> = [List.filled_by(size, at => hash_leaf("entry {at}"))]
  while levels.last() is some(below) and below.size > 1 {
    above = List.filled_by(below.size / 2, at => hash_children(below[2 * at], below[2 * at + 1]))
    levels.push(above)
  }

  Tree { levels }
}

// Makes this another log, which differs only in one entry.
pub fn Tree.change_entry(edit self, index: Int) {
  @levels[0][index] = hash_leaf("changed entry {index}")
  for level in 1..@levels.size {
    at = index >> level
    if at < @levels[level].size {
      @levels[level][at] = hash_children(@levels[level - 1][2 * at], @levels[level - 1][2 * at + 1])
    }
  }
}

fn middle_of(start: Int, end: Int) -> Int { start + (1 << ((end - start - 1).bit_width() - 1)) }

// allow(may-not-terminate): each call splits its range in two, so it's as deep as the tree is.
pub fn Tree.root(self, start: Int, end: Int) -> Hash {
  size = end - start
  if size.is_power_of_two() { return @levels[size.trailing_zeros()][start / size] }
  middle = middle_of(start, end)
  hash_children(@root(start, middle), @root(middle, end))
}

pub fn Tree.proof(self, index: Int, tree_size: Int) -> Proof {
  var path = List<Hash>(), start = 0, end = tree_size
  while end - start > 1 {
    middle = middle_of(start, end)
    path.push(if index < middle { @root(middle, end) } else { @root(start, middle) })
    if index < middle { end = middle } else { start = middle }
  }

  Proof {
    index: u64(index),
    tree_size: u64(tree_size),
    leaf_hash: @levels[0][index],
    path: path.reversed(),
  }
}

pub fn Tree.consistency(self, old_size: Int, new_size: Int) -> ConsistencyProof {
  var path = List<Hash>(), start = 0, end = new_size
  while end > old_size {
    middle = middle_of(start, end)
    path.push(if old_size <= middle { @root(middle, end) } else { @root(start, middle) })
    if old_size <= middle { end = middle } else { start = middle }
  }

  if start > 0 { path.push(@root(start, end)) }
  ConsistencyProof { old_size: u64(old_size), new_size: u64(new_size), path: path.reversed() }
}

pub fn forge(take proof: Proof, position: Int, salt: Int) -> Proof {
  proof.path[position] = hash_leaf("forgery {salt}")
  proof
}
