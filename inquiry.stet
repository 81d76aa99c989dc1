// Finds the proofs that led to the wrong root, and pins each to a sibling, where an accepted
// proof contradicts one.
//
// The closer two leaves are, the lower their paths meet. So the accepted proofs just before and
// just after a suspect, in order of index, confirm every sibling of it that any accepted proof
// does. It's compared with only those two.

import ./climbers { Ancestor, Climb, Climber }
import ./hashing { Hash, same_hash }
import ./intake { Leaf }
import ./levels { Level }
import ./paths { Proof }
import ./siblings { WrongSibling, first_wrong_sibling }

// A run of proofs that all led to the same wrong root, and the accepted proofs on either side of
// it.
pub data Mismatch { first: Leaf, last: Leaf, reached: Hash, before: Leaf?, after: Leaf? = none }

pub type Inquiry {
  pub readonly mismatches: List<Mismatch>,  // These are in the order that the proofs climbed in.
  ancestors: Map<(Size, Level), Hash>,      // The witnesses' nodes, by place and level.
}

pub fn Inquiry.new(roots: [Hash], climb: Climb) -> Inquiry {
  mismatches = find_mismatches(climb.climbers, roots)

  // For each witness, the highest level at which it parts from one of its suspects.
  var highest = Map<Size, Int>()
  for mismatch in mismatches {
    for (witness, farthest) in [
      (mismatch.before, mismatch.last),
      (mismatch.after, mismatch.first),
    ] {
      Leaf { at, index, .. } = witness else continue
      level = levels.fork(index, farthest.index) else continue
      highest[at] = max(level, highest.get(at) else 0)
    }
  }

  var ancestors = Map<(Size, Level), Hash>()
  for piece in climb.ancestors {
    for Ancestor { at, level, hash } in piece {
      if highest.get(at) is some(needed) and level <= needed { ancestors[(at, level)] = hash }
    }
  }

  Inquiry { mismatches, ancestors }
}

fn find_mismatches(climbers: [Climber], roots: [Hash]) -> List<Mismatch> {
  var mismatches = List<Mismatch>()
  var latest: Leaf? = none  // The latest accepted proof of this tree.
  var waiting: Size = 0     // Where the tree's mismatches since then start.
  for at, Climber { first, last, node } in climbers {
    if at > 0 and climbers[at - 1].first.tree != first.tree {
      (latest, waiting) = (none, mismatches.size)
    }

    if same_hash(node, roots[first.tree]) {
      for edit mismatch in mismatches[waiting..] { mismatch.after = first }
      (latest, waiting) = (last, mismatches.size)
    } else {
      mismatches.push(Mismatch { first, last, reached: node, before: latest })
    }
  }

  mismatches
}

// Returns the lowest sibling that either witness contradicts, in one of a mismatch's proofs.
pub fn Inquiry.blame(self, proofs: [Proof], suspect: Size, mismatch: Mismatch) -> WrongSibling? {
  later = @examine(proofs, suspect, mismatch.after)
  earlier = @examine(proofs, suspect, mismatch.before) else return later
  if later is some(wrong) and wrong.level < earlier.level { wrong } else { earlier }
}

fn Inquiry.examine(self, proofs: [Proof], suspect: Size, witness: Leaf?) -> WrongSibling? {
  at = (try witness).at
  branch = if levels.fork(proofs[suspect].index, proofs[at].index) is some(level) {
    @ancestors[(at, level)]
  } else {
    proofs[at].leaf_hash
  }

  first_wrong_sibling(proofs[suspect], proofs[at], branch, at)
}
