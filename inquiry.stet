// Finds the proofs that led to the wrong root, and pins each to a sibling, where an accepted
// proof contradicts one.
//
// The closer two leaves are, the lower their paths meet. So the accepted proofs just before and
// just after a suspect, in order of index, confirm every sibling of it that any accepted proof
// does. It's compared with only those two.

import ./climbing { Ancestor, Climb, Climber }
import ./hashing { Hash, same_hash }
import ./levels { Level }
import ./paths { Proof }
import ./siblings { WrongSibling, first_wrong_sibling }

// A run of proofs that all led to the same wrong root, and the accepted proofs on either side of
// it. A proof is named by its place in the batch.
pub data Mismatch {
  tree: Size,
  first: Size,
  last: Size,
  reached: Hash,
  before: Size?,
  after: Size? = none,
}

pub type Inquiry {
  pub readonly mismatches: List<Mismatch>,  // These are in the order that the proofs climbed in.
  ancestors: Map<(Size, Level), Hash>,      // The witnesses' nodes, by place and level.
}

pub fn Inquiry.new(proofs: [Proof], roots: [Hash], climb: Climb) -> Inquiry {
  mismatches = find_mismatches(climb.climbers, roots)

  // For each witness, the highest level at which it parts from one of its suspects.
  var highest = Map<Size, Int>()
  for mismatch in mismatches {
    for (witness, farthest) in [
      (mismatch.before, mismatch.last),
      (mismatch.after, mismatch.first),
    ] {
      at = witness else continue
      level = levels.fork(proofs[at].index, proofs[farthest].index) else continue
      highest[at] = max(level, highest.get(at) else 0)
    }
  }

  var ancestors = Map<(Size, Level), Hash>()
  for piece in climb.ancestors {
    for Ancestor { at, level, hash } in piece {
      if highest.get(at) is some(needed) and level <= needed { ancestors[(at, level)] = hash }
    }
  }

  Inquiry { mismatches, ancestors }
}

fn find_mismatches(climbers: [Climber], roots: [Hash]) -> List<Mismatch> {
  var mismatches = List<Mismatch>()
  var latest: Size? = none  // The latest accepted proof of this tree.
  var waiting: Size = 0     // Where the tree's mismatches since then start.
  for at, Climber { tree, first, last, node, .. } in climbers {
    if at > 0 and climbers[at - 1].tree != tree { (latest, waiting) = (none, mismatches.size) }
    if same_hash(node, roots[tree]) {
      for edit mismatch in mismatches[waiting..] { mismatch.after = first }
      (latest, waiting) = (last, mismatches.size)
    } else {
      mismatches.push(Mismatch { tree, first, last, reached: node, before: latest })
    }
  }

  mismatches
}

// Returns the lowest sibling that either witness contradicts, in one of a mismatch's proofs.
pub fn Inquiry.blame(self, proofs: [Proof], suspect: Size, mismatch: Mismatch) -> WrongSibling? {
  later = @examine(proofs, suspect, mismatch.after)
  earlier = @examine(proofs, suspect, mismatch.before) else return later
  if later is some(wrong) and wrong.level < earlier.level { wrong } else { earlier }
}

fn Inquiry.examine(self, proofs: [Proof], suspect: Size, witness: Size?) -> WrongSibling? {
  at = try witness
  branch = if levels.fork(proofs[suspect].index, proofs[at].index) is some(level) {
    @ancestors[(at, level)]
  } else {
    proofs[at].leaf_hash
  }

  first_wrong_sibling(proofs[suspect], proofs[at], branch, at)
}
