// What a climb has to show for itself at a level: its climbers, and the nodes that it kept.

import ./hashing { Hash }
import ./intake { Leaf }
import ./levels { Level }

// Proofs climb in the order of their leaves. Neighbors in that order join up once they reach the
// same node and have the same siblings left, since from there on they can't differ. So a climber
// stands for an unbroken run of one tree's proofs, and `node` is the one that they've all reached.
pub data Climber { first: Leaf, last: Leaf, node: Hash }

// A node that a proof climbed through. One is kept only where a neighbor couldn't join that proof,
// since only there can it be needed to blame a sibling.
pub data Ancestor { at: Size, level: Level, hash: Hash }

pub data Climb {
  climbers: List<Climber>,
  ancestors: List<List<Ancestor>> = [],  // These stay in pieces, so that merging copies none.

  // The tests read this, since nothing else shows that a hash was saved. It may wrap, so that a
  // count that's only for them can't be a reason to panic.
  hashed: Int = 0,
}
