// What a climb has to show for itself at a level: its climbers, and the nodes that it kept.

import ./hashing { Hash }
import ./intake { Leaf, are_leaves, compare_ranks }
import ./levels { Level, parting_level }
import ./paths { Proof }
import ./stages { stage }

// Proofs climb in the order of their leaves. Neighbors in that order join up once they reach the
// same node and have the same siblings left, since from there on they can't differ. So a climber
// stands for an unbroken run of one tree's proofs, and `node` is the one that they've all reached.
pub data Climber { first: Leaf, last: Leaf, node: Hash }

// A node that a proof climbed through. One is kept only where a neighbor couldn't join that proof,
// since only there can it be needed to blame a sibling.
pub data Ancestor { at: Size, level: Level, hash: Hash }

pub data Climb {
  climbers: List<Climber>,
  ancestors: List<List<Ancestor>> = [],  // These stay in pieces, so that merging copies none.

  // The tests read this, since nothing else shows that a hash was saved. It may wrap, so that a
  // count that's only for them can't be a reason to panic.
  hashed: Int = 0,
}

// Whether the climb has taken just these leaves to this level.
pub spec fn Climb.is_at(self, proofs: [Proof], leaves: [Leaf], level: Int) -> Bool {
  opaque
  are_in_order(@climbers)
    and cover(@climbers, leaves)
    and (every climber in @climbers {
      climber.stands_for(proofs, leaves, level) and climber.has_branches(leaves, @ancestors, level)
    })
    and are_true(@ancestors, proofs)
}

pub spec fn are_in_order(climbers: [Climber]) -> Bool {
  opaque
  every j in 0..climbers.size {
    every i in 0..j { climbers[i].last.rank() < climbers[j].first.rank() }
  }
}

pub spec fn cover(climbers: [Climber], leaves: [Leaf]) -> Bool {
  opaque
  every leaf in leaves {
    any climber in climbers { climber.covers(leaf) }
  }
}

pub spec fn Climber.covers(self, leaf: Leaf) -> Bool {
  @first.rank() <= leaf.rank() <= @last.rank()
}

pub spec fn Climber.is_run_of(self, leaves: [Leaf]) -> Bool {
  leaves.has(@first)
    and leaves.has(@last)
    and @first.tree == @last.tree
    and @first.rank() <= @last.rank()
}

// Whether every proof in the run has reached the climber's node, and has the same way still to go.
pub spec fn Climber.stands_for(self, proofs: [Proof], leaves: [Leaf], level: Int) -> Bool {
  opaque
  @is_run_of(leaves) and @first.stage(proofs, level).is_at(@node) and every leaf in leaves {
    if @covers(leaf) { leaf.stage(proofs, level) == @first.stage(proofs, level) }
  }
}

// Whether each end of the run has kept its node wherever it has parted from a proof beyond that
// end.
pub spec fn Climber.has_branches(
  self,
  leaves: [Leaf],
  ancestors: [List<Ancestor>],
  level: Int,
) -> Bool {
  opaque
  every leaf in leaves {
    if leaf.tree == @first.tree {
      (leaf.index >= @first.index or has_branch(ancestors, @first, leaf, level))
        and (leaf.index <= @last.index or has_branch(ancestors, @last, leaf, level))
    }
  }
}

pub spec fn has_branch(ancestors: [List<Ancestor>], end: Leaf, other: Leaf, level: Int) -> Bool {
  parting = parting_level(end.index, other.index)
  parting >= level or is_kept(ancestors, end.at, parting)
}

pub spec fn is_kept(ancestors: [List<Ancestor>], at: Size, level: Int) -> Bool {
  opaque
  any piece in ancestors { is_in(piece, at, level) }
}

pub spec fn is_in(piece: [Ancestor], at: Size, level: Int) -> Bool {
  any ancestor in piece { ancestor.at == at and ancestor.level == level }
}

pub spec fn are_true(ancestors: [List<Ancestor>], proofs: [Proof]) -> Bool {
  opaque
  every piece in ancestors {
    every ancestor in piece { ancestor.is_true(proofs) }
  }
}

pub spec fn Ancestor.is_true(self, proofs: [Proof]) -> Bool {
  @at < proofs.size and stage(proofs[@at], @level).is_at(@hash)
}

// Whether all that was kept in `earlier` still is.
pub spec fn keeps_all(ancestors: [List<Ancestor>], earlier: [List<Ancestor>]) -> Bool {
  every piece in earlier { ancestors.has(piece) }
}

pub proof fn is_still_kept(
  ancestors: [List<Ancestor>],
  earlier: [List<Ancestor>],
  at: Size,
  level: Int,
) {
  require keeps_all(ancestors, earlier)
  claim if is_kept(earlier, at, level) { is_kept(ancestors, at, level) }
}

// Returns the number of the climber that has this leaf.
pub spec fn number_of(climbers: [Climber], leaves: [Leaf], leaf: Leaf) -> Int {
  opaque

  require cover(climbers, leaves) and leaves.has(leaf)
  claim 0 <= result < climbers.size and climbers[result].covers(leaf)

  climbers.find_where(climber => climber.covers(leaf)) else 0
}

pub proof fn one_precedes(climbers: [Climber], i: Int, j: Int) {
  require are_in_order(climbers) and 0 <= i < climbers.size and 0 <= j < climbers.size
  claim if i < j { climbers[i].last.rank() < climbers[j].first.rank() }
  claim if j < i { climbers[j].last.rank() < climbers[i].first.rank() }
}

pub proof fn run_is(climber: Climber, proofs: [Proof], leaves: [Leaf], level: Int) {
  require are_leaves(proofs, leaves) and climber.stands_for(proofs, leaves, level)
  claim climber.is_run_of(leaves) and climber.first.is_of(proofs) and climber.last.is_of(proofs)
  claim climber.first.stage(proofs, level).is_at(climber.node)
  claim climber.last.stage(proofs, level) == climber.first.stage(proofs, level)
}

// The proofs of a run stay together at every level from there up.
pub proof fn run_stays_together(
  climber: Climber,
  proofs: [Proof],
  leaves: [Leaf],
  leaf: Leaf,
  level: Int,
  top: Int,
) {
  require are_leaves(proofs, leaves) and climber.stands_for(proofs, leaves, level)
  require leaves.has(leaf) and climber.covers(leaf) and 0 <= level <= top <= 64
  claim leaf.stage(proofs, top) == climber.first.stage(proofs, top)

  unfold climber.stands_for(proofs, leaves, level)
  stages.routes_stay_together(proofs[leaf.at], proofs[climber.first.at], level, top)
}

pub proof fn is_between(first: Leaf, leaf: Leaf, last: Leaf) {
  require first.tree == last.tree and first.rank() <= leaf.rank() <= last.rank()
  claim leaf.tree == first.tree and first.index <= leaf.index <= last.index

  compare_ranks(first, leaf)
}
