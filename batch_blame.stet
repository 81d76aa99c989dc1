// Finds a batch's proofs that led to the wrong root, and pins each to a sibling, where an accepted
// proof of the same tree contradicts one.
//
// The closer two leaves are, the lower their paths meet. So the accepted proofs just before and
// just after a suspect, in order of index, confirm every sibling of it that any accepted proof
// does. It's compared with only those two.

part proofs/batch_blame

import ./climbers { Ancestor, Climb, Climber, are_in_order, are_true, is_kept }
import ./collisions { paths_collide }
import ./hashing { Hash, same_hash, std_follows_fips }
import ./intake { Intake, Leaf, are_leaves, compare_ranks, two_leaves }
import ./levels { Level, parting_level }
import ./paths { Proof }
import ./siblings { WrongSibling, contradicts, disputes, first_wrong_sibling }
import ./stages { stage }

// A run of proofs that all led to the same wrong root, and the accepted proofs on either side of
// it.
pub data Mismatch { first: Leaf, last: Leaf, reached: Hash, before: Leaf?, after: Leaf? = none }

pub type Inquiry {
  pub readonly mismatches: List<Mismatch>,  // These are in the order that the proofs climbed in.
  ancestors: Branches,
}

// The witnesses' nodes, by place in the batch and level.
type Branches = Map<(Size, Int), Hash>

pub spec fn Mismatch.covers(self, leaf: Leaf) -> Bool {
  @first.rank() <= leaf.rank() <= @last.rank()
}

// Whether the proof's own path leads to the root of its tree.
pub spec fn leads_to_root(leaf: Leaf, proofs: [Proof], intake: Intake) -> Bool {
  leaf.at < proofs.size
    and leaf.tree < intake.roots.size
    and proofs[leaf.at].root() == intake.roots[leaf.tree]
}

// Whether the mismatches have just the proofs that don't, and each can be looked into.
pub spec fn Inquiry.is_about(self, proofs: [Proof], intake: Intake) -> Bool {
  (every j in 0..@mismatches.size {
    every i in 0..j { @mismatches[i].last.rank() < @mismatches[j].first.rank() }
  })
    and (every mismatch in @mismatches {
      mismatch.is_run_of(intake.leaves) and @explains(mismatch, proofs, intake)
    })
    and if std_follows_fips() {
      every leaf in intake.leaves {
        leads_to_root(leaf, proofs, intake) or any mismatch in @mismatches { mismatch.covers(leaf) }
      }
    }
}

pub spec fn Mismatch.is_run_of(self, leaves: [Leaf]) -> Bool {
  leaves.has(@first) and leaves.has(@last) and @first.rank() <= @last.rank()
}

pub spec fn Inquiry.explains(self, mismatch: Mismatch, proofs: [Proof], intake: Intake) -> Bool {
  opaque
  every leaf in intake.leaves {
    if mismatch.covers(leaf) { @can_blame(leaf, mismatch, proofs, intake) }
  }
}

// Whether this is a wrong root that the suspect leads to, and its witnesses are ready.
pub spec fn Inquiry.can_blame(
  self,
  suspect: Leaf,
  mismatch: Mismatch,
  proofs: [Proof],
  intake: Intake,
) -> Bool {
  suspect.is_of(proofs)
    and (not std_follows_fips()
      or (proofs[suspect.at].root() == mismatch.reached
        and not leads_to_root(suspect, proofs, intake)))
    and @can_examine(suspect, mismatch.before, proofs, intake)
    and @can_examine(suspect, mismatch.after, proofs, intake)
    and has_nearest_witnesses(suspect, mismatch, proofs, intake)
}

// Whether one of the witnesses is between the suspect and each accepted proof of its tree.
spec fn has_nearest_witnesses(
  suspect: Leaf,
  mismatch: Mismatch,
  proofs: [Proof],
  intake: Intake,
) -> Bool {
  opaque
  not std_follows_fips() or every leaf in intake.leaves {
    if leads_to_root(leaf, proofs, intake) and leaf.tree == suspect.tree {
      is_screened(leaf, suspect, mismatch)
    }
  }
}

spec fn is_screened(leaf: Leaf, suspect: Leaf, mismatch: Mismatch) -> Bool {
  (mismatch.before is some(before) and leaf.index <= before.index <= suspect.index)
    or (mismatch.after is some(after) and suspect.index <= after.index <= leaf.index)
}

spec fn Inquiry.can_examine(
  self,
  suspect: Leaf,
  witness: Leaf?,
  proofs: [Proof],
  intake: Intake,
) -> Bool {
  opaque
  leaf = witness else return true
  parting = parting_level(suspect.index, leaf.index)
  suspect.is_of(proofs)
    and leaf.is_of(proofs)
    and intake.leaves.has(leaf)
    and proofs[leaf.at].tree_size == proofs[suspect.at].tree_size
    and (not std_follows_fips() or leads_to_root(leaf, proofs, intake))
    and (parting < 0
      or (@ancestors.get((leaf.at, parting)) is some(hash)
        and stage(proofs[leaf.at], parting).is_at(hash)))
}

// Whether a proof that leads to its root contradicts the sibling that's blamed, if there is one.
pub spec fn is_fair(blamed: WrongSibling?, suspect: Leaf, proofs: [Proof], intake: Intake) -> Bool {
  opaque
  wrong = blamed else return true
  suspect.at < proofs.size and any witness in intake.leaves {
    witness.at == wrong.confirmed_by
      and leads_to_root(witness, proofs, intake)
      and contradicts(proofs[witness.at], proofs[suspect.at], wrong)
  }
}

// Whether no proof that leads to its root disputes a lower sibling than the one that's blamed, or
// any at all if none is, unless it holds a collision with another such proof.
pub spec fn is_lowest(
  blamed: WrongSibling?,
  suspect: Leaf,
  proofs: [Proof],
  intake: Intake,
) -> Bool {
  opaque
  every witness in intake.leaves {
    not leads_to_root(witness, proofs, intake)
      or heeds(blamed, suspect, witness, proofs)
      or any other in intake.leaves {
        leads_to_root(other, proofs, intake) and paths_collide(proofs[witness.at], proofs[other.at])
      }
  }
}

pub spec fn heeds(blamed: WrongSibling?, suspect: Leaf, witness: Leaf, proofs: [Proof]) -> Bool {
  opaque
  suspect.at < proofs.size and witness.at < proofs.size and every level in 0..64 {
    if disputes(proofs[witness.at], proofs[suspect.at], level) {
      blamed is some(wrong) and wrong.level <= level
    }
  }
}

pub fn Inquiry.new(proofs: [Proof], intake: Intake, climb: Climb) -> Inquiry {
  proved require intake.accounts_for(proofs) and climb.is_at(proofs, intake.leaves, 64)
  claim result.is_about(proofs, intake)

  mismatches = find_mismatches(climb.climbers, intake.roots)

  // For each witness, the highest level at which it parts from one of its suspects.
  var highest = Map<Size, Int>()
  for at, mismatch in mismatches {
    invariant every done in 0..at { are_wanted(mismatches[done], highest) }

    want_branches(edit highest, mismatch.before, mismatch.last)
    want_branches(edit highest, mismatch.after, mismatch.first)
  }

  inquiry = Inquiry {
    mismatches,
    ancestors: wanted_branches(climb.ancestors, highest, proof_only(proofs)),
  }

  proof inquiry.is_ready(highest, climb, proofs, intake)
  inquiry
}

inline fn want_branches(edit highest: Map<Size, Int>, witness: Leaf?, farthest: Leaf) {
  claim wants_branches(highest, witness, farthest)
  claim every at, level in old highest { highest.get(at) is some(needed) and level <= needed }

  Leaf { at, index, .. } = witness else return
  level = levels.find_parting(index, farthest.index) else return
  highest[at] = max(level, highest.get(at) else 0)
}

fn wanted_branches(
  kept: [List<Ancestor>],
  highest: Map<Size, Int>,
  proofs: ProofOnly<List<Proof>>,
) -> Branches {
  proved require are_true(kept, proofs)
  claim has_wanted(result, kept, highest, proofs)

  var branches = Branches()
  for number, piece in kept {
    invariant are_nodes_of(branches, proofs)

    for place, Ancestor { at, level, hash } in piece {
      invariant are_nodes_of(branches, proofs) and has_wanted_of(branches, piece[..place], highest)
      invariant every done in 0..number { has_wanted_of(branches, kept[done], highest) }

      if highest.get(at) is some(needed) and level <= needed { branches[(at, level)] = hash }
    }
  }

  branches
}

fn find_mismatches(row: [Climber], roots: [Hash]) -> List<Mismatch> {
  proved require have_trees(row, roots)
  claim are_mismatches(result, row, roots)

  var mismatches = List<Mismatch>()
  var latest: Leaf? = none  // The latest accepted proof of this tree.
  var waiting: Size = 0     // Where the tree's mismatches since then start.
  spec var numbers = range_list(0, 0)
  for at, Climber { first, last, node } in row {
    invariant numbers == wrong_ones(row, roots, at)
      and waiting <= numbers.size
      and numbers.size == mismatches.size
    invariant at == 0
      or at == row.size
      or latest == last_of(
        row,
        if is_accepted(row, roots, at - 1) { at - 1 } else { witness_before(row, roots, at - 1) },
      )
    invariant at > 0 or latest is none
    invariant every k in 0..waiting { mismatches[k] == mismatch_of(row, roots, numbers[k]) }
    invariant every k in waiting..numbers.size {
      mismatches[k] == Mismatch { ..mismatch_of(row, roots, numbers[k]), after: none }
        and witness_after(row, roots, numbers[k]) == witness_after(row, roots, at - 1)
    }

    if at > 0 and row[at - 1].first.tree != first.tree {
      (latest, waiting) = (none, mismatches.size)
    }

    if same_hash(node, roots[first.tree]) {
      set_after(edit mismatches, waiting, first)
      (latest, waiting) = (last, mismatches.size)
    } else {
      mismatches.push(Mismatch { first, last, reached: node, before: latest })
      spec numbers = numbers + [at]
    }
  }

  mismatches
}

inline fn set_after(edit mismatches: [Mismatch], from: Size, witness: Leaf) {
  require from <= mismatches.size
  claim every k in 0..mismatches.size {
    mismatches[k]
      == if k < from {
        (old mismatches)[k]
      } else {
        Mismatch { ..(old mismatches)[k], after: witness }
      }
  }

  for k in from..mismatches.size { mismatches[k].after = witness }
}

// Returns the lowest sibling that either witness contradicts, in one of a mismatch's proofs.
pub fn Inquiry.blame(
  self,
  proofs: [Proof],
  suspect: Leaf,
  mismatch: Mismatch,
  intake: ProofOnly<Intake>,
) -> WrongSibling? {
  proved require @can_blame(suspect, mismatch, proofs, intake)
  proved require are_leaves(proofs, intake.leaves) and intake.leaves.has(suspect)
  claim if std_follows_fips() { is_fair(result, suspect, proofs, intake) }
  claim if std_follows_fips() { is_lowest(result, suspect, proofs, intake) }

  later = @examine(proofs, suspect, mismatch.after, intake)
  earlier = @examine(proofs, suspect, mismatch.before, intake)
  blamed = lower_of(earlier, later)
  proof if std_follows_fips() {
    @two_witnesses_are_enough(earlier, later, suspect, mismatch, proofs, intake)
  }

  blamed
}

inline fn lower_of(earlier: WrongSibling?, later: WrongSibling?) -> WrongSibling? {
  first = earlier else return later
  if later is some(wrong) and wrong.level < first.level { wrong } else { first }
}

fn Inquiry.examine(
  self,
  proofs: [Proof],
  suspect: Leaf,
  witness: Leaf?,
  intake: ProofOnly<Intake>,
) -> WrongSibling? {
  proved require @can_examine(suspect, witness, proofs, intake)
  claim if std_follows_fips() { is_fair(result, suspect, proofs, intake) }
  claim if std_follows_fips() and witness is some(leaf) { heeds(result, suspect, leaf, proofs) }

  proof unfold @can_examine(suspect, witness, proofs, intake)
  Leaf { at, index, .. } = try witness
  branch = if levels.find_parting(suspect.index, index) is some(level) {
    @ancestors[(at, level)]
  } else {
    proofs[at].leaf_hash
  }

  proof branch_is_at_parting(branch, proofs[at], proofs[suspect.at])
  first_wrong_sibling(proofs[suspect.at], proofs[at], branch, at)
}
