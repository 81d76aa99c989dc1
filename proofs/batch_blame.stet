// Why the mismatches are the right ones, and why a witness's branch has always been kept.

part of batch_blame

spec fn have_trees(row: [Climber], roots: [Hash]) -> Bool {
  every climber in row { climber.first.tree < roots.size }
}

spec fn is_accepted(row: [Climber], roots: [Hash], at: Int) -> Bool {
  0 <= at < row.size
    and row[at].first.tree < roots.size
    and row[at].node == roots[row[at].first.tree]
}

// The number of the nearest accepted climber of the same tree before this one, or -1.
spec fn witness_before(row: [Climber], roots: [Hash], at: Int) -> Int {
  claim result == -1
    or (result < at < row.size
      and is_accepted(row, roots, result)
      and row[result].first.tree == row[at].first.tree)
  decreases max(at, 0)

  if not (0 < at < row.size) or row[at - 1].first.tree != row[at].first.tree { return -1 }
  if is_accepted(row, roots, at - 1) { at - 1 } else { witness_before(row, roots, at - 1) }
}

// The same, after it.
spec fn witness_after(row: [Climber], roots: [Hash], at: Int) -> Int {
  claim result == -1
    or (0 <= at < result
      and is_accepted(row, roots, result)
      and row[result].first.tree == row[at].first.tree)
  decreases max(row.size - at, 0)

  if not (0 <= at < row.size - 1) or row[at + 1].first.tree != row[at].first.tree { return -1 }
  if is_accepted(row, roots, at + 1) { at + 1 } else { witness_after(row, roots, at + 1) }
}

spec fn first_of(row: [Climber], at: Int) -> Leaf? {
  if 0 <= at < row.size { row[at].first } else { none }
}

spec fn last_of(row: [Climber], at: Int) -> Leaf? {
  if 0 <= at < row.size { row[at].last } else { none }
}

spec fn mismatch_of(row: [Climber], roots: [Hash], at: Int) -> Mismatch {
  require 0 <= at < row.size

  Mismatch {
    first: row[at].first,
    last: row[at].last,
    reached: row[at].node,
    before: last_of(row, witness_before(row, roots, at)),
    after: first_of(row, witness_after(row, roots, at)),
  }
}

// The numbers of the climbers that aren't accepted, among the first `count`.
spec fn wrong_ones(row: [Climber], roots: [Hash], count: Int) -> [Int] {
  claim every at in result { 0 <= at < count and not is_accepted(row, roots, at) }
  decreases max(count, 0)

  if count <= 0 { return [] }
  earlier = wrong_ones(row, roots, count - 1)
  if is_accepted(row, roots, count - 1) { earlier } else { earlier + [count - 1] }
}

proof fn wrong_ones_are_in_order(row: [Climber], roots: [Hash], count: Int) {
  spec numbers = wrong_ones(row, roots, count)
  claim every j in 0..numbers.size {
    every i in 0..j { numbers[i] < numbers[j] }
  }

  claim every at in 0..count { is_accepted(row, roots, at) or numbers.has(at) }

  decreases max(count, 0)

  if count > 0 { wrong_ones_are_in_order(row, roots, count - 1) }
}

spec fn are_mismatches(mismatches: [Mismatch], row: [Climber], roots: [Hash]) -> Bool {
  numbers = wrong_ones(row, roots, row.size)
  mismatches.size == numbers.size
    and every k in 0..numbers.size { mismatches[k] == mismatch_of(row, roots, numbers[k]) }
}

spec fn wants_branches(highest: Map<Size, Int>, witness: Leaf?, farthest: Leaf) -> Bool {
  leaf = witness else return true
  leaf.index == farthest.index
    or (highest.get(leaf.at) is some(needed)
      and parting_level(leaf.index, farthest.index) <= needed)
}

spec fn are_wanted(mismatch: Mismatch, highest: Map<Size, Int>) -> Bool {
  wants_branches(highest, mismatch.before, mismatch.last)
    and wants_branches(highest, mismatch.after, mismatch.first)
}

spec fn are_nodes_of(branches: Branches, proofs: [Proof]) -> Bool {
  every key, hash in branches {
    key.0 < proofs.size and stage(proofs[key.0], key.1).is_at(hash)
  }
}

spec fn has_wanted_of(branches: Branches, piece: [Ancestor], highest: Map<Size, Int>) -> Bool {
  every ancestor in piece {
    if highest.get(ancestor.at) is some(needed) and ancestor.level <= needed {
      branches.has((ancestor.at, ancestor.level))
    }
  }
}

spec fn has_wanted(
  branches: Branches,
  kept: [List<Ancestor>],
  highest: Map<Size, Int>,
  proofs: [Proof],
) -> Bool {
  opaque
  are_nodes_of(branches, proofs) and every piece in kept { has_wanted_of(branches, piece, highest) }
}

proof fn has_one_wanted(
  branches: Branches,
  kept: [List<Ancestor>],
  highest: Map<Size, Int>,
  proofs: [Proof],
  at: Size,
  level: Level,
) {
  require has_wanted(branches, kept, highest, proofs) and is_kept(kept, at, level)
  require highest.get(at) is some(needed) and level <= needed
  claim at < proofs.size
    and branches.get((at, level)) is some(hash)
    and stage(proofs[at], level).is_at(hash)
}

// What's known once a batch has climbed.
spec fn has_climbed(climb: Climb, proofs: [Proof], intake: Intake) -> Bool {
  opaque
  are_leaves(proofs, intake.leaves)
    and (every leaf in intake.leaves { leaf.tree < intake.roots.size })
    and climb.is_at(proofs, intake.leaves, 64)
}

proof fn has_run(climb: Climb, proofs: [Proof], intake: Intake, at: Int) {
  require has_climbed(climb, proofs, intake) and 0 <= at < climb.climbers.size

  spec climber = climb.climbers[at]
  claim are_leaves(proofs, intake.leaves) and are_in_order(climb.climbers)
  claim climber.is_run_of(intake.leaves)
    and climber.has_branches(intake.leaves, climb.ancestors, 64)
}

// A climber's node is the root that each proof of its run leads to.
proof fn has_root(climb: Climb, proofs: [Proof], intake: Intake, at: Int, leaf: Leaf) {
  require has_climbed(climb, proofs, intake) and 0 <= at < climb.climbers.size
  require intake.leaves.has(leaf) and climb.climbers[at].covers(leaf)

  spec climber = climb.climbers[at]
  claim leaf.is_of(proofs)
    and leaf.tree == climber.first.tree
    and climber.first.index <= leaf.index <= climber.last.index
  claim if std_follows_fips() {
    proofs[leaf.at].root() == climber.node
      and leads_to_root(leaf, proofs, intake) == is_accepted(climb.climbers, intake.roots, at)
  }

  climbers.is_between(climber.first, leaf, climber.last)
  stages.ends_at_root(proofs[leaf.at], climber.node)
}

proof fn Inquiry.has_witness_before(
  self,
  highest: Map<Size, Int>,
  climb: Climb,
  proofs: [Proof],
  intake: Intake,
  at: Int,
  suspect: Leaf,
) {
  spec row = climb.climbers
  spec number = witness_before(row, intake.roots, at)

  require has_climbed(climb, proofs, intake)
    and has_wanted(@ancestors, climb.ancestors, highest, proofs)
  require 0 <= at < row.size and intake.leaves.has(suspect) and row[at].covers(suspect)
  require wants_branches(highest, last_of(row, number), row[at].last)

  claim @can_examine(suspect, last_of(row, number), proofs, intake)

  if number >= 0 {
    witness = row[number].last
    has_run(climb, proofs, intake, number)
    has_root(climb, proofs, intake, at, suspect)
    has_root(climb, proofs, intake, number, witness)
    two_leaves(proofs, intake.leaves, witness, suspect)
    climbers.one_precedes(row, number, at)
    compare_ranks(witness, suspect)
    levels.meet_above_parting(witness.index, suspect.index, 0)
    if witness.index < suspect.index {
      levels.parting_is_nearer(witness.index, suspect.index, row[at].last.index)
      has_one_wanted(
        @ancestors,
        climb.ancestors,
        highest,
        proofs,
        witness.at,
        parting_level(witness.index, suspect.index),
      )
    }
  }
}

proof fn Inquiry.has_witness_after(
  self,
  highest: Map<Size, Int>,
  climb: Climb,
  proofs: [Proof],
  intake: Intake,
  at: Int,
  suspect: Leaf,
) {
  spec row = climb.climbers
  spec number = witness_after(row, intake.roots, at)

  require has_climbed(climb, proofs, intake)
    and has_wanted(@ancestors, climb.ancestors, highest, proofs)
  require 0 <= at < row.size and intake.leaves.has(suspect) and row[at].covers(suspect)
  require wants_branches(highest, first_of(row, number), row[at].first)

  claim @can_examine(suspect, first_of(row, number), proofs, intake)

  if number >= 0 {
    witness = row[number].first
    has_run(climb, proofs, intake, number)
    has_root(climb, proofs, intake, at, suspect)
    has_root(climb, proofs, intake, number, witness)
    two_leaves(proofs, intake.leaves, witness, suspect)
    climbers.one_precedes(row, at, number)
    compare_ranks(witness, suspect)
    levels.meet_above_parting(witness.index, suspect.index, 0)
    if suspect.index < witness.index {
      levels.parting_is_nearer(row[at].first.index, suspect.index, witness.index)
      has_one_wanted(
        @ancestors,
        climb.ancestors,
        highest,
        proofs,
        witness.at,
        parting_level(witness.index, suspect.index),
      )
    }
  }
}

// No accepted climber of the same tree is nearer than the witness on its side.
proof fn none_is_nearer(climb: Climb, proofs: [Proof], intake: Intake, at: Int, other: Int) {
  spec row = climb.climbers

  require has_climbed(climb, proofs, intake) and 0 <= at < row.size
  require is_accepted(row, intake.roots, other) and row[other].first.tree == row[at].first.tree

  claim if other < at { other <= witness_before(row, intake.roots, at) }
  claim if other > at { at < witness_after(row, intake.roots, at) <= other }

  decreases max(at - other, other - at)

  if other != at {
    next = if other < at { at - 1 } else { at + 1 }
    none_is_nearer(climb, proofs, intake, next, other)
  }
}

proof fn trees_are_in_order(climb: Climb, proofs: [Proof], intake: Intake, i: Int, j: Int) {
  spec row = climb.climbers

  require has_climbed(climb, proofs, intake) and 0 <= i <= j < row.size

  claim row[i].first.tree <= row[j].first.tree
  claim if i < j and row[i].first.tree == row[j].first.tree {
    row[i].first.index <= row[i].last.index <= row[j].first.index <= row[j].last.index
  }

  has_run(climb, proofs, intake, i)
  has_run(climb, proofs, intake, j)
}

proof fn witnesses_are_nearest(
  climb: Climb,
  proofs: [Proof],
  intake: Intake,
  at: Int,
  suspect: Leaf,
) {
  spec row = climb.climbers

  require has_climbed(climb, proofs, intake)
    and 0 <= at < row.size
    and not is_accepted(row, intake.roots, at)
  require intake.leaves.has(suspect) and row[at].covers(suspect)

  claim has_nearest_witnesses(suspect, mismatch_of(row, intake.roots, at), proofs, intake)

  has_root(climb, proofs, intake, at, suspect)
  prove every leaf in intake.leaves {
    if std_follows_fips() and leads_to_root(leaf, proofs, intake) and leaf.tree == suspect.tree {
      is_screened(leaf, suspect, mismatch_of(row, intake.roots, at))
    }
  } by {
    other = climbers.number_of(row, intake.leaves, leaf)
    has_root(climb, proofs, intake, other, leaf)
    none_is_nearer(climb, proofs, intake, at, other)
    if other < at {
      trees_are_in_order(climb, proofs, intake, other, witness_before(row, intake.roots, at))
      trees_are_in_order(climb, proofs, intake, witness_before(row, intake.roots, at), at)
    } else {
      trees_are_in_order(climb, proofs, intake, at, witness_after(row, intake.roots, at))
      trees_are_in_order(climb, proofs, intake, witness_after(row, intake.roots, at), other)
    }
  }
}

proof fn Inquiry.explains_one(
  self,
  highest: Map<Size, Int>,
  climb: Climb,
  proofs: [Proof],
  intake: Intake,
  at: Int,
) {
  require has_climbed(climb, proofs, intake)
    and has_wanted(@ancestors, climb.ancestors, highest, proofs)
  require 0 <= at < climb.climbers.size and not is_accepted(climb.climbers, intake.roots, at)

  spec mismatch = mismatch_of(climb.climbers, intake.roots, at)

  require are_wanted(mismatch, highest)

  claim mismatch.is_run_of(intake.leaves) and @explains(mismatch, proofs, intake)

  prove every leaf in intake.leaves {
    if mismatch.covers(leaf) { @can_blame(leaf, mismatch, proofs, intake) }
  } by {
    has_root(climb, proofs, intake, at, leaf)
    @has_witness_before(highest, climb, proofs, intake, at, leaf)
    @has_witness_after(highest, climb, proofs, intake, at, leaf)
    witnesses_are_nearest(climb, proofs, intake, at, leaf)
  }
}

proof fn Inquiry.is_ready(
  self,
  highest: Map<Size, Int>,
  climb: Climb,
  proofs: [Proof],
  intake: Intake,
) {
  require has_climbed(climb, proofs, intake)
    and has_wanted(@ancestors, climb.ancestors, highest, proofs)
  require are_mismatches(@mismatches, climb.climbers, intake.roots)
  require every mismatch in @mismatches { are_wanted(mismatch, highest) }
  claim @is_about(proofs, intake)

  row = climb.climbers
  numbers = wrong_ones(row, intake.roots, row.size)
  wrong_ones_are_in_order(row, intake.roots, row.size)

  prove every j in 0..@mismatches.size {
    every i in 0..j { @mismatches[i].last.rank() < @mismatches[j].first.rank() }
  }

  prove every k in 0..@mismatches.size {
    @mismatches[k].is_run_of(intake.leaves) and @explains(@mismatches[k], proofs, intake)
  } by {
    @explains_one(highest, climb, proofs, intake, numbers[k])
  }

  if std_follows_fips() {
    prove every leaf in intake.leaves {
      leads_to_root(leaf, proofs, intake) or any mismatch in @mismatches { mismatch.covers(leaf) }
    } by {
      at = climbers.number_of(row, intake.leaves, leaf)
      has_root(climb, proofs, intake, at, leaf)
    }
  }
}

proof fn branch_is_at_parting(branch: Hash, witness: Proof, suspect: Proof) {
  spec parting = parting_level(suspect.index, witness.index)

  require witness.is_well_formed() and (parting < 0 or stage(witness, parting).is_at(branch))

  claim if std_follows_fips() { siblings.is_branch(branch, witness, suspect) }

  prove every level in 0..64 {
    if witness.index >> level == (suspect.index >> level) ^ 1 { level == parting }
  } by {
    levels.siblings_are_at_parting(suspect.index, witness.index, level)
  }
}

// A nearer witness has an opinion on each sibling that a farther one has, and it's the same one.
proof fn nearer_witness_agrees(far: Proof, near: Proof, suspect: Proof, level: Level) {
  require disputes(far, suspect, level)
    and near.is_well_formed()
    and near.tree_size == far.tree_size
  require far.index <= near.index <= suspect.index or suspect.index <= near.index <= far.index
  require far.root() == near.root()
  claim disputes(near, suspect, level) or paths_collide(far, near)

  unfold disputes(far, suspect, level)
  levels.parting_is_nearer(min(far.index, suspect.index), near.index, max(far.index, suspect.index))
  levels.same_parent(suspect.index, far.index, far.tree_size, level)
  collisions.disagreeing_needs_a_collision(
    far,
    near,
    level,
    not levels.is_right_child(suspect.index, level),
  )
}

proof fn Inquiry.is_heeded(
  self,
  blamed: WrongSibling?,
  suspect: Leaf,
  far: Leaf,
  near: Leaf,
  proofs: [Proof],
  intake: Intake,
) {
  require std_follows_fips() and are_leaves(proofs, intake.leaves) and intake.leaves.has(far)
  require leads_to_root(far, proofs, intake) and @can_examine(suspect, near, proofs, intake)
  require far.index <= near.index <= suspect.index or suspect.index <= near.index <= far.index
  require heeds(blamed, suspect, near, proofs)
  claim intake.leaves.has(near) and leads_to_root(near, proofs, intake)
  claim heeds(blamed, suspect, far, proofs) or paths_collide(proofs[far.at], proofs[near.at])

  two_leaves(proofs, intake.leaves, far, near)
  prove every level in 0..64 {
    if disputes(proofs[far.at], proofs[suspect.at], level) {
      disputes(proofs[near.at], proofs[suspect.at], level)
        or paths_collide(proofs[far.at], proofs[near.at])
    }
  } by {
    nearer_witness_agrees(proofs[far.at], proofs[near.at], proofs[suspect.at], level)
  }
}

proof fn Inquiry.two_witnesses_are_enough(
  self,
  earlier: WrongSibling?,
  later: WrongSibling?,
  suspect: Leaf,
  mismatch: Mismatch,
  proofs: [Proof],
  intake: Intake,
) {
  require std_follows_fips() and are_leaves(proofs, intake.leaves) and intake.leaves.has(suspect)
  require @can_blame(suspect, mismatch, proofs, intake)
  require if mismatch.before is some(leaf) { heeds(earlier, suspect, leaf, proofs) }
  require if mismatch.after is some(leaf) { heeds(later, suspect, leaf, proofs) }
  claim is_lowest(lower_of(earlier, later), suspect, proofs, intake)

  blamed = lower_of(earlier, later)
  prove every far in intake.leaves {
    if leads_to_root(far, proofs, intake) and not heeds(blamed, suspect, far, proofs) {
      any other in intake.leaves {
        leads_to_root(other, proofs, intake) and paths_collide(proofs[far.at], proofs[other.at])
      }
    }
  } by {
    // One witness is between this proof and the suspect, and confirms all that it does.
    prove is_screened(far, suspect, mismatch)

    if mismatch.before is some(near) and far.index <= near.index <= suspect.index {
      @is_heeded(blamed, suspect, far, near, proofs, intake)
    }

    if mismatch.after is some(near) and suspect.index <= near.index <= far.index {
      @is_heeded(blamed, suspect, far, near, proofs, intake)
    }
  }
}
