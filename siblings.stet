// Compares one proof's siblings with the nodes that another proof of the same tree has.

import ./collisions { share_parent }
import ./hashing { Hash, same_hash }
import ./levels { Level, has_sibling, height, is_right_child }
import ./paths { Proof }
import ./verdicts { shape_fault }

// A sibling that disagrees with a node that an accepted proof confirmed.
pub data WrongSibling {
  position: Size,      // Where it is in the proof's path.
  level: Level,        // How far it is above the leaves.
  expected: Hash,      // The hash that was confirmed for it.
  confirmed_by: Size,  // Where the accepted proof is in the batch.
}

// Whether `suspect` has one hash for the node that `wrong` names, and `witness` has another. The
// witness either has that node as a sibling too, or climbs through it.
pub spec fn contradicts(witness: Proof, suspect: Proof, wrong: WrongSibling) -> Bool {
  level = wrong.level
  witness.is_well_formed()
    and suspect.is_well_formed()
    and witness.tree_size == suspect.tree_size
    and has_sibling(suspect.index, suspect.tree_size, level)
    and wrong.position == suspect.siblings_below(level)
    and suspect.path.get(wrong.position) is some(given)
    and given != wrong.expected
    and if witness.index >> level == suspect.index >> level {
      witness.path.get(witness.siblings_below(level)) == wrong.expected
    } else {
      witness.index >> level == (suspect.index >> level) ^ 1
        and wrong.expected == witness.ancestor(level)
    }
}

// The same, for the suspect's sibling at a level, whatever the witness's hash for it is.
pub spec fn disputes(witness: Proof, suspect: Proof, level: Level) -> Bool {
  opaque
  side = not is_right_child(suspect.index, level)
  share_parent(suspect, witness, level) and witness.child(level, side) != suspect.child(level, side)
}

pub proof fn contradicting_disputes(witness: Proof, suspect: Proof, wrong: WrongSibling) {
  claim if contradicts(witness, suspect, wrong) { disputes(witness, suspect, wrong.level) }

  if contradicts(witness, suspect, wrong) { disputed_when(witness, suspect, wrong.level) }
}

proof fn disputed_when(witness: Proof, suspect: Proof, level: Level) {
  require witness.is_well_formed()
    and suspect.is_well_formed()
    and witness.tree_size == suspect.tree_size

  spec given = suspect.path.get(suspect.siblings_below(level))
  claim disputes(witness, suspect, level)
    == (has_sibling(suspect.index, suspect.tree_size, level)
      and if witness.index >> level == suspect.index >> level {
        witness.path.get(witness.siblings_below(level)) != given
      } else {
        witness.index >> level == (suspect.index >> level) ^ 1
          and given is some(hash)
          and witness.ancestor(level) != hash
      })

  levels.siblings_are_at_parting(suspect.index, witness.index, level)
  levels.meet_above_parting(suspect.index, witness.index, level)
  levels.parent_position(suspect.index, level)
  levels.parent_position(witness.index, level)
  unfold disputes(witness, suspect, level)
  if share_parent(suspect, witness, level) { suspect.has_sibling_in_path(level) }
}

pub spec fn is_branch(branch: Hash, witness: Proof, suspect: Proof) -> Bool {
  require witness.is_well_formed()

  every level in 0..64 {
    if witness.index >> level == (suspect.index >> level) ^ 1 { branch == witness.ancestor(level) }
  }
}

// Returns the lowest of the suspect's siblings that the witness has another hash for. `branch` is
// the node that the witness climbs through just before their paths meet.
pub fn first_wrong_sibling(
  suspect: Proof,
  witness: Proof,
  branch: Hash,
  confirmed_by: Size,
) -> WrongSibling? {
  require suspect.tree_size == witness.tree_size
  require shape_fault(suspect) is none, shape_fault(witness) is none
  claim if result is some(wrong) and is_branch(branch, witness, suspect) {
    wrong.confirmed_by == confirmed_by and contradicts(witness, suspect, wrong)
  }

  claim if is_branch(branch, witness, suspect) {
    every level in 0..64 {
      if disputes(witness, suspect, level) { result is some(wrong) and wrong.level <= level }
    }
  }

  var position = 0, witness_position = 0
  for level in 0..height(suspect.tree_size) {
    invariant position == suspect.siblings_below(level)
    invariant witness_position == witness.siblings_below(level)

    proof disputed_when(witness, suspect, level)
    proof suspect.climbing_step(level)
    proof witness.climbing_step(level)
    if has_sibling(suspect.index, suspect.tree_size, level) {
      confirmed: Hash? = if witness.index >> level == suspect.index >> level {
        witness.path[witness_position]  // The two paths have already met.
      } else if witness.index >> level == (suspect.index >> level) ^ 1 {
        branch  // They meet just above this level.
      } else {
        none
      }

      if confirmed is some(expected) and not same_hash(suspect.path[position], expected) {
        return WrongSibling { position, level, expected, confirmed_by }
      }

      position += 1
    }

    if has_sibling(witness.index, witness.tree_size, level) { witness_position += 1 }
  }

  prove every level in height(suspect.tree_size)..64 { not disputes(witness, suspect, level) } by {
    levels.no_sibling_above_root(suspect.index, suspect.tree_size, level)
  }

  none
}
