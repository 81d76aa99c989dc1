// Pins each root mismatch to a sibling, where an accepted proof contradicts one.
//
// Proofs are added in order of index. The closer two leaves are, the lower their paths meet, so
// the accepted proofs just before and just after a suspect confirm every sibling of it that any
// accepted proof does. It's compared with only those two.

import ./hashing { Hash }
import ./paths { Proof }
import ./roots { Roots, root_for }
import ./siblings { WrongSibling, contradicts, first_wrong_sibling }

// A proof is named by its place in the batch.
pub type Inquiry {
  witnesses: Map<u64, Witness>,    // The latest accepted proof of each tree size.
  suspects: Map<u64, List<Size>>,  // The mismatches of that size that have come since.
  pub readonly findings: Findings,
}

type Witness { at: Size, ancestors: List<Hash> }

pub type Findings = Map<Size, WrongSibling>

pub fn Inquiry.new() -> Inquiry {
  Inquiry { witnesses: Map(), suspects: Map(), findings: Map() }
}

// Adds a proof that was accepted, with the nodes that it climbed through.
pub fn Inquiry.add_witness(
  edit self,
  proofs: [Proof],
  roots: ProofOnly<Roots>,
  at: Size,
  take ancestors: List<Hash>,
) {
  proved require @is_sound(proofs, roots)
  proved require is_accepted(proofs, roots, at) and proofs[at].has_ancestors(ancestors)
  claim @is_sound(proofs, roots)

  tree_size = proofs[at].tree_size
  witness = Witness { at, ancestors }
  if @suspects.swap_remove(tree_size) is some(waiting) {
    for suspect in waiting {
      invariant are_sound(@findings, proofs, roots)

      examine(edit @findings, proofs, roots, suspect, witness)
    }
  }

  @witnesses[tree_size] = witness
}

// Adds a proof that led to the wrong root.
pub fn Inquiry.add_suspect(edit self, proofs: [Proof], roots: ProofOnly<Roots>, at: Size) {
  proved require @is_sound(proofs, roots) and is_mismatch(proofs, roots, at)
  claim @is_sound(proofs, roots)

  tree_size = proofs[at].tree_size
  if @witnesses.get(tree_size) is some(witness) {
    examine(edit @findings, proofs, roots, at, witness)
  }

  @suspects.get_or_insert(tree_size, []).push(at)
}

// Records the sibling that the witness contradicts, unless one as low has been found already.
fn examine(
  edit findings: Findings,
  proofs: [Proof],
  roots: ProofOnly<Roots>,
  suspect: Size,
  witness: Witness,
) {
  proved require are_sound(findings, proofs, roots) and is_mismatch(proofs, roots, suspect)
  proved require witness.is_sound(proofs, roots, proofs[suspect].tree_size)
  claim are_sound(findings, proofs, roots)

  wrong = first_wrong_sibling(proofs[suspect], proofs[witness.at], witness.ancestors, witness.at)
    else return
  if findings.get(suspect) is some(earlier) and earlier.level <= wrong.level { return }
  findings[suspect] = wrong
}

pub spec fn is_accepted(proofs: [Proof], roots: Roots, at: Int) -> Bool {
  0 <= at < proofs.size
    and proofs[at].is_well_formed()
    and root_for(proofs[at], roots) is some(root)
    and root == proofs[at].root()
}

pub spec fn is_mismatch(proofs: [Proof], roots: Roots, at: Int) -> Bool {
  0 <= at < proofs.size
    and proofs[at].is_well_formed()
    and root_for(proofs[at], roots) is some(root)
    and root != proofs[at].root()
}

pub spec fn are_sound(findings: Findings, proofs: [Proof], roots: Roots) -> Bool {
  every at, wrong in findings {
    is_mismatch(proofs, roots, at)
      and is_accepted(proofs, roots, wrong.confirmed_by)
      and contradicts(proofs[wrong.confirmed_by], proofs[at], wrong)
  }
}

spec fn Witness.is_sound(self, proofs: [Proof], roots: Roots, tree_size: u64) -> Bool {
  is_accepted(proofs, roots, @at)
    and proofs[@at].tree_size == tree_size
    and proofs[@at].has_ancestors(@ancestors)
}

pub spec fn Inquiry.is_sound(self, proofs: [Proof], roots: Roots) -> Bool {
  are_sound(@findings, proofs, roots)
    and (every tree_size, witness in @witnesses { witness.is_sound(proofs, roots, tree_size) })
    and every tree_size, waiting in @suspects {
      every at in waiting {
        is_mismatch(proofs, roots, at) and proofs[at].tree_size == tree_size
      }
    }
}
