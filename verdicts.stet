// What's decided about a proof. It depends only on that proof and on the root for its tree size.

import ./hashing { Hash }
import ./levels
import ./paths { Proof }
import ./rfc9162 { audit_path_length }

pub type Verdict =
  | included
  | index_out_of_range
  | wrong_path_length(Size)  // This holds the length that the path should have.
  | missing_root
  | root_mismatch(Hash)  // This holds the root that the proof leads to.

Verdict is Shown {
  fn text(self) -> Text {
    match self {
      :included => "included"
      :index_out_of_range => "the index is outside the tree"
      :wrong_path_length(length) => "the path should have {length.with_noun("sibling")}"
      :missing_root => "no root is known for the tree size"
      :root_mismatch(_) => "the path doesn't lead to the known root"
    }
  }
}

// Whether this is the right verdict, where `root` is what the lookup has for the proof's tree size.
pub spec fn is_verdict_of(verdict: Verdict, proof: Proof, root: Hash?) -> Bool {
  match verdict {
    :included => proof.is_well_formed() and root is some(known) and known == proof.root()
    :index_out_of_range => proof.index >= proof.tree_size
    :wrong_path_length(length) => proof.index < proof.tree_size
      and length == audit_path_length(proof.index, proof.tree_size)
      and length != proof.path.size
    :missing_root => proof.is_well_formed() and root is none
    :root_mismatch(reached) => proof.is_well_formed()
      and reached == proof.root()
      and root is some(known)
      and known != reached
  }
}

// Returns the verdict on a proof that's wrong whatever its hashes and the root are.
pub fn shape_fault(proof: Proof) -> Verdict? {
  claim (result is none) == proof.is_well_formed()
  claim if result is some(verdict) { is_verdict_of(verdict, proof, none) }

  if proof.index >= proof.tree_size { return :index_out_of_range }
  length = levels.path_length(proof.index, proof.tree_size)
  if proof.path.size == length { none } else { :wrong_path_length(length) }
}

pub fn compare_roots(reached: Hash, known: Hash) -> Verdict {
  if reached == known { :included } else { :root_mismatch(reached) }
}
