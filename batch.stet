// Checks a batch of proofs.

import ./climbing { Climb, Leaf }
import ./inquiry { Inquiry, Mismatch }
import ./paths { Proof }
import ./roots { Roots }
import ./siblings { WrongSibling, contradicts }
import ./verdicts { Verdict, shape_fault }

// What a batch shows about one of its proofs. The verdict is the one that the proof gets alone. A
// root mismatch also names a sibling, if an accepted proof in the batch contradicts one.
pub data Outcome { verdict: Verdict, wrong_sibling: WrongSibling? }

Outcome is Shown {
  fn text(self) -> Text {
    wrong = @wrong_sibling else return "{@verdict}"
    "sibling {wrong.position} disagrees with a node that proof {wrong.confirmed_by} confirmed"
  }
}

// Whether each sibling that's blamed is in a failed proof, and is contradicted by an accepted one.
pub spec fn blames_fairly(outcomes: [Outcome], proofs: [Proof]) -> Bool {
  outcomes.size == proofs.size and every at, outcome in outcomes {
    if outcome.wrong_sibling is some(wrong) {
      outcome.verdict is :root_mismatch(_)
        and wrong.confirmed_by < proofs.size
        and outcomes[wrong.confirmed_by].verdict is :included
        and contradicts(proofs[wrong.confirmed_by], proofs[at], wrong)
    }
  }
}

// Returns the proofs that have to be hashed, which are the well-formed ones that have a root.
pub fn leaves_to_climb(proofs: [Proof], roots: Roots) -> List<Leaf> {
  var leaves = List<Leaf>()
  leaves.reserve_exact(proofs.size)
  for at, proof in proofs {
    if refusal(proof, roots) is none { leaves.push(Leaf { index: proof.index, at }) }
  }

  leaves
}

fn refusal(proof: Proof, roots: Roots) -> Verdict? {
  if shape_fault(proof) is some(fault) { return fault }
  if roots[proof.tree_size] is none { :missing_root } else { none }
}

pub fn outcomes(proofs: [Proof], roots: Roots, climb: Climb) -> List<Outcome> {
  // A proof that climbed is included unless it's in one of the mismatches.
  var found = proofs.map(proof => Outcome {
    verdict: refusal(proof, roots) else :included,
    wrong_sibling: none,
  })

  inquiry = Inquiry.new(climb, roots)
  for mismatch in inquiry.mismatches {
    if mismatch.first == mismatch.last {
      found[mismatch.first] = rejection(proofs, mismatch.first, mismatch, inquiry)
    }
  }

  // A longer run only knows its two ends, so the proofs in it have to be searched for.
  runs = inquiry.mismatches.filter(mismatch => mismatch.first != mismatch.last)
  if runs.is_empty() { return found }
  for at, edit outcome in found {
    if outcome.verdict is :included and run_with(proofs, at, runs) is some(run) {
      outcome = rejection(proofs, at, run, inquiry)
    }
  }

  found
}

fn run_with(proofs: [Proof], at: Size, runs: [Mismatch]) -> Mismatch? {
  rank = climbing.rank(proofs, at)
  run = try runs.get(runs.partition_point(each => climbing.rank(proofs, each.last) < rank))
  if climbing.rank(proofs, run.first) <= rank { run } else { none }
}

fn rejection(proofs: [Proof], at: Size, mismatch: Mismatch, inquiry: Inquiry) -> Outcome {
  Outcome {
    verdict: :root_mismatch(mismatch.reached),
    wrong_sibling: inquiry.blame(proofs, at, mismatch),
  }
}
