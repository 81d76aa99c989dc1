// Checks a batch of proofs.

import parallel
import ./climbing
import ./inquiry { Inquiry, Mismatch }
import ./intake { Intake, Leaf }
import ./paths { Proof }
import ./siblings { WrongSibling, contradicts }
import ./verdicts { Verdict }

// What a batch shows about one of its proofs. The verdict is the one that the proof gets alone. A
// root mismatch also names a sibling, if an accepted proof in the batch contradicts one.
pub data Outcome { verdict: Verdict, wrong_sibling: WrongSibling? }

Outcome is Shown {
  fn text(self) -> Text {
    wrong = @wrong_sibling else return "{@verdict}"
    "sibling {wrong.position} disagrees with a node that proof {wrong.confirmed_by} confirmed"
  }
}

// Whether each sibling that's blamed is in a failed proof, and is contradicted by an accepted one.
pub spec fn blames_fairly(outcomes: [Outcome], proofs: [Proof]) -> Bool {
  outcomes.size == proofs.size and every at, outcome in outcomes {
    if outcome.wrong_sibling is some(wrong) {
      outcome.verdict is :root_mismatch(_)
        and wrong.confirmed_by < proofs.size
        and outcomes[wrong.confirmed_by].verdict is :included
        and contradicts(proofs[wrong.confirmed_by], proofs[at], wrong)
    }
  }
}

// Returns every proof's outcome. `group_size` is how many may climb together from their leaves.
pub fn check(proofs: [Proof], intake: Intake, group_size: climbing.GroupSize) -> List<Outcome> {
  // A proof is included unless it was refused or turns out to be in a mismatch.
  var (inquiry, outcomes) = parallel.both_complete(
    () => Inquiry.new(proofs, intake, climbing.climb(proofs, intake.leaves, group_size)),
    () => List.filled(proofs.size, Outcome { verdict: :included, wrong_sibling: none }),
  )

  for refusal in intake.refusals { outcomes[refusal.at].verdict = refusal.verdict }
  for mismatch in inquiry.mismatches {
    if mismatch.first == mismatch.last {
      outcomes[mismatch.first.at] = rejection(proofs, mismatch.first, mismatch, inquiry, intake)
    }
  }

  // A longer run only knows its two ends, so the proofs in it have to be searched for.
  runs = inquiry.mismatches.filter(mismatch => mismatch.first != mismatch.last)
  if runs.is_empty() { return outcomes }
  for leaf in intake.leaves {
    if run_with(leaf, runs) is some(run) {
      outcomes[leaf.at] = rejection(proofs, leaf, run, inquiry, intake)
    }
  }

  outcomes
}

fn run_with(leaf: Leaf, runs: [Mismatch]) -> Mismatch? {
  run = try runs.get(runs.partition_point(each => each.last < leaf))
  if run.first <= leaf { run } else { none }
}

fn rejection(
  proofs: [Proof],
  leaf: Leaf,
  mismatch: Mismatch,
  inquiry: Inquiry,
  intake: Intake,
) -> Outcome {
  Outcome {
    verdict: :root_mismatch(mismatch.reached),
    wrong_sibling: inquiry.blame(proofs, leaf, mismatch, proof_only(intake)),
  }
}
