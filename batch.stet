// Checks a batch of proofs.

part proofs/batch

import parallel
import ./climbing
import ./collisions { paths_collide }
import ./hashing { std_follows_fips }
import ./batch_blame { Inquiry, Mismatch, heeds, is_fair, is_lowest, leads_to_root }
import ./intake { Intake, Leaf, are_leaves }
import ./paths { Proof }
import ./siblings { WrongSibling, contradicts }
import ./splitting { GroupSize }
import ./verdicts { Verdict, is_verdict_of }

// What a batch shows about one of its proofs. The verdict is the one that the proof gets alone. A
// root mismatch also names a sibling, if an accepted proof in the batch contradicts one.
pub data Outcome { verdict: Verdict, wrong_sibling: WrongSibling? }

Outcome is Shown {
  fn text(self) -> Text {
    wrong = @wrong_sibling else return "{@verdict}"
    "sibling {wrong.position} disagrees with a node that proof {wrong.confirmed_by} confirmed"
  }
}

// Whether each sibling that's blamed is in a failed proof, and is contradicted by an accepted one.
pub spec fn blames_fairly(outcomes: [Outcome], proofs: [Proof]) -> Bool {
  outcomes.size == proofs.size and every at, outcome in outcomes {
    if outcome.wrong_sibling is some(wrong) {
      outcome.verdict is :root_mismatch(_)
        and wrong.confirmed_by < proofs.size
        and outcomes[wrong.confirmed_by].verdict is :included
        and contradicts(proofs[wrong.confirmed_by], proofs[at], wrong)
    }
  }
}

// Whether each sibling of a failed proof that an accepted proof contradicts is blamed, or else a
// lower one is. Only a collision between two of the accepted proofs can hide one.
pub spec fn blames_lowest(outcomes: [Outcome], proofs: [Proof]) -> Bool {
  outcomes.size == proofs.size and every at, outcome in outcomes {
    every wrong: WrongSibling {
      if outcome.verdict is :root_mismatch(_)
          and wrong.confirmed_by < proofs.size
          and outcomes[wrong.confirmed_by].verdict is :included
          and contradicts(proofs[wrong.confirmed_by], proofs[at], wrong) {
        (outcome.wrong_sibling is some(blamed) and blamed.level <= wrong.level)
          or any other in 0..proofs.size {
            outcomes[other].verdict is :included
              and paths_collide(proofs[wrong.confirmed_by], proofs[other])
          }
      }
    }
  }
}

// Whether this is the right outcome for a proof that had to climb.
spec fn is_outcome_of(outcome: Outcome, leaf: Leaf, proofs: [Proof], intake: Intake) -> Bool {
  opaque
  not std_follows_fips()
    or (leaf.at < proofs.size
      and if leads_to_root(leaf, proofs, intake) {
        outcome == accepted
      } else {
        outcome.verdict is :root_mismatch(reached)
          and reached == proofs[leaf.at].root()
          and is_fair(outcome.wrong_sibling, leaf, proofs, intake)
          and is_lowest(outcome.wrong_sibling, leaf, proofs, intake)
      })
}

const accepted = Outcome { verdict: :included, wrong_sibling: none }

// Returns every proof's outcome. `group_size` is how many may climb together from their leaves.
pub fn check(intake: Intake, group_size: GroupSize) -> List<Outcome> {
  spec proofs = intake.proofs
  claim result.size == proofs.size
  claim every refusal in intake.refusals {
    is_verdict_of(result[refusal.at].verdict, proofs[refusal.at], none)
  }

  claim if std_follows_fips() {
    every leaf in intake.leaves {
      is_verdict_of(result[leaf.at].verdict, proofs[leaf.at], intake.roots[leaf.tree])
    }
  }

  claim if std_follows_fips() {
    blames_fairly(result, proofs) and blames_lowest(result, proofs)
  }

  var outcomes = if intake.leaves.is_empty() {
    List.filled(intake.proofs.size, accepted)
  } else {
    climb_all(intake, group_size)
  }

  add_refusals(edit outcomes, intake.proofs, intake)
  proof are_right(outcomes, intake.proofs, intake)
  proof if std_follows_fips() { are_lowest(outcomes, intake.proofs, intake) }
  outcomes
}

// Returns the outcomes of the proofs that have to climb, and leaves the others as accepted.
fn climb_all(intake: Intake, group_size: GroupSize) -> List<Outcome> {
  spec proofs = intake.proofs
  claim result.size == proofs.size
  claim every leaf in intake.leaves {
    leaf.at < proofs.size and is_outcome_of(result[leaf.at], leaf, proofs, intake)
  }

  // A proof is included unless it turns out to be in a mismatch.
  var (inquiry, outcomes) = parallel.both_complete(
    () => inquire(intake, group_size),
    () => List.filled(intake.proofs.size, accepted),
  )

  reject_mismatches(edit outcomes, intake.proofs, intake, inquiry)
  outcomes
}

// This runs in parallel, so it can't have a `proved require`. The Intake's own claim does instead.
fn inquire(intake: Intake, group_size: GroupSize) -> Inquiry {
  claim result.is_about(intake.proofs, intake)

  Inquiry.new(intake.proofs, intake, climbing.climb(intake.proofs, intake.leaves, group_size))
}

fn add_refusals(edit outcomes: [Outcome], proofs: [Proof], intake: Intake) {
  proved require intake.accounts_for(proofs) and outcomes.size == proofs.size
  proved require every leaf in intake.leaves {
    leaf.at < proofs.size and is_outcome_of(outcomes[leaf.at], leaf, proofs, intake)
  }

  claim every leaf in intake.leaves { is_outcome_of(outcomes[leaf.at], leaf, proofs, intake) }
  claim every refusal in intake.refusals { is_refusal(outcomes[refusal.at], proofs[refusal.at]) }

  for refusal in intake.refusals {
    outcomes[refusal.at] = Outcome { verdict: refusal.verdict, wrong_sibling: none }
  }
}

// Gives each proof that's in a mismatch its verdict and its blame.
fn reject_mismatches(edit outcomes: [Outcome], proofs: [Proof], intake: Intake, inquiry: Inquiry) {
  proved require have_places(proofs, intake.leaves) and inquiry.is_about(proofs, intake)
  proved require outcomes.size == proofs.size and every outcome in outcomes { outcome == accepted }
  claim every leaf in intake.leaves {
    leaf.at < outcomes.size and is_outcome_of(outcomes[leaf.at], leaf, proofs, intake)
  }

  for at, mismatch in inquiry.mismatches {
    invariant every leaf in intake.leaves {
      is_outcome_of(outcomes[leaf.at], leaf, proofs, intake)
        or (outcomes[leaf.at] == accepted and not is_alone(leaf, inquiry.mismatches[..at]))
    }

    if mismatch.first == mismatch.last {
      reject(edit outcomes, mismatch.first, mismatch, proofs, intake, inquiry)
    }
  }

  // A longer run only knows its two ends, so the proofs in it have to be searched for.
  runs = inquiry.mismatches.filter(mismatch => mismatch.first != mismatch.last)
  prove every leaf in intake.leaves {
    is_outcome_of(outcomes[leaf.at], leaf, proofs, intake) or any run in runs { run.covers(leaf) }
  } by {
    is_accepted_or_in_a_run(outcomes[leaf.at], leaf, proofs, intake, inquiry)
  }

  if runs.is_empty() { return }
  prove every run in runs {
    inquiry.mismatches.has(run) and run.first.rank() <= run.last.rank()
  }

  for at, leaf in intake.leaves {
    invariant every k, other in intake.leaves {
      is_outcome_of(outcomes[other.at], other, proofs, intake)
        or (k >= at and any run in runs { run.covers(other) })
    }

    if run_with(leaf, runs) is some(run) {
      reject(edit outcomes, leaf, run, proofs, intake, inquiry)
    }
  }
}

fn run_with(leaf: Leaf, runs: [Mismatch]) -> Mismatch? {
  proved require every run in runs { run.first.rank() <= run.last.rank() }
  proved require every j in 0..runs.size {
    every i in 0..j { runs[i].last.rank() < runs[j].first.rank() }
  }

  claim if result is some(run) {
    runs.has(run) and run.covers(leaf)
  } else {
    every run in runs { not run.covers(leaf) }
  }

  run = try runs.get(runs.partition_point(each => each.last < leaf))
  if run.first <= leaf { run } else { none }
}

fn reject(
  edit outcomes: [Outcome],
  leaf: Leaf,
  mismatch: Mismatch,
  proofs: [Proof],
  intake: Intake,
  inquiry: Inquiry,
) {
  proved require have_places(proofs, intake.leaves) and outcomes.size == proofs.size
  proved require intake.leaves.has(leaf)
    and mismatch.covers(leaf)
    and inquiry.explains(mismatch, proofs, intake)
  claim every other in intake.leaves {
    other.at < outcomes.size
      and if other == leaf {
        is_outcome_of(outcomes[other.at], other, proofs, intake)
      } else {
        outcomes[other.at] == (old outcomes)[other.at]
      }
  }

  outcomes[leaf.at] = Outcome {
    verdict: :root_mismatch(mismatch.reached),
    wrong_sibling: inquiry.blame(proofs, leaf, mismatch, proof_only(intake)),
  }
}
