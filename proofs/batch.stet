// Why the outcomes of a batch's leaves and refusals are right for its proofs.

part of batch

// Whether each leaf has its own place in the batch.
spec fn have_places(proofs: [Proof], leaves: [Leaf]) -> Bool {
  opaque
  are_leaves(proofs, leaves) and every a in leaves {
    a.is_of(proofs) and every b in leaves { a.at != b.at or a == b }
  }
}

spec fn is_refusal(outcome: Outcome, proof: Proof) -> Bool {
  outcome.wrong_sibling is none and is_verdict_of(outcome.verdict, proof, none)
}

spec fn is_alone(leaf: Leaf, mismatches: [Mismatch]) -> Bool {
  any mismatch in mismatches { mismatch.first == leaf and mismatch.last == leaf }
}

proof fn is_accepted_or_in_a_run(
  outcome: Outcome,
  leaf: Leaf,
  proofs: [Proof],
  intake: Intake,
  inquiry: Inquiry,
) {
  require inquiry.is_about(proofs, intake) and intake.leaves.has(leaf)
  require is_outcome_of(outcome, leaf, proofs, intake)
    or (outcome == accepted and not is_alone(leaf, inquiry.mismatches))
  claim is_outcome_of(outcome, leaf, proofs, intake)
    or any run in inquiry.mismatches { run.first != run.last and run.covers(leaf) }
}

proof fn are_right(outcomes: [Outcome], proofs: [Proof], intake: Intake) {
  require intake.accounts_for(proofs) and outcomes.size == proofs.size
  require every leaf in intake.leaves {
    leaf.is_of(proofs) and is_outcome_of(outcomes[leaf.at], leaf, proofs, intake)
  }

  require every refusal in intake.refusals { is_refusal(outcomes[refusal.at], proofs[refusal.at]) }
  claim if std_follows_fips() {
    every leaf in intake.leaves {
      is_verdict_of(outcomes[leaf.at].verdict, proofs[leaf.at], intake.roots[leaf.tree])
    }
  }

  claim if std_follows_fips() { blames_fairly(outcomes, proofs) }
}

proof fn are_lowest(outcomes: [Outcome], proofs: [Proof], intake: Intake) {
  require std_follows_fips() and intake.accounts_for(proofs) and outcomes.size == proofs.size
  require every leaf in intake.leaves {
    leaf.is_of(proofs) and is_outcome_of(outcomes[leaf.at], leaf, proofs, intake)
  }

  require every refusal in intake.refusals { is_refusal(outcomes[refusal.at], proofs[refusal.at]) }
  claim blames_lowest(outcomes, proofs)

  prove every at in 0..proofs.size {
    if outcomes[at].verdict is :included | :root_mismatch(_) { intake.climbs(at) }
  }

  prove every at in 0..proofs.size {
    every wrong: WrongSibling {
      if outcomes[at].verdict is :root_mismatch(_)
          and wrong.confirmed_by < proofs.size
          and outcomes[wrong.confirmed_by].verdict is :included {
        is_not_missed(outcomes, proofs, at, wrong)
      }
    }
  } by {
    if intake.leaves.first_where(leaf => leaf.at == at) is some(suspect)
        and intake.leaves.first_where(leaf => leaf.at == wrong.confirmed_by) is some(witness) {
      none_is_missed(outcomes, proofs, intake, suspect, witness, wrong)
    }
  }
}

spec fn is_not_missed(outcomes: [Outcome], proofs: [Proof], at: Int, wrong: WrongSibling) -> Bool {
  outcomes.size == proofs.size
    and 0 <= at < proofs.size
    and wrong.confirmed_by < proofs.size
    and if contradicts(proofs[wrong.confirmed_by], proofs[at], wrong) {
      (outcomes[at].wrong_sibling is some(blamed) and blamed.level <= wrong.level)
        or any other in 0..proofs.size {
          outcomes[other].verdict is :included
            and paths_collide(proofs[wrong.confirmed_by], proofs[other])
        }
    }
}

proof fn none_is_missed(
  outcomes: [Outcome],
  proofs: [Proof],
  intake: Intake,
  suspect: Leaf,
  witness: Leaf,
  wrong: WrongSibling,
) {
  require std_follows_fips() and outcomes.size == proofs.size
  require every leaf in intake.leaves {
    leaf.at < proofs.size and is_outcome_of(outcomes[leaf.at], leaf, proofs, intake)
  }

  require intake.leaves.has(suspect) and outcomes[suspect.at].verdict is :root_mismatch(_)
  require intake.leaves.has(witness)
    and outcomes[witness.at].verdict is :included
    and witness.at == wrong.confirmed_by
  claim is_not_missed(outcomes, proofs, suspect.at, wrong)

  blamed = outcomes[suspect.at].wrong_sibling
  unfold is_outcome_of(outcomes[witness.at], witness, proofs, intake)
  unfold is_lowest(blamed, suspect, proofs, intake)
  unfold heeds(blamed, suspect, witness, proofs)
  siblings.contradicting_disputes(proofs[witness.at], proofs[suspect.at], wrong)
  prove every leaf in intake.leaves {
    if leads_to_root(leaf, proofs, intake) { outcomes[leaf.at].verdict is :included }
  }
}
