import ./fixtures {
  Heads, StoreIsDown, StoredHeads, honest, honest_growth, honest_root, root_unless_broken,
}
import ./generators { Audit, any_audit }
import ./inclusion { audit, verify, verify_consistency }
import ./model

test "an empty audit has no verdicts" {
  expect audit([], [], honest_root) == AuditReport { inclusion: [], consistency: [] }
}

test "each proof gets the RFC's verdict, which is the one that it gets alone" (seed: u64) {
  Audit { proofs, consistency_proofs, heads, .. } = any_audit(seed, 12)
  report = audit(proofs, consistency_proofs, size => heads.get(size))

  verdicts = report.inclusion.map(outcome => outcome.verdict)
  expect verdicts == proofs.map(proof => model.verdict(proof, heads.get(proof.tree_size)))
  expect verdicts == proofs.map(proof => verify(proof, size => heads.get(size)))
  expect report.consistency
    == consistency_proofs.map(proof => model.consistency_verdict(proof, size => heads.get(size)))
  expect report.consistency
    == consistency_proofs.map(proof => verify_consistency(proof, size => heads.get(size)))
}

test "each size is looked up once across both kinds, and never for a malformed proof" (seed: u64) {
  Audit { proofs, consistency_proofs, heads, .. } = any_audit(seed, 4)
  needed = model.asked_sizes(proofs, consistency_proofs)
  with Heads = StoredHeads { roots: heads } {
    expect audit(proofs, consistency_proofs, Heads.root)
      == audit(proofs, consistency_proofs, size => heads.get(size))
    expect Heads.root.calls.map(call => call.args.tree_size).sorted() == needed.keys().sorted()
  }
}

test "a lookup's failure reaches the caller, whichever proof it was for" {
  broken = each(u64(5), 6, 13)
  expect audit(
    [honest(0, 5)],
    [honest_growth(6, 13)],
    size => root_unless_broken(size, broken),
  ) fails StoreIsDown {}
}

test "just the accepted proofs report a size, and it's the largest that a search finds" (
  seed: u64,
) {
  Audit { proofs, consistency_proofs, heads, .. } = any_audit(seed, 12)
  links = model.links(consistency_proofs, size => heads.get(size))
  for at, outcome in audit(proofs, consistency_proofs, size => heads.get(size)).inclusion {
    sharers = model.sharers(links, proofs[at].tree_size, proofs[at].index)
    expect outcome.largest_size == if outcome.verdict == :included { sharers.max() } else { none }
  }
}

test "an entry is never said to reach a head that doesn't have it" (seed: u64) {
  Audit { proofs, consistency_proofs, heads, logs } = any_audit(seed, 12)
  for at, outcome in audit(proofs, consistency_proofs, size => heads.get(size)).inclusion {
    size = outcome.largest_size else continue
    expect logs[size][Int(proofs[at].index)] == proofs[at].leaf_hash
  }
}
