import ./fixtures { forge, heads_of, honest, honest_growth, honest_root }
import ./generators { Audit, Batch, any_audit, any_batch, repeated_consistency }
import ./inclusion { AuditOutcome, ConsistencyProof, audit, verify_batch }
import ./model

fn outcomes(proofs: [Proof], growth: [ConsistencyProof]) -> List<AuditOutcome> {
  audit(proofs, growth, honest_root).inclusion
}

test "a proof confirms a node for a tree that a consistent proof joins it to" {
  found = outcomes([honest(5, 8), forge(4, 13, [0])], [honest_growth(8, 13)])
  expect found[0] == AuditOutcome { verdict: :included, wrong_sibling: none, largest_size: 13 }
  expect found[1] is AuditOutcome { verdict: :root_mismatch(_), largest_size: none, .. }
  expect found[1].wrong_sibling
    == WrongSibling { position: 0, level: 0, expected: model.leaf(5), confirmed_by: 0 }
  expect found.map(outcome => "{outcome}") == [
    "included, as far as tree size 13",
    "sibling 0 disagrees with a node that proof 0 confirmed",
  ]
}

test "without that proof, or with a forged one, the verdicts stay and nothing is blamed" {
  proofs = [honest(5, 8), forge(4, 13, [0])]
  forged = ConsistencyProof { ..honest_growth(8, 13), path: [model.leaf(-1)] }
  expect outcomes(proofs, if each(false, true) { [forged] } else { [] }) == [
    AuditOutcome { verdict: :included, wrong_sibling: none, largest_size: 8 },
    AuditOutcome { ..outcomes(proofs, [honest_growth(8, 13)])[1], wrong_sibling: none },
  ]
}

test "trees that have forked confirm only the nodes from before the fork" {
  (first, second) = (model.leaves(8), model.forked_leaves(13, 6))
  heads = heads_of([model.leaves(5), first, second])
  var suspect = model.honest_proof(7, second)
  suspect.path[2] = model.leaf(-1)
  report = audit(
    [honest(4, 8), honest(6, 8), suspect],
    [honest_growth(5, 8), model.honest_consistency(5, second)],
    size => heads.get(size),
  )

  expect report.consistency == [:consistent, :consistent]
  expect report.inclusion.map(outcome => outcome.largest_size) == [13, 8, none]
  expect report.inclusion[2].wrong_sibling is some(wrong)
    and wrong.position == 2
    and wrong.expected == model.root(first[..4])
}

test "a node is known by its entries, and is blamed at its level in the failed proof's tree" {
  found =
    outcomes([honest(9, 16), forge(0, 12, [3])], [honest_growth(12, 20), honest_growth(16, 20)])
  expected = model.root(model.leaves(12)[8..])
  expect found[0].largest_size == 20
  expect found[1].wrong_sibling == WrongSibling { position: 3, level: 3, expected, confirmed_by: 0 }
}

test "a node over other entries confirms nothing, even in the same place" {
  found =
    outcomes([honest(9, 16), forge(0, 11, [3])], [honest_growth(11, 20), honest_growth(16, 20)])
  expect found[1] is AuditOutcome { verdict: :root_mismatch(_), wrong_sibling: none, .. }
}

test "a smaller tree's root can confirm a sibling" {
  size = each(1, 8)
  found = outcomes([honest(0, size), forge(size, size + 1, [0])], [honest_growth(size, size + 1)])
  expect found[1].wrong_sibling?.expected == model.root(model.leaves(size))
}

test "a consistency proof confirms no node itself" {
  expect outcomes([forge(0, 13, [3])], [honest_growth(8, 13)])[0].wrong_sibling is none
}

test "another tree's proof can show a lower sibling than any of the same tree" {
  suspect = forge(4, 13, [0, 2])
  expect outcomes([honest(0, 13), suspect, honest(5, 8)], [honest_growth(8, 13)])[1].wrong_sibling
    == WrongSibling { position: 0, level: 0, expected: model.leaf(5), confirmed_by: 2 }
}

// Compares every failed proof with every accepted one.
fn check_against_model(proofs: [Proof], growth: [ConsistencyProof], heads: Map<u64, Hash>) {
  consistent = model.links(growth, size => heads.get(size))
  for at, outcome in audit(proofs, growth, size => heads.get(size)).inclusion {
    all = model.contradictions(proofs[at], proofs, consistent, size => heads.get(size))
    expect outcome.verdict == model.verdict(proofs[at], heads.get(proofs[at].tree_size))
    expect outcome.wrong_sibling?.position == all.first()?.position
    if outcome.wrong_sibling is some(wrong) { expect all.has(wrong) }
  }
}

test "an audit blames the lowest sibling that any accepted proof contradicts" (
  seed: u64,
  count: u8,
) {
  Audit { proofs, consistency_proofs, heads, .. } = any_audit(seed, count % 24)
  check_against_model(proofs, consistency_proofs, heads)
}

test "an audit blames the lowest contradicted sibling, in trees of any size" (
  seed: u64,
  count: u8,
  skipped: u8,
) {
  Batch { proofs, heads } = any_batch(seed, count % 16)
  sizes = heads.keys().sorted()
  var growth = List<ConsistencyProof>()
  for at in 1..sizes.size {
    if at != skipped % 8 { growth.push(repeated_consistency(sizes[at - 1], sizes[at])) }
  }

  check_against_model(proofs, growth, heads)
}

test "a sibling that's right for its own tree is never blamed, however the log forked" (seed: u64) {
  Audit { proofs: drawn, consistency_proofs, heads, logs } = any_audit(seed, 12)

  // These fail, although all of their siblings are right.
  suspects = logs.values().map(tree => Proof {
    ..model.honest_proof(Int(seed % u64(tree.size)), tree),
    leaf_hash: model.leaf(-1),
  })

  found = audit(suspects + drawn, consistency_proofs, size => heads.get(size)).inclusion
  expect found[..suspects.size].all(outcome => outcome.wrong_sibling is none)
}

test "with no consistency proofs, an audit blames the siblings that a batch does" (seed: u64) {
  Batch { proofs, heads } = any_batch(seed, 16)
  batch = verify_batch(proofs, size => heads.get(size))
  for at, outcome in audit(proofs, [], size => heads.get(size)).inclusion {
    expect outcome.verdict == batch[at].verdict
    expect outcome.wrong_sibling.map(wrong => WrongSibling { ..wrong, confirmed_by: 0 })
      == batch[at].wrong_sibling.map(wrong => WrongSibling { ..wrong, confirmed_by: 0 })
  }
}
