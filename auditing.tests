import ./fixtures {
  Heads, StoreIsDown, StoredHeads, honest, honest_growth, honest_root, root_unless_broken,
}
import ./generators { Audit, any_audit }
import ./inclusion { Hash, audit, verify, verify_consistency }
import ./lookups { look_up }
import ./model

test "an empty audit has no verdicts" {
  expect audit([], [], honest_root) == AuditReport { inclusion: [], consistency: [] }
}

test "each proof gets the RFC's verdict, which is the one that it gets alone" (seed: u64) {
  Audit { proofs, consistency_proofs, heads, .. } = any_audit(seed, 12)
  report = audit(proofs, consistency_proofs, size => heads.get(size))

  verdicts = report.inclusion.map(outcome => outcome.verdict)
  expect verdicts == proofs.map(proof => model.verdict(proof, heads.get(proof.tree_size)))
  expect verdicts == proofs.map(proof => verify(proof, size => heads.get(size)))
  expect report.consistency
    == consistency_proofs.map(proof => model.consistency_verdict(proof, size => heads.get(size)))
  expect report.consistency
    == consistency_proofs.map(proof => verify_consistency(proof, size => heads.get(size)))
}

test "each size is looked up once across both kinds, and never for a malformed proof" (seed: u64) {
  Audit { proofs, consistency_proofs, heads, .. } = any_audit(seed, 4)
  needed = model.asked_sizes(proofs, consistency_proofs)
  with Heads = StoredHeads { roots: heads } {
    expect audit(proofs, consistency_proofs, Heads.root)
      == audit(proofs, consistency_proofs, size => heads.get(size))
    expect Heads.root.calls.map(call => call.args.tree_size).sorted() == needed.keys().sorted()
  }
}

test "a lookup's failure reaches the caller, whichever proof it was for" {
  broken = each(u64(5), 6, 13)
  expect audit(
    [honest(0, 5)],
    [honest_growth(6, 13)],
    size => root_unless_broken(size, broken),
  ) fails StoreIsDown {}
}

test "just the accepted proofs report a size, and it's the largest that a search finds" (
  seed: u64,
) {
  Audit { proofs, consistency_proofs, heads, .. } = any_audit(seed, 12)
  links = model.links(consistency_proofs, size => heads.get(size))
  for at, outcome in audit(proofs, consistency_proofs, size => heads.get(size)).inclusion {
    sharers = model.sharers(links, proofs[at].tree_size, proofs[at].index)
    expect outcome.largest_size == if outcome.verdict == :included { sharers.max() } else { none }
  }
}

test "an entry is never said to reach a head that doesn't have it" (seed: u64) {
  Audit { proofs, consistency_proofs, heads, logs } = any_audit(seed, 12)
  for at, outcome in audit(proofs, consistency_proofs, size => heads.get(size)).inclusion {
    size = outcome.largest_size else continue
    expect logs[size][Int(proofs[at].index)] == proofs[at].leaf_hash
  }
}

// The nodes that checking a proof gives.
fn known_nodes(proof: ConsistencyProof, heads: Map<u64, Hash>) -> Map<model.Entries, Hash> {
  var nodes = Nodes.new()
  known = check_consistency(proof, look_up([], [proof], size => heads.get(size)), edit nodes).nodes
  Map.of(
    known,
    node => (model.Entries { start: node.span.first, end: node.span.last + 1 }, node.hash),
  )
}

test "a consistent proof has its path and what it climbs through, but not its old root" {
  tree = model.leaves(13)
  heads = Map.of([u64(6), 13], size => (size, model.root(tree[..Int(size)])))
  ranges = [(4, 6), (6, 8), (4, 8), (0, 4), (0, 8), (8, 13), (0, 13)]
  expect known_nodes(honest_growth(6, 13), heads) == Map.of(
    ranges,
    ((start, end)) => (
      model.Entries { start: u64(start), end: u64(end) },
      model.root(tree[start..end]),
    ),
  )
}

test "a proof gives the plain version's nodes if it's consistent, and otherwise none" (seed: u64) {
  Audit { consistency_proofs, heads, .. } = any_audit(seed, 0)
  for proof in consistency_proofs {
    expect known_nodes(proof, heads)
      == if model.consistency_verdict(proof, size => heads.get(size)) == :consistent {
        model.new_tree_nodes(proof, heads[proof.old_size])
      } else {
        Map()
      }
  }
}
