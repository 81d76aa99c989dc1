import random
import ./fixtures { Heads, StoredHeads, heads_of }
import ./generators { Audit, Batch, any_audit, any_batch, repeated_consistency }
import ./inclusion { AuditReport, ConsistencyProof, audit }
import ./model { Entries, forked_leaves, honest_consistency, honest_proof, leaf, leaves }

// Audits the proofs against the roots of these trees.
fn report_on(trees: [List<Hash>], proofs: [Proof], growth: [ConsistencyProof]) -> AuditReport {
  heads = heads_of(trees)
  audit(proofs, growth, size => heads.get(size))
}

// The first and last entry of the fork that one entry's proofs in two trees show.
fn forked_entries(index: Int, older: List<Hash>, newer: List<Hash>) -> (u64, u64)? {
  report = report_on([older, newer], [honest_proof(index, older), honest_proof(index, newer)], [])
  expect report.inclusion.all(outcome => outcome.verdict == :included)
  report.fork.map(fork => (fork.first_entry, fork.last_entry))
}

test "a log that only grew has no fork, and nor has an empty audit" {
  trees = [5, 8, 11, 13].map(size => leaves(size))
  proofs = trees.flat_map(tree => List.filled_by(tree.size, index => honest_proof(index, tree)))
  report = report_on(trees, proofs, [])
  expect report.inclusion.all(outcome => outcome.verdict == :included)
  expect report.fork is none
  expect report_on(trees, [], []).fork is none
}

test "a fork names the smaller tree's proof first, and prints in plain words" {
  (older, newer) = (leaves(8), forked_leaves(13, 2))
  report = report_on([older, newer], [honest_proof(2, newer), honest_proof(3, older)], [])
  expect report.fork == Fork {
    first_entry: 2,
    last_entry: 2,
    smaller: ForkSide { source: :inclusion_proof(1), tree_size: 8, hash: older[2] },
    larger: ForkSide { source: :inclusion_proof(0), tree_size: 13, hash: newer[2] },
  }

  expect report.fork.map(fork => "{fork}")
    == "the log forked over entries 2 to 2: proof 1, in the tree of size 8, "
      + "disagrees with proof 0, in the tree of size 13"
}

test "a root can show a fork, where the consistency proof is only a root mismatch" {
  (older, newer) = (leaves(8), forked_leaves(13, 2))
  proofs = [honest_proof(5, older), honest_proof(12, newer)]
  report = report_on([older, newer], proofs, [honest_consistency(8, newer)])
  expect report.consistency is [:root_mismatch(_)]
  expect report.fork == Fork {
    first_entry: 0,
    last_entry: 7,
    smaller: ForkSide { source: :inclusion_proof(0), tree_size: 8, hash: model.root(older) },
    larger: ForkSide { source: :inclusion_proof(1), tree_size: 13, hash: model.root(newer[..8]) },
  }
}

test "the node whose last entry is earliest is taken, and then the one over the fewest" {
  var twice = forked_leaves(13, 1)
  twice[6] = leaf(-1)
  expect forked_entries(7, leaves(8), twice) == (0, 3)
  expect forked_entries(7, leaves(8), forked_leaves(13, 7)) == (7, 7)
}

test "a fork is reported between trees that both extend an older one" {
  (older, newer) = (leaves(8), forked_leaves(13, 6))
  report = report_on(
    [leaves(5), older, newer],
    [honest_proof(4, older), honest_proof(4, newer)],
    [honest_consistency(5, older), honest_consistency(5, newer)],
  )

  expect report.consistency == [:consistent, :consistent]
  expect report.inclusion.map(outcome => outcome.largest_size) == [13, 13]
  expect report.fork is some(Fork { first_entry: 6, last_entry: 7, .. })
}

test "nodes over different entries show no fork, even in the same place" {
  expect forked_entries(0, leaves(11), forked_leaves(13, 9)) is none
  expect forked_entries(10, leaves(11), forked_leaves(13, 9)) == (8, 9)
}

test "a node is known by its entries, whatever its level in each tree" {
  (older, newer) = (leaves(12), forked_leaves(16, 9))
  report = report_on([older, newer], [honest_proof(0, older), honest_proof(15, newer)], [])
  expect report.fork is some(Fork { first_entry: 8, last_entry: 11, .. })
}

test "a tree of one entry can show a fork" {
  expect forked_entries(0, leaves(1), forked_leaves(2, 0)) == (0, 0)
}

test "a proof that isn't accepted can't fake a fork, or hide or move one" {
  (older, newer) = (leaves(8), forked_leaves(13, 6))
  rejected = each(
    honest_proof(0, forked_leaves(8, 1)),
    honest_proof(0, forked_leaves(9, 1)),
    Proof { ..honest_proof(6, newer), leaf_hash: older[6] },
    Proof { ..honest_proof(0, older), leaf_hash: leaf(-1), path: [] },
    Proof { ..honest_proof(0, older), index: 8 },
  )

  proofs = [rejected, honest_proof(0, older), honest_proof(6, older), honest_proof(6, newer)]
  expect report_on([older, newer], proofs[..3], []).fork is none
  expect report_on([older, newer], proofs, []).fork
    is some(Fork { first_entry: 6, last_entry: 6, .. })
}

test "two consistent proofs from one older tree can show a fork" {
  (older, newer) = (leaves(8), forked_leaves(13, 6))
  growth = [honest_consistency(5, older), honest_consistency(5, newer)]
  report = report_on([leaves(5), older, newer], [], growth)
  expect report.consistency == [:consistent, :consistent]
  expect report.fork == Fork {
    first_entry: 6,
    last_entry: 7,
    smaller: ForkSide {
      source: :consistency_proof(0),
      tree_size: 8,
      hash: model.root(older[6..8]),
    },
    larger: ForkSide {
      source: :consistency_proof(1),
      tree_size: 13,
      hash: model.root(newer[6..8]),
    },
  }

  expect report.fork.map(fork => "{fork}")
    == "the log forked over entries 6 to 7: consistency proof 0, in the tree of size 8, "
      + "disagrees with consistency proof 1, in the tree of size 13"
}

test "the node stays the same when an inclusion proof has it too" {
  (older, newer) = (leaves(8), forked_leaves(13, 6))
  growth = [honest_consistency(5, older), honest_consistency(5, newer)]
  report = report_on([leaves(5), older, newer], [honest_proof(4, older)], growth)
  expect report.inclusion.map(outcome => "{outcome}") == ["included, as far as tree size 13"]
  expect report.fork is some(Fork { first_entry: 6, last_entry: 7, smaller, larger })
    and smaller.source is :inclusion_proof(0) | :consistency_proof(0)
    and (smaller.tree_size, larger.tree_size) == (8, 13)
    and larger.source == :consistency_proof(1)
}

test "a consistency proof that fails shows nothing, even if it only lacks a root" {
  (older, newer) = (leaves(8), forked_leaves(13, 6))
  proofs = [honest_proof(4, older)]
  var growth = [honest_consistency(5, older), honest_consistency(5, newer)]
  rootless = report_on([leaves(5), older], proofs, growth)
  expect rootless.consistency == [:consistent, :missing_root(13)] and rootless.fork is none

  other_old_root = report_on([forked_leaves(5, 0), older, newer], proofs, growth)
  expect other_old_root.consistency is [:fork(_), :fork(_)] and other_old_root.fork is none

  growth[1].path[growth[1].path.size - 1] = leaf(-1)
  forged = report_on([leaves(5), older, newer], proofs, growth)
  expect forged.consistency is [:consistent, :root_mismatch(_)] and forged.fork is none
}

test "two inclusion proofs are named if they would do, unless the others show an earlier node" {
  (older, newer) = (leaves(8), forked_leaves(13, 6))
  (trees, proofs) = ([leaves(5), older, newer], [honest_proof(0, older), honest_proof(12, newer)])
  expect report_on(trees, proofs, []).fork.map(fork => "{fork}")
    == "the log forked over entries 0 to 7: proof 0, in the tree of size 8, "
      + "disagrees with proof 1, in the tree of size 13"

  growth = [honest_consistency(5, older), honest_consistency(5, newer)]
  expect report_on(trees, proofs, growth).fork is some(fork)
    and (fork.first_entry, fork.last_entry) == (6, 7)
    and (fork.smaller.source, fork.larger.source) == (:consistency_proof(0), :consistency_proof(1))
}

test "a stored root can show a fork, if the audit asks about it anyway" {
  (older, newer) = (leaves(8), forked_leaves(13, 2))
  report = report_on([older, newer], [honest_proof(12, newer)], [honest_consistency(8, newer)])
  expect report.inclusion[0].verdict == :included and report.consistency is [:root_mismatch(_)]
  expect report.fork == Fork {
    first_entry: 0,
    last_entry: 7,
    smaller: ForkSide { source: :stored_root, tree_size: 8, hash: model.root(older) },
    larger: ForkSide { source: :inclusion_proof(0), tree_size: 13, hash: model.root(newer[..8]) },
  }

  expect report.fork.map(fork => "{fork}")
    == "the log forked over entries 0 to 7: the stored root, in the tree of size 8, "
      + "disagrees with inclusion proof 0, in the tree of size 13"
}

test "a stored root can disagree with a consistent proof" {
  (older, middle, newer) = (leaves(4), forked_leaves(6, 2), forked_leaves(13, 2))
  growth = [honest_consistency(4, middle), honest_consistency(6, newer)]
  report = report_on([older, middle, newer], [], growth)
  expect report.consistency is [:root_mismatch(_), :consistent]
  expect report.fork.map(fork => "{fork}")
    == "the log forked over entries 0 to 3: the stored root, in the tree of size 4, "
      + "disagrees with consistency proof 1, in the tree of size 13"
}

test "a consistent proof can disagree with an inclusion proof" {
  (older, newer) = (leaves(8), forked_leaves(13, 6))
  growth = [honest_consistency(5, older)]
  report = report_on([leaves(5), older, newer], [honest_proof(7, newer)], growth)
  expect report.inclusion[0].verdict == :included and report.consistency == [:consistent]
  expect report.fork.map(fork => "{fork}")
    == "the log forked over entries 6 to 7: consistency proof 0, in the tree of size 8, "
      + "disagrees with inclusion proof 0, in the tree of size 13"
}

test "the root that was looked up for a forged proof counts, but a malformed proof has none" {
  (older, newer) = (leaves(8), forked_leaves(13, 2))
  var proofs = [honest_proof(12, newer), Proof { ..honest_proof(0, older), leaf_hash: leaf(-1) }]
  report = report_on([older, newer], proofs, [])
  expect report.inclusion[1].verdict is :root_mismatch(_)
  expect report.inclusion[1].wrong_sibling is none
  expect report.fork == Fork {
    first_entry: 0,
    last_entry: 7,
    smaller: ForkSide { source: :stored_root, tree_size: 8, hash: model.root(older) },
    larger: ForkSide { source: :inclusion_proof(0), tree_size: 13, hash: model.root(newer[..8]) },
  }

  _ = proofs[1].path.pop()
  with Heads = StoredHeads { roots: heads_of([older, newer]) } {
    malformed = audit(proofs, [], Heads.root)
    expect "{malformed.inclusion[1]}" == "the path should have 3 siblings"
    expect malformed.fork is none
    expect Heads.root.calls.map(call => call.args.tree_size) == [13]
  }
}

test "a root isn't looked up just to find a fork" {
  newer = forked_leaves(13, 2)
  with Heads = StoredHeads { roots: heads_of([leaves(8), newer]) } {
    expect audit([honest_proof(12, newer)], [], Heads.root).fork is none
    expect Heads.root.calls.map(call => call.args.tree_size) == [13]
  }
}

test "all of a small log's proofs of both kinds show no fork" {
  trees = List.filled_by(13, at => leaves(at + 1))
  proofs = trees.flat_map(tree => List.filled_by(tree.size, index => honest_proof(index, tree)))
  growth = trees.flat_map(tree => List.filled_by(tree.size, at => honest_consistency(at + 1, tree)))
  with Heads = StoredHeads { roots: heads_of(trees) } {
    report = audit(proofs, growth, Heads.root)
    expect report.inclusion.all(outcome => outcome.verdict == :included)
    expect report.consistency.all(verdict => verdict == :consistent)
    expect report.fork is none and Heads.root.calls.size == 13
  }
}

test "a second log's proofs for the size of a stored root have siblings blamed, and show no fork" {
  (stored, other) = (leaves(8), forked_leaves(8, 2))
  proofs = [honest_proof(3, stored), honest_proof(3, other), honest_proof(5, other)]
  report = report_on([stored], proofs, [])
  expect report.inclusion.map(outcome => outcome.wrong_sibling?.position) == [none, 0, 2]
  expect report.fork is none
}

test "the largest trees' consistency proofs can show a fork" {
  // The second log differs in entry 3, and the roots are whatever each path leads to.
  var growth = [u64.max_value() - 1, u64.max_value()].map(size => repeated_consistency(3, size))
  growth[1].path[1] = leaf(-1)
  var heads = Map.of_pairs([(u64(3), model.root([leaf(0); 3]))])
  for proof in growth {
    if model.consistency_verdict(proof, _ => leaf(-2)) is :root_mismatch(root) {
      heads[proof.new_size] = root
    }
  }

  check_against_model([], growth, heads)
  expect audit([], growth, size => heads.get(size)).fork
    is some(Fork { first_entry: 3, last_entry: 3, .. })
}

fn node_of(fork: Fork) -> Entries {
  Entries { start: fork.first_entry, end: fork.last_entry + 1 }
}

// Checks that a side is what it says it is, and returns the nodes that it has.
fn nodes_of_side(
  side: ForkSide,
  proofs: [Proof],
  growth: [ConsistencyProof],
  heads: Map<u64, Hash>,
) -> Map<Entries, Hash> {
  match side.source {
    :inclusion_proof(at) => {
      expect proofs[at].tree_size == side.tree_size
      expect model.verdict(proofs[at], heads.get(side.tree_size)) == :included
      model.nodes(proofs[at])
    }
    :consistency_proof(at) => {
      expect growth[at].new_size == side.tree_size
      expect model.consistency_verdict(growth[at], size => heads.get(size)) == :consistent
      model.new_tree_nodes(growth[at], heads[growth[at].old_size])
    }
    :stored_root => {
      expect model.asked_sizes(proofs, growth).has(side.tree_size)
      Map.of_pairs([(Entries { start: 0, end: side.tree_size }, heads[side.tree_size])])
    }
  }
}

// Compares every proof and root that shows anything with every other.
fn check_against_model(proofs: [Proof], growth: [ConsistencyProof], heads: Map<u64, Hash>) {
  found = audit(proofs, growth, size => heads.get(size)).fork
  shown = model.shown_nodes(proofs, growth, size => heads.get(size))
  expect found.map(node_of) == model.disputed_nodes(shown).first()

  fork = found else return
  expect fork.smaller.tree_size < fork.larger.tree_size and fork.smaller.hash != fork.larger.hash
  for side in [fork.smaller, fork.larger] {
    expect nodes_of_side(side, proofs, growth, heads).get(node_of(fork)) == side.hash
  }

  accepted = proofs.filter(proof => model.verdict(proof, heads.get(proof.tree_size)) == :included)
  if model.disputed_nodes(accepted.map(model.nodes)).has(node_of(fork)) {
    expect (fork.smaller.source, fork.larger.source) is (:inclusion_proof(_), :inclusion_proof(_))
  }
}

test "the earliest node that any two proofs or roots dispute is reported, in any order" (
  seed: u64,
  count: u8,
) {
  drawn = any_audit(seed, count % 24)
  var proofs = copy drawn.proofs, growth = copy drawn.consistency_proofs, rng = random.new(seed)
  for _ in 0..3 {
    check_against_model(proofs, growth, drawn.heads)
    rng.shuffle(edit proofs)
    rng.shuffle(edit growth)
  }
}

// With many inclusion proofs, two of those show most forks.
test "the earliest disputed node is reported, with few inclusion proofs or none" (seed: u64) {
  drawn = any_audit(seed, each(0..3))
  check_against_model(drawn.proofs, drawn.consistency_proofs, drawn.heads)
}

test "the earliest disputed node is reported, in trees of any size" (seed: u64, count: u8) {
  Batch { proofs, heads } = any_batch(seed, count % 16)
  check_against_model(proofs, [], heads)

  // These heads are of whatever log each size's last well-formed proof is from, damaged or not.
  var forked = Map<u64, Hash>()
  for proof in proofs {
    if model.verdict(proof, leaf(-1)) is :root_mismatch(root) { forked[proof.tree_size] = root }
  }

  check_against_model(proofs, [], forked)
}

test "a fork is only reported over entries that the two logs don't agree on" (seed: u64) {
  Audit { proofs, consistency_proofs, heads, logs } = any_audit(seed, each(0, 2, 12))
  fork = audit(proofs, consistency_proofs, size => heads.get(size)).fork else return
  (start, end) = (Int(fork.first_entry), Int(fork.last_entry) + 1)
  expect logs[fork.smaller.tree_size][start..end] != logs[fork.larger.tree_size][start..end]
}
