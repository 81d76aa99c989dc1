// Checks and times audits of 20,000 proofs of each kind, friendly and hostile.

import inclusion {
  AuditReport, ConsistencyProof, Fork, Hash, Proof, audit, hash_leaf, verify, verify_consistency,
}
import random
import ../bench/batches { batch_size }
import ../bench/logs { Tree, forge }

const log_size = 1_000_000
const oldest = log_size - batch_size + 1

// The totals that an audit should report.
data Totals { consistent: Int, reached_newest: Int, blamed: Int }

data Wrong { audit: Text, found: Totals }
data WrongVerdicts { audit: Text }
data WrongFork { audit: Text, found: Fork? }
data Slow { audit: Text }

// Runs an audit, and compares its verdicts and its time with checking the proofs one by one.
fn timed(
  name: Str,
  proofs: [Proof],
  growth: [ConsistencyProof],
  heads: Map<u64, Hash>,
) -> AuditReport {
  start = Clock.monotonic()
  report = audit(proofs, growth, size => heads.get(size))
  audit_done = Clock.monotonic()
  verdicts = proofs.map(proof => verify(proof, size => heads.get(size)))
  growth_verdicts = growth.map(proof => verify_consistency(proof, size => heads.get(size)))
  (together, alone) = (audit_done - start, Clock.monotonic() - audit_done)
  Console.print("{name}: {together} as an audit, {alone} one by one")

  // A limit of a second would depend on the machine and its load. This catches a quadratic step.
  if together > alone * 20 { fail Slow { audit: name } }

  if report.consistency != growth_verdicts
      or report.inclusion.map(outcome => outcome.verdict) != verdicts {
    fail WrongVerdicts { audit: name }
  }

  report
}

fn check(name: Str, tree: Tree, proofs: [Proof], growth: [ConsistencyProof], expected: Totals) {
  sizes = proofs.map(proof => proof.tree_size)
    + growth.flat_map(proof => [proof.old_size, proof.new_size])
  report = timed(name, proofs, growth, Map.of(sizes, size => (size, tree.root(0, Int(size)))))
  found = Totals {
    consistent: report.consistency.count(verdict => verdict == :consistent),
    reached_newest: report.inclusion.count(outcome => outcome.largest_size == log_size),
    blamed: report.inclusion.count(outcome => outcome.wrong_sibling is not none),
  }

  if found != expected { fail Wrong { audit: name, found } }
  if report.fork is not none { fail WrongFork { audit: name, found: report.fork } }

  for at, proof in proofs {
    wrong = report.inclusion[at].wrong_sibling else continue
    honest = tree.proof(Int(proof.index), Int(proof.tree_size))
    if wrong.expected != honest.path[wrong.position]
        or wrong.expected == proof.path[wrong.position] {
      fail Wrong { audit: name, found }
    }
  }
}

// The last entry of each of the newest trees. One in fifty has a forged sibling.
fn last_entries_of(tree: Tree) -> List<Proof> {
  List.filled_by(batch_size, at => {
    size = oldest + at
    proof = tree.proof(size - 1, size)
    if size % 50 == 0 { forge(proof, 0, at) } else { proof }
  })
}

// The proof from each of those sizes to the next.
fn shuffled_steps(tree: Tree) -> List<ConsistencyProof> {
  var rng = random.new(2)
  var steps = List.filled_by(batch_size - 1, at => tree.consistency(oldest + at, oldest + at + 1))
  rng.shuffle(edit steps)
  steps
}

// Each size's head is the root that its first proof leads to, whatever log that's from.
fn heads_of(proofs: [Proof]) -> Map<u64, Hash> {
  var heads = Map<u64, Hash>()
  for proof in reverse proofs {
    if verify(proof, _ => [0; 32]) is :root_mismatch(root) { heads[proof.tree_size] = root }
  }

  heads
}

// Adds a head for each size that has none, which is the root that its first proof leads to.
fn add_heads(edit heads: Map<u64, Hash>, growth: [ConsistencyProof]) {
  for proof in growth {
    if verify_consistency(proof, _ => [0; 32]) is :root_mismatch(root) {
      _ = heads.get_or_insert(proof.new_size, root)
    }

    new_root = heads[proof.new_size]
    if verify_consistency(proof, _ => new_root) is :fork(root) {
      _ = heads.get_or_insert(proof.old_size, root)
    }
  }
}

// The first and the last entry of the fork that an audit should report.
data Entries { first: u64, last: u64 }

fn check_fork(
  name: Str,
  proofs: [Proof],
  growth: [ConsistencyProof],
  heads: Map<u64, Hash>,
  expected: Entries,
) {
  found = timed(name, proofs, growth, heads).fork
  if found?.first_entry != expected.first or found?.last_entry != expected.last {
    fail WrongFork { audit: name, found }
  }
}

// The last entry of each of the newest trees. The log changes one old entry halfway through them.
fn forked_last_entries(edit tree: Tree) -> List<Proof> {
  List.filled_by(batch_size, at => {
    size = oldest + at
    if size == 990_001 { tree.change_entry(123_456) }
    tree.proof(size - 1, size)
  })
}

// The proof from one old size to each of the newest. The log changes a later entry halfway.
fn forked_growth(edit tree: Tree) -> List<ConsistencyProof> {
  List.filled_by(batch_size, at => {
    size = oldest + at
    if size == 990_001 { tree.change_entry(123_456) }
    tree.consistency(100_000, size)
  })
}

const most_accepted = Totals { consistent: batch_size - 1, reached_newest: 19_600, blamed: 400 }
const half_accepted = Totals { consistent: batch_size - 1, reached_newest: 10_000, blamed: 10_000 }

fn each_size_to_the_next(tree: Tree) {
  check("each size to the next", tree, last_entries_of(tree), shuffled_steps(tree), most_accepted)
}

fn each_size_to_the_newest(tree: Tree) {
  growth = List.filled_by(batch_size - 1, at => tree.consistency(oldest + at, log_size))
  check("each size to the newest", tree, last_entries_of(tree), growth, most_accepted)
}

// Each pair has one entry forged and its neighbor honest, in trees of different sizes. A sibling
// above the lowest 14 may end at its own tree's last entry, and then no other tree has it.
fn forged_pairs(tree: Tree) -> List<Proof> {
  var rng = random.new(1)
  List.filled_by(batch_size, at => {
    proof = tree.proof(at / 2 * 96 + at % 2, oldest + at)
    if at % 2 == 0 { proof } else { forge(proof, rng.below(14), at) }
  })
}

fn every_other_proof_forged(tree: Tree) {
  check("every other proof forged", tree, forged_pairs(tree), shuffled_steps(tree), half_accepted)
}

// Each consistency proof gives the group a new largest size, which makes the longest way to it.
fn oldest_size_to_each(tree: Tree) {
  proofs = forged_pairs(tree)
  growth = List.filled_by(batch_size - 1, at => tree.consistency(oldest, log_size - at))
  check("the oldest size to each", tree, proofs, growth, half_accepted)
  check("the same, the other way round", tree, proofs, growth.reversed(), half_accepted)
}

// These sizes are all over the log, so their proofs have few nodes in common.
fn scattered_sizes(tree: Tree) {
  var sizes = List.filled_by(batch_size, at => log_size - 49 * at), rng = random.new(1)
  rng.shuffle(edit sizes)
  growth = List.filled_by(
    batch_size - 1,
    at => tree.consistency(min(sizes[at], sizes[at + 1]), max(sizes[at], sizes[at + 1])),
  )

  proofs = List.filled_by(batch_size, at => {
    proof = tree.proof(at, sizes[at])
    if at % 2 == 0 { proof } else { forge(proof, 0, at) }
  })

  check("scattered sizes, chained at random", tree, proofs, growth, half_accepted)
}

fn scattered_growth(tree: Tree) -> List<ConsistencyProof> {
  List.filled_by(batch_size, at => tree.consistency(at * 48 + 25, log_size - batch_size - at))
}

// These have the most nodes to compare, since their entries and their sizes are all different.
fn scattered_entries(tree: Tree) {
  proofs = List.filled_by(batch_size, at => tree.proof(at * 48, log_size - at))
  totals = Totals { consistent: batch_size, reached_newest: 1, blamed: 0 }
  check("scattered entries and old sizes", tree, proofs, scattered_growth(tree), totals)
}

// Gives each proof a first hash that no other has.
fn forge_each(take growth: List<ConsistencyProof>) -> List<ConsistencyProof> {
  for at, edit proof in growth { proof.path[0] = hash_leaf("forgery {at}") }
  growth
}

fn flood_of_growth(tree: Tree) -> List<ConsistencyProof> {
  forge_each(List.filled(batch_size, tree.consistency((1 << 19) - 1, log_size)))
}

// This shares nothing, and has the most nodes to remember.
fn both_kinds_forged(tree: Tree) {
  honest = tree.proof(0, oldest)
  proofs = List.filled_by(batch_size - 1, at => forge(honest, 0, at)) + [honest]
  totals = Totals { consistent: 0, reached_newest: 0, blamed: batch_size - 1 }
  check("both kinds forged in every way", tree, proofs, flood_of_growth(tree), totals)
}

// Each head is of a log of its own, so the accepted proofs have no hash in common above their
// leaves. Proof 1 fails, so there's blame to look for too. Proof 2 gives the flood its old root.
fn proofs_of_own_logs(tree: Tree) -> List<Proof> {
  var proofs = List.filled_by(batch_size, at => forge(tree.proof(at * 48, oldest + at), 0, at))
  proofs[1] = forge(proofs[0], 0, -1)
  proofs[2] = tree.proof(96, (1 << 19) - 1)
  proofs
}

// Proof 0 climbs through entries 0 to 63, which proof 2 has as a sibling.
fn a_log_for_each_head(tree: Tree) {
  (proofs, growth) = (proofs_of_own_logs(tree), flood_of_growth(tree))
  fork = Entries { first: 0, last: 63 }
  check_fork("a log for each head, and all growth forged", proofs, growth, heads_of(proofs), fork)
}

// Each consistency proof passes, and is of a log of its own too. The first has entries 0 to 15 as a
// sibling, and inclusion proof 0 climbs through those.
fn a_log_for_each_proof(tree: Tree) {
  (proofs, growth) = (proofs_of_own_logs(tree), forge_each(scattered_growth(tree)))
  var heads = heads_of(proofs)
  add_heads(edit heads, growth)
  fork = Entries { first: 0, last: 15 }
  check_fork("a log for each proof of either kind", proofs, growth, heads, fork)
}

fn consistency_proofs_alone(take tree: Tree) {
  growth = forked_growth(edit tree)
  var heads = Map<u64, Hash>()
  add_heads(edit heads, growth)
  fork = Entries { first: 114_688, last: 131_071 }
  check_fork("consistency proofs alone, forked halfway", [], growth, heads, fork)
}

fn one_entry_changed(take tree: Tree) {
  growth = shuffled_steps(tree)
  proofs = forked_last_entries(edit tree)
  fork = Entries { first: 0, last: 524_287 }
  check_fork("one entry changed, halfway", proofs, growth, heads_of(proofs), fork)
}

fn main() {
  tree = Tree.new(log_size)
  each_size_to_the_next(tree)
  each_size_to_the_newest(tree)
  every_other_proof_forged(tree)
  oldest_size_to_each(tree)
  scattered_sizes(tree)
  scattered_entries(tree)
  both_kinds_forged(tree)
  a_log_for_each_head(tree)
  a_log_for_each_proof(tree)
  consistency_proofs_alone(tree)
  one_entry_changed(tree)
}
