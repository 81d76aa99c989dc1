// Checks and times audits of 20,000 proofs of each kind, friendly and hostile.

import inclusion {
  AuditReport, ConsistencyProof, Fork, Hash, Proof, audit, hash_leaf, verify, verify_consistency,
}
import random
import ../bench/batches { batch_size }
import ../bench/logs { Tree, forge }

const log_size = 1_000_000
const oldest = log_size - batch_size + 1

// The totals that an audit should report.
data Totals { consistent: Int, reached_newest: Int, blamed: Int }

data Wrong { audit: Text, found: Totals }
data WrongVerdicts { audit: Text }
data WrongFork { audit: Text, found: Fork? }
data Slow { audit: Text }

// Runs an audit, and compares its verdicts and its time with checking the proofs one by one.
fn timed(
  name: Str,
  proofs: [Proof],
  growth: [ConsistencyProof],
  heads: Map<u64, Hash>,
) -> AuditReport {
  start = Clock.monotonic()
  report = audit(proofs, growth, size => heads.get(size))
  audit_done = Clock.monotonic()
  verdicts = proofs.map(proof => verify(proof, size => heads.get(size)))
  growth_verdicts = growth.map(proof => verify_consistency(proof, size => heads.get(size)))
  (together, alone) = (audit_done - start, Clock.monotonic() - audit_done)
  Console.print("{name}: {together} as an audit, {alone} one by one")

  // A limit of a second would depend on the machine and its load. This catches a quadratic step.
  if together > alone * 20 { fail Slow { audit: name } }

  if report.consistency != growth_verdicts
      or report.inclusion.map(outcome => outcome.verdict) != verdicts {
    fail WrongVerdicts { audit: name }
  }

  report
}

fn check(name: Str, tree: Tree, proofs: [Proof], growth: [ConsistencyProof], expected: Totals) {
  sizes = proofs.map(proof => proof.tree_size)
    + growth.flat_map(proof => [proof.old_size, proof.new_size])
  report = timed(name, proofs, growth, Map.of(sizes, size => (size, tree.root(0, Int(size)))))
  found = Totals {
    consistent: report.consistency.count(verdict => verdict == :consistent),
    reached_newest: report.inclusion.count(outcome => outcome.largest_size == log_size),
    blamed: report.inclusion.count(outcome => outcome.wrong_sibling is not none),
  }

  if found != expected { fail Wrong { audit: name, found } }
  if report.fork is not none { fail WrongFork { audit: name, found: report.fork } }

  for at, proof in proofs {
    wrong = report.inclusion[at].wrong_sibling else continue
    honest = tree.proof(Int(proof.index), Int(proof.tree_size))
    if wrong.expected != honest.path[wrong.position]
        or wrong.expected == proof.path[wrong.position] {
      fail Wrong { audit: name, found }
    }
  }
}

// The last entry of each of the newest trees. One in fifty has a forged sibling.
fn last_entries_of(tree: Tree) -> List<Proof> {
  List.filled_by(batch_size, at => {
    size = oldest + at
    proof = tree.proof(size - 1, size)
    if size % 50 == 0 { forge(proof, 0, at) } else { proof }
  })
}

// The proof from each of those sizes to the next.
fn shuffled_steps(tree: Tree) -> List<ConsistencyProof> {
  var rng = random.new(2)
  var steps = List.filled_by(batch_size - 1, at => tree.consistency(oldest + at, oldest + at + 1))
  rng.shuffle(edit steps)
  steps
}

// Each size's head is the root that its first proof leads to, whatever log that's from.
fn heads_of(proofs: [Proof]) -> Map<u64, Hash> {
  var heads = Map<u64, Hash>()
  for proof in reverse proofs {
    if verify(proof, _ => [0; 32]) is :root_mismatch(root) { heads[proof.tree_size] = root }
  }

  heads
}

// Adds a head for each size that has none, which is the root that its first proof leads to.
fn add_heads(edit heads: Map<u64, Hash>, growth: [ConsistencyProof]) {
  for proof in growth {
    if verify_consistency(proof, _ => [0; 32]) is :root_mismatch(root) {
      _ = heads.get_or_insert(proof.new_size, root)
    }

    new_root = heads[proof.new_size]
    if verify_consistency(proof, _ => new_root) is :fork(root) {
      _ = heads.get_or_insert(proof.old_size, root)
    }
  }
}

fn check_fork(
  name: Str,
  proofs: [Proof],
  growth: [ConsistencyProof],
  heads: Map<u64, Hash>,
  first: u64,
  last: u64,
) {
  found = timed(name, proofs, growth, heads).fork
  if found?.first_entry != first or found?.last_entry != last {
    fail WrongFork { audit: name, found }
  }
}

// The last entry of each of the newest trees. The log changes one old entry halfway through them.
fn forked_last_entries(edit tree: Tree) -> List<Proof> {
  List.filled_by(batch_size, at => {
    size = oldest + at
    if size == 990_001 { tree.change_entry(123_456) }
    tree.proof(size - 1, size)
  })
}

// The proof from one old size to each of the newest. The log changes a later entry halfway.
fn forked_growth(edit tree: Tree) -> List<ConsistencyProof> {
  List.filled_by(batch_size, at => {
    size = oldest + at
    if size == 990_001 { tree.change_entry(123_456) }
    tree.consistency(100_000, size)
  })
}

fn main() {
  var tree = Tree.new(log_size)
  var rng = random.new(1)

  (last_entries, steps) = (last_entries_of(tree), shuffled_steps(tree))
  all_joined = Totals { consistent: batch_size - 1, reached_newest: 19_600, blamed: 400 }
  check("each size to the next", tree, last_entries, steps, all_joined)

  to_newest = List.filled_by(batch_size - 1, at => tree.consistency(oldest + at, log_size))
  check("each size to the newest", tree, last_entries, to_newest, all_joined)

  // Each pair has one entry forged and its neighbor honest, in trees of different sizes. A sibling
  // above the lowest 14 may end at its own tree's last entry, and then no other tree has it.
  pairs = List.filled_by(batch_size, at => {
    proof = tree.proof(at / 2 * 96 + at % 2, oldest + at)
    if at % 2 == 0 { proof } else { forge(proof, rng.below(14), at) }
  })

  half = Totals {
    consistent: batch_size - 1,
    reached_newest: batch_size / 2,
    blamed: batch_size / 2,
  }

  check("every other proof forged", tree, pairs, steps, half)

  // Each proof gives the group a new largest size, which makes the longest way to it.
  fan = List.filled_by(batch_size - 1, at => tree.consistency(oldest, log_size - at))
  check("the oldest size to each", tree, pairs, fan, half)
  check("the same, the other way round", tree, pairs, fan.reversed(), half)

  // These sizes are all over the log, so their proofs have few nodes in common.
  var sizes = List.filled_by(batch_size, at => log_size - 49 * at)
  rng.shuffle(edit sizes)
  zigzag = List.filled_by(
    batch_size - 1,
    at => tree.consistency(min(sizes[at], sizes[at + 1]), max(sizes[at], sizes[at + 1])),
  )

  early = List.filled_by(batch_size, at => {
    proof = tree.proof(at, sizes[at])
    if at % 2 == 0 { proof } else { forge(proof, 0, at) }
  })

  check("scattered sizes, chained at random", tree, early, zigzag, half)

  // These have the most nodes to compare, since their entries and their sizes are all different.
  apart = List.filled_by(batch_size, at => tree.proof(at * 48, log_size - at))
  far_growth =
    List.filled_by(batch_size, at => tree.consistency(at * 48 + 25, log_size - batch_size - at))
  check("scattered entries and old sizes", tree, apart, far_growth, Totals {
    consistent: batch_size,
    reached_newest: 1,
    blamed: 0,
  })

  // This shares nothing, and has the most nodes to remember.
  flood = List.filled_by(batch_size - 1, at => forge(pairs[0], 0, at)) + [pairs[0]]
  forged_growth = List.filled_by(batch_size, at => {
    var proof = tree.consistency((1 << 19) - 1, log_size)
    proof.path[0] = hash_leaf("forgery {at}")
    proof
  })

  check("both kinds forged in every way", tree, flood, forged_growth, Totals {
    consistent: 0,
    reached_newest: 0,
    blamed: batch_size - 1,
  })

  // Each head is of a log of its own, so the accepted proofs have no hash in common above their
  // leaves. One proof fails, so there's blame to look for too, and the growth has its roots.
  var own_logs = List.filled_by(batch_size, at => forge(tree.proof(at * 48, oldest + at), 0, at))
  own_logs[1] = forge(own_logs[0], 0, -1)
  own_logs[2] = tree.proof(96, (1 << 19) - 1)

  // Proof 0 climbs through entries 0 to 63, which proof 2 has as a sibling.
  check_fork(
    "a log for each head, and all growth forged",
    own_logs,
    forged_growth,
    heads_of(own_logs),
    0,
    63,
  )

  // Now each consistency proof passes, and is of a log of its own too. The first has entries 0 to
  // 15 as a sibling, and proof 0 climbs through those.
  own_growth = List.filled_by(batch_size, at => {
    var proof = far_growth[at]
    proof.path[0] = hash_leaf("forgery {at}")
    proof
  })

  var own_heads = heads_of(own_logs)
  add_heads(edit own_heads, own_growth)
  check_fork("a log for each proof of either kind", own_logs, own_growth, own_heads, 0, 15)

  var other = copy tree
  growth = forked_growth(edit other)
  var heads = Map<u64, Hash>()
  add_heads(edit heads, growth)
  check_fork("consistency proofs alone, forked halfway", [], growth, heads, 114_688, 131_071)

  forked = forked_last_entries(edit tree)
  check_fork("one entry changed, halfway", forked, steps, heads_of(forked), 0, 524_287)
}
