// Laws that relate a batch or an audit to single proofs, and to the log itself. This file is only
// here for its proofs.

part proofs/proved

import ./auditing { consistent_links }
import ./audit_blame { confirms }
import ./chains { Chain, Link, share }
import ./collisions { collide }
import ./forks { Evidence, Fork, ForkSide, is_at_or_before }
import ./growth { extends, logs_collide, path_collides }
import ./hashing { std_follows_fips }
import ./inclusion {
  AuditReport, ConsistencyProof, ConsistencyVerdict, Hash, Outcome, Proof, audit, verify,
  verify_batch, verify_consistency,
}
import ./levels { Level, NodeLevel, has_sibling, index_within, is_right_child, size_within }
import ./lookups { are_enough, is_needed, look_up }
import ./rfc9162 {
  audit_path_length, implied_new_root, implied_root, is_audit_path, is_subproof, split, tree_hash,
}
import ./spans {
  KnownNode, Span, ancestor_span, has_node, is_ancestor, is_on_path, is_sibling, shows_node,
  sibling_span,
}
import ./verdicts { is_verdict_of }
import ./witnesses { ForkSource }

// In these laws, the history can be any table of roots, and the other proofs anything at all.
pub type Heads = Map<u64, Hash>

pub proof fn batch_equals_alone(proofs: [Proof], at: Size, heads: Heads) {
  require at < proofs.size
  claim if std_follows_fips() {
    verify_batch(proofs, size => heads.get(size))[at].verdict
      == verify(proofs[at], size => heads.get(size))
  }
}

pub proof fn honest_proof_is_accepted(proof: Proof, heads: Heads, leaves: [Hash]) {
  require is_about(proof, leaves, heads)
  require proof.leaf_hash == leaves[proof.index] and is_audit_path(proof.path, proof.index, leaves)
  claim verify(proof, size => heads.get(size)) is :included

  audit_path_leads_to_root(proof.index, leaves, proof.path)
}

// Nothing else in a batch can make an honest proof fail, or have one of its siblings blamed.
pub proof fn honest_proof_is_accepted_in_a_batch(
  proofs: [Proof],
  at: Size,
  heads: Heads,
  leaves: [Hash],
) {
  require at < proofs.size and is_about(proofs[at], leaves, heads)
  require proofs[at].leaf_hash == leaves[proofs[at].index]
  require is_audit_path(proofs[at].path, proofs[at].index, leaves)
  claim if std_follows_fips() {
    verify_batch(proofs, size => heads.get(size))[at]
      is Outcome { verdict: :included, wrong_sibling: none }
  }

  audit_path_leads_to_root(proofs[at].index, leaves, proofs[at].path)
}

// To have an entry accepted at an index where the log doesn't have it, you have to break SHA-256.
pub proof fn forgery_needs_a_collision(proof: Proof, heads: Heads, leaves: [Hash]) {
  require is_about(proof, leaves, heads) and proof.leaf_hash != leaves[proof.index]
  claim if verify(proof, size => heads.get(size)) is :included {
    has_collision(proof.index, leaves, proof.leaf_hash, proof.path)
  }

  other_leaf_collides(proof.index, leaves, proof.leaf_hash, proof.path)
}

// Nothing else in a batch can help with that.
pub proof fn forgery_in_a_batch_needs_a_collision(
  proofs: [Proof],
  at: Size,
  heads: Heads,
  leaves: [Hash],
) {
  require at < proofs.size and is_about(proofs[at], leaves, heads)
  require proofs[at].leaf_hash != leaves[proofs[at].index]
  claim if std_follows_fips()
      and verify_batch(proofs, size => heads.get(size))[at].verdict is :included {
    has_collision(proofs[at].index, leaves, proofs[at].leaf_hash, proofs[at].path)
  }

  other_leaf_collides(proofs[at].index, leaves, proofs[at].leaf_hash, proofs[at].path)
}

pub proof fn audit_equals_alone(
  proofs: [Proof],
  consistency_proofs: [ConsistencyProof],
  heads: Heads,
) {
  claim every at, proof in proofs {
    audit(proofs, consistency_proofs, size => heads.get(size)).inclusion[at].verdict
      == verify(proof, size => heads.get(size))
  }

  claim every at, proof in consistency_proofs {
    audit(proofs, consistency_proofs, size => heads.get(size)).consistency[at]
      == verify_consistency(proof, size => heads.get(size))
  }
}

pub proof fn honest_growth_is_consistent(
  proof: ConsistencyProof,
  heads: Heads,
  older: [Hash],
  newer: [Hash],
) {
  require are_about(proof, older, newer, heads) and extends(newer, older)
  require is_subproof(proof.path, proof.old_size, newer, true)
  claim verify_consistency(proof, size => heads.get(size)) is :consistent

  growth.subproof_leads_to_roots(proof.old_size, newer, tree_hash(older), proof.path, true)
}

// Whatever the path is, a log can only hide a change to its entries by breaking SHA-256.
pub proof fn hidden_fork_needs_a_collision(
  proof: ConsistencyProof,
  heads: Heads,
  older: [Hash],
  newer: [Hash],
) {
  require are_about(proof, older, newer, heads) and not extends(newer, older)
  claim if verify_consistency(proof, size => heads.get(size)) is :consistent {
    path_collides(proof.old_size, newer, tree_hash(older), proof.path)
      or logs_collide(older, newer[..older.size])
  }

  growth.old_root_is_true(proof.old_size, newer, tree_hash(older), proof.path, true)
  growth.one_root_one_log(older, newer[..older.size])
}

// Nor can anyone who sends a path make an honest log look forked.
pub proof fn false_fork_needs_a_collision(
  proof: ConsistencyProof,
  heads: Heads,
  older: [Hash],
  newer: [Hash],
) {
  require are_about(proof, older, newer, heads) and extends(newer, older)
  claim if verify_consistency(proof, size => heads.get(size)) is :fork(_) {
    path_collides(proof.old_size, newer, tree_hash(older), proof.path)
  }

  growth.old_root_is_true(proof.old_size, newer, tree_hash(older), proof.path, true)
}

// It takes only two sides that hold up alone, whatever else is in the audit.
pub proof fn shown_fork_is_reported(
  proofs: [Proof],
  consistency_proofs: [ConsistencyProof],
  heads: Heads,
  span: Span,
  a: ForkSide,
  b: ForkSide,
) {
  require holds_up(a, span, proofs, consistency_proofs, heads)
    and holds_up(b, span, proofs, consistency_proofs, heads)
  require a.hash != b.hash
  claim is_at_or_before(audit(proofs, consistency_proofs, size => heads.get(size)).fork, span)

  report = audit(proofs, consistency_proofs, size => heads.get(size))
  roots = look_up(proofs, consistency_proofs, size => heads.get(size))
  report_heeds(report, Evidence { proofs, consistency_proofs, roots }, heads, span, a, b)
}

// An accepted proof's root can always be one of those sides, however tall its tree is.
pub proof fn root_is_a_node(proof: Proof, root: Hash) {
  require proof.is_well_formed() and root == proof.root()
  claim has_node(proof, Span { first: 0, last: proof.tree_size - 1 }, root)

  top = levels.height(proof.tree_size)
  levels.top_is_whole_tree(proof.index, proof.tree_size)
  spans.ancestor_is_the_subtree(proof.index, proof.tree_size, top)
  prove is_ancestor(proof, top, Span { first: 0, last: proof.tree_size - 1 }, root)
}

// Neither the order of the proofs nor repeating some can move a fork.
pub proof fn fork_is_the_same_in_any_order(
  proofs: [Proof],
  consistency_proofs: [ConsistencyProof],
  shuffled: [Proof],
  shuffled_consistency: [ConsistencyProof],
  heads: Heads,
) {
  require has_all(shuffled, shuffled_consistency, proofs, consistency_proofs)
  require has_all(proofs, consistency_proofs, shuffled, shuffled_consistency)
  claim audit(proofs, consistency_proofs, size => heads.get(size)).fork.map(fork => fork.span())
    == audit(shuffled, shuffled_consistency, size => heads.get(size)).fork.map(fork => fork.span())

  report = audit(proofs, consistency_proofs, size => heads.get(size))
  roots = look_up(proofs, consistency_proofs, size => heads.get(size))
  other_report = audit(shuffled, shuffled_consistency, size => heads.get(size))
  other_roots = look_up(shuffled, shuffled_consistency, size => heads.get(size))
  one = Evidence { proofs, consistency_proofs, roots }
  other = Evidence {
    proofs: shuffled,
    consistency_proofs: shuffled_consistency,
    roots: other_roots,
  }

  more_proofs_keep_a_fork(report, one, other_report, other, heads)
  more_proofs_keep_a_fork(other_report, other, report, one, heads)
}

// The leaves behind each stored root. They needn't have anything in common, so the log may have
// forked in any way.
pub type Logs = Map<u64, List<Hash>>

// A sibling that's blamed is wrong for its own tree, and the hash that's expected is the right one.
pub proof fn right_sibling_is_never_blamed(
  proofs: [Proof],
  consistency_proofs: [ConsistencyProof],
  at: Size,
  right_path: List<Hash>,
  heads: Heads,
  logs: Logs,
) {
  require are_roots_of(heads, logs) and not audit_collides(proofs, consistency_proofs, logs)
  require at < proofs.size and is_right_path(right_path, proofs[at], logs)
  claim if audit(proofs, consistency_proofs, size => heads.get(size)).inclusion[at].wrong_sibling
      is some(wrong) {
    right_path.get(wrong.position) == wrong.expected
      and proofs[at].path.get(wrong.position) != wrong.expected
  }

  report = audit(proofs, consistency_proofs, size => heads.get(size))
  if report.inclusion[at].wrong_sibling is some(wrong) {
    links = consistent_links(consistency_proofs, report.consistency)
    witness = proofs[wrong.confirmed_by]
    consistent_logs_only_grew(proofs, consistency_proofs, report.consistency, heads, logs)
    accepted_proof_is_honest(witness, heads, logs)
    confirmed_hash_is_right(
      witness,
      proofs[at],
      right_path,
      wrong.level,
      wrong.expected,
      links,
      logs,
    )
  }
}

// An entry is only said to have reached a head whose log has it, at the same index.
pub proof fn largest_tree_has_the_entry(
  proofs: [Proof],
  consistency_proofs: [ConsistencyProof],
  at: Size,
  heads: Heads,
  logs: Logs,
) {
  require are_roots_of(heads, logs) and not audit_collides(proofs, consistency_proofs, logs)
  require at < proofs.size
  claim if audit(proofs, consistency_proofs, size => heads.get(size)).inclusion[at].largest_size
      is some(size) {
    logs.get(size) is some(leaves)
      and proofs[at].index < leaves.size
      and leaves[proofs[at].index] == proofs[at].leaf_hash
  }

  report = audit(proofs, consistency_proofs, size => heads.get(size))
  if report.inclusion[at].largest_size is some(size) {
    links = consistent_links(consistency_proofs, report.consistency)
    consistent_logs_only_grew(proofs, consistency_proofs, report.consistency, heads, logs)
    accepted_proof_is_honest(proofs[at], heads, logs)
    sharers_agree(logs, links, proofs[at].tree_size, size, proofs[at].index)
  }
}

// Nobody who sends proofs can make a log that only grew look forked. The two logs that are named
// really have different entries under the node, and each hash is its own log's.
pub proof fn reported_fork_is_real(
  proofs: [Proof],
  consistency_proofs: [ConsistencyProof],
  heads: Heads,
  logs: Logs,
) {
  require are_roots_of(heads, logs) and not audit_collides(proofs, consistency_proofs, logs)
  claim if audit(proofs, consistency_proofs, size => heads.get(size)).fork is some(fork) {
    is_real(fork, logs)
  }

  report = audit(proofs, consistency_proofs, size => heads.get(size))
  roots = look_up(proofs, consistency_proofs, size => heads.get(size))
  evidence = Evidence { proofs, consistency_proofs, roots }
  if report.fork is some(fork) {
    side_is_true(fork.smaller, fork.span(), evidence, heads, logs)
    side_is_true(fork.larger, fork.span(), evidence, heads, logs)
  }
}

pub spec fn is_real(fork: Fork, logs: Logs) -> Bool {
  Fork { first_entry, last_entry, smaller, larger } = fork
  first_entry <= last_entry < smaller.tree_size < larger.tree_size
    and logs.get(smaller.tree_size) is some(older)
    and logs.get(larger.tree_size) is some(newer)
    and older.size == smaller.tree_size
    and newer.size == larger.tree_size
    and older[first_entry..last_entry + 1] != newer[first_entry..last_entry + 1]
    and smaller.hash == tree_hash(older[first_entry..last_entry + 1])
    and larger.hash == tree_hash(newer[first_entry..last_entry + 1])
}

// Whether this is a proof that's accepted or consistent alone, or a stored root whose size a
// well-formed proof has, with its own size and its own hash for the node over a span.
pub spec fn holds_up(
  side: ForkSide,
  span: Span,
  proofs: [Proof],
  consistency_proofs: [ConsistencyProof],
  heads: Heads,
) -> Bool {
  ForkSide { source, tree_size, hash } = side
  match source {
    :inclusion_proof(at) => proofs.get(at) is some(proof)
      and proof.tree_size == tree_size
      and is_verdict_of(:included, proof, heads.get(tree_size))
      and has_node(proof, span, hash)
    :consistency_proof(at) => consistency_proofs.get(at) is some(proof)
      and proof.new_size == tree_size
      and shows_node(
        proof,
        KnownNode { span, hash },
        heads.get(proof.old_size),
        heads.get(tree_size),
      )
    :stored_root => is_needed(tree_size, proofs, consistency_proofs)
      and heads.get(tree_size) == hash
      and span.first == 0
      and span.last + 1 == tree_size
  }
}

pub spec fn has_all(
  proofs: [Proof],
  consistency_proofs: [ConsistencyProof],
  other_proofs: [Proof],
  other_consistency: [ConsistencyProof],
) -> Bool {
  (every proof in other_proofs { proofs.has(proof) })
    and every proof in other_consistency { consistency_proofs.has(proof) }
}

pub spec fn are_roots_of(heads: Heads, logs: Logs) -> Bool {
  every size, root in heads {
    size == 0
      or (logs.get(size) is some(leaves) and leaves.size == size and root == tree_hash(leaves))
  }
}

// Whether this is the path that the log of the proof's own size would send for its index.
pub spec fn is_right_path(path: [Hash], proof: Proof, logs: Logs) -> Bool {
  logs.get(proof.tree_size) is some(leaves)
    and proof.index < proof.tree_size == leaves.size
    and is_audit_path(path, proof.index, leaves)
}

// Whether one of an audit's proofs shows a collision with the logs that it's about.
pub spec fn audit_collides(
  proofs: [Proof],
  consistency_proofs: [ConsistencyProof],
  logs: Logs,
) -> Bool {
  (any proof in proofs { inclusion_collides(proof, logs) })
    or any proof in consistency_proofs { consistency_collides(proof, logs) }
}

spec fn inclusion_collides(proof: Proof, logs: Logs) -> Bool {
  logs.get(proof.tree_size) is some(leaves)
    and proof.index < proof.tree_size == leaves.size
    and has_collision(proof.index, leaves, proof.leaf_hash, proof.path)
}

spec fn consistency_collides(proof: ConsistencyProof, logs: Logs) -> Bool {
  0 < proof.old_size <= proof.new_size
    and logs.get(proof.old_size) is some(older)
    and logs.get(proof.new_size) is some(newer)
    and older.size == proof.old_size
    and newer.size == proof.new_size
    and (path_collides(proof.old_size, newer, tree_hash(older), proof.path)
      or logs_collide(older, newer[..older.size]))
}

// Whether the proof is between the sizes of these two logs, and the history has their true roots.
pub spec fn are_about(proof: ConsistencyProof, older: [Hash], newer: [Hash], heads: Heads) -> Bool {
  0 < proof.old_size <= proof.new_size
    and proof.old_size == older.size
    and proof.new_size == newer.size
    and heads.get(proof.old_size) is some(old_root)
    and old_root == tree_hash(older)
    and heads.get(proof.new_size) is some(new_root)
    and new_root == tree_hash(newer)
}

// Whether the proof is for an index in this log, and the history has the log's true root.
pub spec fn is_about(proof: Proof, leaves: [Hash], heads: Heads) -> Bool {
  proof.index < proof.tree_size
    and proof.tree_size == leaves.size
    and heads.get(proof.tree_size) is some(root)
    and root == tree_hash(leaves)
}

// Whether some node on the path has other children than the log's node there, but the same hash.
pub spec fn has_collision(index: u64, leaves: [Hash], leaf: Hash, path: [Hash]) -> Bool {
  require index < leaves.size <= u64.max_value()
  decreases leaves.size

  if leaves.size == 1 or path.size == 0 { return false }
  size = u64(leaves.size)
  left = split(size)
  sibling: [u8] = path[path.size - 1]
  below = path[..path.size - 1]
  real_left = tree_hash(leaves[..left])
  real_right = tree_hash(leaves[left..])
  if index < left {
    collide(implied_root(index, left, leaf, below), sibling, real_left, real_right)
      or has_collision(index, leaves[..left], leaf, below)
  } else {
    collide(sibling, implied_root(index - left, size - left, leaf, below), real_left, real_right)
      or has_collision(index - left, leaves[left..], leaf, below)
  }
}

proof fn audit_path_leads_to_root(index: u64, leaves: [Hash], path: [Hash]) {
  require index < leaves.size <= u64.max_value() and is_audit_path(path, index, leaves)
  claim path.size == audit_path_length(index, u64(leaves.size))
  claim implied_root(index, u64(leaves.size), leaves[index], path) == tree_hash(leaves)
  decreases leaves.size

  if leaves.size > 1 {
    left = split(u64(leaves.size))
    if index < left {
      audit_path_leads_to_root(index, leaves[..left], path[..path.size - 1])
    } else {
      audit_path_leads_to_root(index - left, leaves[left..], path[..path.size - 1])
    }
  }
}

// Only the log's own leaf and path lead to its root without a collision.
proof fn other_leaf_collides(index: u64, leaves: [Hash], leaf: Hash, path: [Hash]) {
  require index < leaves.size <= u64.max_value()
  claim if path.size == audit_path_length(index, u64(leaves.size))
      and implied_root(index, u64(leaves.size), leaf, path) == tree_hash(leaves) {
    (leaf == leaves[index] and is_audit_path(path, index, leaves))
      or has_collision(index, leaves, leaf, path)
  }

  decreases leaves.size

  if leaves.size > 1 and path.size > 0 {
    left = split(u64(leaves.size))
    if index < left {
      other_leaf_collides(index, leaves[..left], leaf, path[..path.size - 1])
    } else {
      other_leaf_collides(index - left, leaves[left..], leaf, path[..path.size - 1])
    }
  }
}
