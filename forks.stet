// Finds a node that two of an audit's witnesses have different hashes for.

part proofs/forks

import ./consistency { ConsistencyProof }
import ./hashing { Hash, same_hash }
import ./lookups { Roots, root_in }
import ./paths { Proof }
import ./spans { KnownNode, Span, has_node, shows_node, span_from }
import ./verdicts { Verdict, is_verdict_of }
import ./witnesses {
  ForkSource, Witness, are_accepted, are_consistent, are_stored_roots, stored_roots,
}

// A node that two trees have different hashes for, and something from each that shows it.
pub data Fork { first_entry: u64, last_entry: u64, smaller: ForkSide, larger: ForkSide }

pub data ForkSide {
  source: ForkSource,
  tree_size: u64,  // For a consistency proof, this is its new size.
  hash: Hash,      // What it has for the node.
}

Fork is Shown {
  fn text(self) -> Text {
    (first, second) = match (@smaller.source, @larger.source) {
      (:inclusion_proof(a), :inclusion_proof(b)) => ("proof {a}", "proof {b}")
      else => ("{@smaller.source}", "{@larger.source}")
    }

    "the log forked over entries {@first_entry} to {@last_entry}: "
      + "{first}, in the tree of size {@smaller.tree_size}, disagrees with "
      + "{second}, in the tree of size {@larger.tree_size}"
  }
}

internal spec fn Fork.span(self) -> Span { Span { first: @first_entry, last: @last_entry } }

// All that an audit was given, and the roots that it asked about.
pub data Evidence { proofs: [Proof], consistency_proofs: [ConsistencyProof], roots: read Roots }

// Whether this is an accepted proof, a consistent proof or a stored root, with its own size and its
// own hash for the node over a span.
pub spec fn Evidence.shows(self, side: ForkSide, span: Span) -> Bool {
  opaque
  ForkSide { source, tree_size, hash } = side
  root = root_in(@roots, tree_size)
  match source {
    :inclusion_proof(at) => @proofs.get(at) is some(proof)
      and proof.tree_size == tree_size
      and is_verdict_of(:included, proof, root)
      and has_node(proof, span, hash)
    :consistency_proof(at) => @consistency_proofs.get(at) is some(proof)
      and proof.new_size == tree_size
      and shows_node(proof, KnownNode { span, hash }, root_in(@roots, proof.old_size), root)
    :stored_root => tree_size > 0 and span == span_from(0, tree_size) and root == hash
  }
}

// Whether the two sides that a fork names really disagree about its node.
pub spec fn Evidence.shows_fork(self, fork: Fork) -> Bool {
  @shows(fork.smaller, fork.span())
    and @shows(fork.larger, fork.span())
    and fork.smaller.hash != fork.larger.hash
    and fork.smaller.tree_size <= fork.larger.tree_size
}

// Whether there's a fork that ends before a span does, or ends with it and has no more entries.
pub spec fn is_at_or_before(found: Fork?, span: Span) -> Bool {
  found is some(fork)
    and fork.last_entry <= span.last
    and if fork.last_entry == span.last { fork.first_entry >= span.first }
}

pub spec fn are_inclusion_proofs(a: ForkSide, b: ForkSide) -> Bool {
  a.source is :inclusion_proof(_) and b.source is :inclusion_proof(_)
}

// Whether no two sides disagree about an earlier node than the fork's, or about any at all if
// there's no fork. If two inclusion proofs disagree about its own node, it has to name such a pair.
pub spec fn Evidence.has_nothing_better(self, found: Fork?) -> Bool {
  opaque
  every span: Span {
    every a: ForkSide {
      every b: ForkSide {
        if @shows(a, span) and @shows(b, span) and a.hash != b.hash {
          is_at_or_before(found, span)
            and if found is some(fork) and fork.span() == span and are_inclusion_proofs(a, b) {
              are_inclusion_proofs(fork.smaller, fork.larger)
            }
        }
      }
    }
  }
}

// Returns the fork whose last entry is earliest, and of those the one over the fewest entries.
pub fn earliest(evidence: Evidence, accepted: [Witness], consistent: [Witness]) -> Fork? {
  proved require evidence.has_all_of(:inclusion_proof, accepted)
  proved require are_consistent(consistent, evidence.consistency_proofs, evidence.roots)
  claim if result is some(fork) { evidence.shows_fork(fork) }
  claim evidence.has_nothing_better(result)

  stored = stored_roots(evidence.roots)
  proof evidence.has_consistent(consistent)
  proof evidence.has_stored(stored)

  // The inclusion proofs go first, so that two of them are named wherever they would do.
  var search = Search {}
  search.add(accepted, proof_only(evidence))
  spec first = search
  search.add(consistent, proof_only(evidence))
  spec second = search
  search.add(stored, proof_only(evidence))
  proof search.finds_the_best(first, second, evidence, accepted, consistent, stored)
  search.found
}

// If any two sides disagree about a node, one of them disagrees with the first that had it.
type Search { firsts: Map<Span, ForkSide> = Map(), found: Fork? = none }

fn Search.add(edit self, witnesses: [Witness], evidence: ProofOnly<Evidence>) {
  proved require @is_shown_by(evidence) and evidence.bears_out(witnesses)

  spec is_inclusion_only = (old self).has_only_inclusion_proofs()
    and every witness in witnesses { witness.source is :inclusion_proof(_) }
  claim @is_shown_by(evidence) and @goes_on_from(old self) and @covers_all(witnesses)
  claim if is_inclusion_only { @has_only_inclusion_proofs() }

  for at, Witness { source, tree_size, nodes } in witnesses {
    invariant @is_shown_by(evidence) and @goes_on_from(old self) and @covers_all(witnesses[..at])
    invariant if is_inclusion_only { @has_only_inclusion_proofs() }

    for number, KnownNode { span, hash } in nodes {
      invariant @is_shown_by(evidence) and @goes_on_from(old self) and @covers_all(witnesses[..at])
      invariant if is_inclusion_only { @has_only_inclusion_proofs() }
      invariant every node in nodes[..number] { @covers(node.span, node.hash) }

      @compare(span, ForkSide { source, tree_size, hash })
    }
  }
}

// Only a fork at an earlier node takes the place of one that's been found.
fn Search.compare(edit self, span: Span, side: ForkSide) {
  claim @covers(span, side.hash) and @goes_on_from(old self)

  if not is_earlier(span, @found) { return }
  first = @firsts.get_or_insert(span, side)
  if not same_hash(first.hash, side.hash) { @found = fork_over(span, first, side) }
}

fn is_earlier(span: Span, found: Fork?) -> Bool {
  fork = found else return true
  span.last < fork.last_entry or (span.last == fork.last_entry and span.first > fork.first_entry)
}

fn fork_over(span: Span, a: ForkSide, b: ForkSide) -> Fork {
  (smaller, larger) = if a.tree_size <= b.tree_size { (a, b) } else { (b, a) }
  Fork { first_entry: span.first, last_entry: span.last, smaller, larger }
}
