// Finds a node that two of an audit's accepted proofs, consistent proofs and stored roots have
// different hashes for.
//
// Anyone can send a proof that fails, so those show nothing about the log.

part proofs/forks

import ./consistency { ConsistencyProof }
import ./hashing { Hash, same_hash }
import ./lookups { Roots, root_in }
import ./paths { Proof }
import ./sightings { Sighting, Trail, are_trails, nodes_of }
import ./spans { KnownNode, Span, has_node, shows_node, span_from }
import ./verdicts { Verdict, is_verdict_of }

// A node that two trees have different hashes for, and something from each that shows it.
pub data Fork { first_entry: u64, last_entry: u64, smaller: ForkSide, larger: ForkSide }

pub data ForkSide {
  source: ForkSource,
  tree_size: u64,  // For a consistency proof, this is its new size.
  hash: Hash,      // What it has for the node.
}

// A proof's case holds its place in the audit's list of that kind.
pub type ForkSource = inclusion_proof(Size) | consistency_proof(Size) | stored_root

ForkSource is Shown {
  fn text(self) -> Text {
    match self {
      :inclusion_proof(at) => "inclusion proof {at}"
      :consistency_proof(at) => "consistency proof {at}"
      :stored_root => "the stored root"
    }
  }
}

Fork is Shown {
  fn text(self) -> Text {
    (first, second) = match (@smaller.source, @larger.source) {
      (:inclusion_proof(a), :inclusion_proof(b)) => ("proof {a}", "proof {b}")
      else => ("{@smaller.source}", "{@larger.source}")
    }

    "the log forked over entries {@first_entry} to {@last_entry}: "
      + "{first}, in the tree of size {@smaller.tree_size}, disagrees with "
      + "{second}, in the tree of size {@larger.tree_size}"
  }
}

internal spec fn Fork.span(self) -> Span { Span { first: @first_entry, last: @last_entry } }

// All that an audit was given, and the roots that it asked about.
pub data Evidence { proofs: [Proof], consistency_proofs: [ConsistencyProof], roots: read Roots }

// Whether this is an accepted proof, a consistent proof or a stored root, with its own size and its
// own hash for the node over a span.
pub spec fn Evidence.shows(self, side: ForkSide, span: Span) -> Bool {
  opaque
  ForkSide { source, tree_size, hash } = side
  root = root_in(@roots, tree_size)
  match source {
    :inclusion_proof(at) => @proofs.get(at) is some(proof)
      and proof.tree_size == tree_size
      and is_verdict_of(:included, proof, root)
      and has_node(proof, span, hash)
    :consistency_proof(at) => @consistency_proofs.get(at) is some(proof)
      and proof.new_size == tree_size
      and shows_node(proof, KnownNode { span, hash }, root_in(@roots, proof.old_size), root)
    :stored_root => tree_size > 0 and span == span_from(0, tree_size) and root == hash
  }
}

// Whether the two sides that a fork names really disagree about its node.
pub spec fn Evidence.shows_fork(self, fork: Fork) -> Bool {
  @shows(fork.smaller, fork.span())
    and @shows(fork.larger, fork.span())
    and fork.smaller.hash != fork.larger.hash
    and fork.smaller.tree_size <= fork.larger.tree_size
}

// Whether there's a fork that ends before a span does, or ends with it and has no more entries.
pub spec fn is_at_or_before(found: Fork?, span: Span) -> Bool {
  found is some(fork)
    and fork.last_entry <= span.last
    and if fork.last_entry == span.last { fork.first_entry >= span.first }
}

pub spec fn are_inclusion_proofs(a: ForkSide, b: ForkSide) -> Bool {
  a.source is :inclusion_proof(_) and b.source is :inclusion_proof(_)
}

// Whether no two sides disagree about an earlier node than the fork's, or about any at all if
// there's no fork. If two inclusion proofs disagree about its own node, it has to name such a pair.
pub spec fn Evidence.has_nothing_better(self, found: Fork?) -> Bool {
  opaque
  every span: Span {
    every a: ForkSide {
      every b: ForkSide {
        if @shows(a, span) and @shows(b, span) and a.hash != b.hash {
          is_at_or_before(found, span)
            and if found is some(fork) and fork.span() == span and are_inclusion_proofs(a, b) {
              are_inclusion_proofs(fork.smaller, fork.larger)
            }
        }
      }
    }
  }
}

// Whether these are the nodes that each consistency proof shows.
pub spec fn are_known_nodes(
  known: [List<KnownNode>],
  proofs: [ConsistencyProof],
  roots: Roots,
) -> Bool {
  known.size == proofs.size and every at, proof in proofs {
    every node: KnownNode {
      known[at].has(node)
        == shows_node(proof, node, root_in(roots, proof.old_size), root_in(roots, proof.new_size))
    }
  }
}

// Returns the fork whose last entry is earliest, and of those the one over the fewest entries.
pub fn earliest(
  evidence: Evidence,
  verdicts: [Verdict],
  trails: [Trail],
  known: [List<KnownNode>],
) -> Fork? {
  proved require evidence.has_verdicts(verdicts) and are_trails(trails, evidence.proofs, verdicts)
  proved require are_known_nodes(known, evidence.consistency_proofs, evidence.roots)
  claim if result is some(fork) { evidence.shows_fork(fork) }
  claim evidence.has_nothing_better(result)

  // The inclusion proofs go first, so that two of them are named wherever they would do.
  var search = Search.of_inclusion_proofs(evidence, verdicts, trails)
  spec first = search
  search.add_consistency_proofs(evidence, known)
  search.add_roots(evidence)
  proof search.finds_the_best(first, evidence, known)
  search.found
}

// If any two sides disagree about a node, one of them disagrees with the first that had it.
type Search { firsts: Map<Span, ForkSide> = Map(), found: Fork? = none }

fn Search.of_inclusion_proofs(evidence: Evidence, verdicts: [Verdict], trails: [Trail]) -> Search {
  proved require evidence.has_verdicts(verdicts) and are_trails(trails, evidence.proofs, verdicts)
  claim result.is_shown_by(evidence) and result.has_only_inclusion_proofs()
  claim result.covers_inclusion_proofs(evidence)

  var search = Search {}
  for at, proof in evidence.proofs {
    invariant search.is_shown_by(evidence) and search.has_only_inclusion_proofs()
    invariant search.covers_witnesses(at, evidence.proofs, verdicts)

    if verdicts[at] is not :included { continue }
    seen = nodes_of(proof, at, trails[at])
    for number, each in seen {
      invariant search.is_shown_by(evidence) and search.has_only_inclusion_proofs()
      invariant search.covers_witnesses(at, evidence.proofs, verdicts)
      invariant every k in 0..number { search.covers(seen[k].span, seen[k].hash) }

      proof witness_is_a_side(each, evidence, verdicts)
      side = ForkSide { source: :inclusion_proof(at), tree_size: proof.tree_size, hash: each.hash }
      search.compare(each.span, side)
    }
  }

  proof search.witnesses_are_all(evidence, verdicts)
  search
}

fn Search.add_consistency_proofs(edit self, evidence: Evidence, known: [List<KnownNode>]) {
  proved require are_known_nodes(known, evidence.consistency_proofs, evidence.roots)
  proved require @is_shown_by(evidence)
  claim @is_shown_by(evidence) and @goes_on_from(old self)
  claim every nodes in known {
    every node in nodes { @covers(node.span, node.hash) }
  }

  for at, proof in evidence.consistency_proofs {
    invariant @is_shown_by(evidence) and @goes_on_from(old self)
    invariant every nodes in known[..at] {
      every node in nodes { @covers(node.span, node.hash) }
    }

    for number, KnownNode { span, hash } in known[at] {
      invariant @is_shown_by(evidence) and @goes_on_from(old self)
      invariant every nodes in known[..at] {
        every node in nodes { @covers(node.span, node.hash) }
      }

      invariant every node in known[at][..number] { @covers(node.span, node.hash) }

      @compare(span, ForkSide { source: :consistency_proof(at), tree_size: proof.new_size, hash })
    }
  }
}

fn Search.add_roots(edit self, evidence: Evidence) {
  proved require @is_shown_by(evidence)
  claim @is_shown_by(evidence) and @goes_on_from(old self)
  claim every size, root in evidence.roots { @covers_root(size, root) }

  for tree_size, root in evidence.roots {
    invariant @is_shown_by(evidence) and @goes_on_from(old self)
    invariant every size, other in evidence.roots { _rest.has(size) or @covers_root(size, other) }

    if tree_size > 0 and root is some(hash) {
      @compare(span_from(0, tree_size), ForkSide { source: :stored_root, tree_size, hash })
    }
  }
}

// Only a fork at an earlier node takes the place of one that's been found.
fn Search.compare(edit self, span: Span, side: ForkSide) {
  claim @covers(span, side.hash) and @goes_on_from(old self)

  if not is_earlier(span, @found) { return }
  first = @firsts.get_or_insert(span, side)
  if not same_hash(first.hash, side.hash) { @found = fork_over(span, first, side) }
}

fn is_earlier(span: Span, found: Fork?) -> Bool {
  fork = found else return true
  span.last < fork.last_entry or (span.last == fork.last_entry and span.first > fork.first_entry)
}

fn fork_over(span: Span, a: ForkSide, b: ForkSide) -> Fork {
  (smaller, larger) = if a.tree_size <= b.tree_size { (a, b) } else { (b, a) }
  Fork { first_entry: span.first, last_entry: span.last, smaller, larger }
}
