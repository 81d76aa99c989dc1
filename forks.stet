// Finds a node that two of an audit's accepted proofs have different hashes for.
//
// Anyone can send a proof that fails, so those show nothing about the log.

part proofs/forks

import ./hashing { Hash, same_hash }
import ./paths { Proof }
import ./sightings { Sighting, Trail, are_trails, nodes_of }
import ./spans { Span, has_node }
import ./verdicts { Verdict }

// A node that two trees have different hashes for, and a proof from each that shows it.
pub data Fork { first_entry: u64, last_entry: u64, smaller: ForkSide, larger: ForkSide }

// An accepted proof on one side of a fork.
pub data ForkSide {
  at: Size,  // Where the proof is in the audit.
  tree_size: u64,
  hash: Hash,  // What it has for the node.
}

Fork is Shown {
  fn text(self) -> Text {
    "the log forked over entries {@first_entry} to {@last_entry}: "
      + "proof {@smaller.at}, in the tree of size {@smaller.tree_size}, disagrees with "
      + "proof {@larger.at}, in the tree of size {@larger.tree_size}"
  }
}

internal spec fn Fork.span(self) -> Span { Span { first: @first_entry, last: @last_entry } }

// Whether this is an accepted proof, with its own size and its own hash for the node over a span.
internal spec fn ForkSide.is_of(self, span: Span, proofs: [Proof], verdicts: [Verdict]) -> Bool {
  opaque
  @at < proofs.size == verdicts.size
    and verdicts[@at] is :included
    and proofs[@at].tree_size == @tree_size
    and has_node(proofs[@at], span, @hash)
}

// Whether the two proofs that it names really disagree about its node.
pub spec fn Fork.is_shown(self, proofs: [Proof], verdicts: [Verdict]) -> Bool {
  @smaller.is_of(@span(), proofs, verdicts)
    and @larger.is_of(@span(), proofs, verdicts)
    and @smaller.hash != @larger.hash
    and @smaller.tree_size <= @larger.tree_size
}

// Whether there's a fork that ends before a span does, or ends with it and has no more entries.
pub spec fn is_at_or_before(found: Fork?, span: Span) -> Bool {
  found is some(fork)
    and fork.last_entry <= span.last
    and if fork.last_entry == span.last { fork.first_entry >= span.first }
}

// Whether no two accepted proofs disagree about an earlier node than the fork's, or about any at
// all if there's no fork.
pub spec fn misses_none(found: Fork?, proofs: [Proof], verdicts: [Verdict]) -> Bool {
  opaque
  every span: Span {
    every a: ForkSide {
      every b: ForkSide {
        if a.is_of(span, proofs, verdicts) and b.is_of(span, proofs, verdicts) {
          a.hash == b.hash or is_at_or_before(found, span)
        }
      }
    }
  }
}

// Returns the fork whose last entry is earliest, and of those the one over the fewest entries.
pub fn earliest(proofs: [Proof], verdicts: [Verdict], trails: [Trail]) -> Fork? {
  proved require are_trails(trails, proofs, verdicts)
  claim if result is some(fork) { fork.is_shown(proofs, verdicts) }
  claim misses_none(result, proofs, verdicts)

  // If any two proofs disagree about a node, one of them disagrees with the first that had it.
  var firsts = Map<Span, ForkSide>(), found: Fork? = none
  for at, proof in proofs {
    invariant are_shown(firsts, found, proofs, verdicts)
    invariant are_compared_below(at, firsts, found, proofs, verdicts)

    if verdicts[at] is not :included { continue }
    seen = nodes_of(proof, at, trails[at])
    for number, each in seen {
      invariant are_shown(firsts, found, proofs, verdicts)
      invariant are_compared_below(at, firsts, found, proofs, verdicts)
      invariant every k in 0..number { is_compared(seen[k], firsts, found) }

      proof witness_is_a_side(each, proofs, verdicts)
      side = ForkSide { at, tree_size: proof.tree_size, hash: each.hash }
      first = firsts.get_or_insert(each.span, side)
      if not same_hash(first.hash, side.hash) and is_earlier(each.span, found) {
        found = fork_over(each.span, first, side)
      }
    }
  }

  proof comparing_all_misses_none(firsts, found, proofs, verdicts)
  found
}

fn is_earlier(span: Span, found: Fork?) -> Bool {
  fork = found else return true
  span.last < fork.last_entry or (span.last == fork.last_entry and span.first > fork.first_entry)
}

fn fork_over(span: Span, a: ForkSide, b: ForkSide) -> Fork {
  (smaller, larger) = if a.tree_size <= b.tree_size { (a, b) } else { (b, a) }
  Fork { first_entry: span.first, last_entry: span.last, smaller, larger }
}
