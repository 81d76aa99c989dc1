// Finds a node that two of an audit's accepted proofs have different hashes for.
//
// Anyone can send a proof that fails, so those show nothing about the log.

import ./hashing { Hash, same_hash }
import ./paths { Proof }
import ./sightings { Trail, are_trails, nodes_of }
import ./spans { Span }
import ./verdicts { Verdict }

// A node that two trees have different hashes for, and a proof from each that shows it.
pub data Fork { first_entry: u64, last_entry: u64, smaller: ForkSide, larger: ForkSide }

// An accepted proof on one side of a fork.
pub data ForkSide {
  at: Size,  // Where the proof is in the audit.
  tree_size: u64,
  hash: Hash,  // What it has for the node.
}

Fork is Shown {
  fn text(self) -> Text {
    "the log forked over entries {@first_entry} to {@last_entry}: "
      + "proof {@smaller.at}, in the tree of size {@smaller.tree_size}, disagrees with "
      + "proof {@larger.at}, in the tree of size {@larger.tree_size}"
  }
}

// Returns the fork whose last entry is earliest, and of those the one over the fewest entries.
pub fn earliest(proofs: [Proof], verdicts: [Verdict], trails: [Trail]) -> Fork? {
  proved require are_trails(trails, proofs, verdicts)

  // If any two proofs disagree about a node, one of them disagrees with the first that had it.
  var firsts = Map<Span, ForkSide>(), found: Fork? = none
  for at, proof in proofs {
    if verdicts[at] is not :included { continue }
    for each in nodes_of(proof, at, trails[at]) {
      side = ForkSide { at, tree_size: proof.tree_size, hash: each.hash }
      first = firsts.get_or_insert(each.span, side)
      if not same_hash(first.hash, side.hash) and is_earlier(each.span, found) {
        found = fork_over(each.span, first, side)
      }
    }
  }

  found
}

fn is_earlier(span: Span, found: Fork?) -> Bool {
  fork = found else return true
  span.last < fork.last_entry or (span.last == fork.last_entry and span.first > fork.first_entry)
}

fn fork_over(span: Span, a: ForkSide, b: ForkSide) -> Fork {
  (smaller, larger) = if a.tree_size <= b.tree_size { (a, b) } else { (b, a) }
  Fork { first_entry: span.first, last_entry: span.last, smaller, larger }
}
