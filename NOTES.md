# Notes

## Open questions about the spec
None.

## Rules that must always hold
Those about what a hash shows hold short of a SHA-256 collision.

1. An inclusion proof is accepted exactly when its path leads from its entry to the root that I
   stored for its tree size.
2. A path of the wrong length, of either kind, is never accepted, and is never hashed.
3. A proof of either kind gets the same verdict alone as in any batch or audit, so nobody else's bad
   sibling can fail it. The blame and the largest size are reported beside the verdict, and aren't
   part of it.
4. A sibling is blamed only when an accepted inclusion proof has another hash for the node over the
   same entries. In a batch that proof is of the same tree. In an audit it may be of any tree that
   shares all of those entries.
5. Looking up roots never changes my stored history.
6. An interior node that several proofs of one kind share is hashed once.
7. If such an accepted proof contradicts a failed proof's sibling, the lowest such sibling is
   blamed, with its position and level in the failed proof's own tree.
8. No path can make two heads consistent when the newer doesn't extend the older, or call them a
   fork when it does.
9. A sibling that's right for its own tree is never blamed, even if the log has forked.
10. Two trees share an entry only when their sizes are equal or are joined by a chain of the audit's
    consistent proofs, each followed in either direction, and every size on the chain is above the
    entry's index. An accepted inclusion proof reports the largest size that shares its entry.
11. Three things show a node: an accepted inclusion proof, a consistent proof for its new tree, and
    a stored root that the audit asks about anyway. If any two have different hashes for the node
    over the same entries, the audit reports a fork, whether or not a consistency proof joins their
    sizes. It's at the node whose last entry is earliest, and of those the one over the fewest
    entries, in whatever order the proofs come.
12. A fork names two of those that disagree about its node, the smaller tree's first. So nobody who
    sends a proof can make a log that only grew look forked.
13. Every call finishes on a thread with a 128 KiB stack, whatever its indexes and sizes.

## Other rules
- The lookup isn't asked about a tree size that only malformed proofs have, and a proof with a root
  missing isn't hashed. That goes for both kinds of proof.
- A well-formed consistency proof has both of its sizes looked up, even if the old one has no root.
- A tree of size 0 has no leaves, so any inclusion proof for it has its index out of range.
- Only accepted inclusion proofs confirm a node, however many failed ones agree. If several confirm
  it, `confirmed_by` may name any of them.
- An accepted proof confirms its leaf, its siblings and every node that it climbs through. That
  includes its root, which may be a sibling in a larger tree.
- A proof of either kind that fails shows no fork, even if all that it lacks is a stored root. The
  stored roots that were looked up for it still count.
- If two inclusion proofs show the fork's node, it names two of them. Otherwise any pair may be
  named.
- In a native build, an audit of 20,000 proofs of each kind, from a log of a million entries, takes
  under a second, however the sizes are chained, and whether or not the log has forked.
