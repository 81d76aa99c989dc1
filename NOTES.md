# Notes

## Open questions about the spec
None.

## Rules that must always hold
Those about what a hash shows hold short of a SHA-256 collision.

1. An inclusion proof is accepted exactly when its path leads from its entry to the root that I
   stored for its tree size.
2. A path of the wrong length, of either kind, is never accepted, and is never hashed.
3. A proof of either kind gets the same verdict alone as in any batch or audit, so nobody else's bad
   sibling can fail it. The blame and the largest size are reported beside the verdict, and aren't
   part of it.
4. A root mismatch has a sibling blamed exactly when an accepted inclusion proof has another hash
   for the node over the same entries. In a batch that proof is of the same tree, and in an audit of
   any tree that shares all of those entries. The lowest such sibling is blamed, with its position
   and level in the failed proof's own tree. One that's right for its own tree is never blamed, even
   if the log has forked.
5. Looking up roots never changes my stored history.
6. An interior node that several proofs of one kind share is hashed once.
7. No path can make two heads consistent when the newer doesn't extend the older, or call them a
   fork when it does.
8. Two trees share an entry only when their sizes are equal or are joined by a chain of the audit's
   consistent proofs, each followed in either direction, and every size on the chain is above the
   entry's index. An accepted inclusion proof reports the largest size that shares its entry.
9. An audit reports a fork exactly when two of these have different hashes for the node over the
   same entries, whether or not a consistency proof joins their sizes: an accepted inclusion proof,
   a consistent proof for its new tree, and a stored root that the audit asks about anyway.
   - A proof that fails shows nothing, even if it only lacks a root, though the roots that were
     looked up for it still count. So no proof can make a log that only grew look forked.
   - The fork is at the node whose last entry is earliest, and of those the one over the fewest
     entries, in whatever order the proofs come.
   - It names two that disagree about that node, the smaller tree's first. They're inclusion proofs
     if two of those would do, and otherwise may be any pair.
10. Every call finishes on a thread with a 128 KiB stack, whatever its indexes and sizes.

## Other rules
- A well-formed consistency proof has its old size looked up and then its new one, even if the old
  one has no root.
- If several accepted proofs confirm a node, `confirmed_by` may name any of them.
- For blame, an accepted proof confirms its leaf, its siblings and every node that it climbs
  through. That includes its root, which may be a sibling in a larger tree.
- In a native build, an audit of 20,000 proofs of each kind, from a log of a million entries, takes
  under a second, however the sizes are chained, and whether or not the log has forked.
