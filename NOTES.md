# Notes

## Open questions about the spec
- **Is the blame part of the verdict?** SPEC.md wants a proof's verdict to be the same alone and in
  a batch. It also wants a failure pinned to a sibling that *other* proofs contradict, which can't
  be known of a proof alone. So the two are kept apart. The verdict says that the proof doesn't lead
  to the root, and never depends on the batch. The wrong sibling is reported beside it, when the
  batch shows one.
- **May batch-equals-alone rest on one assumption?** `verify` hashes with the standard library, and
  a batch with its own vector code, so the two agree only if both are SHA-256 (see README.md). With
  the package's own hash in `verify` too, nothing would be assumed, but a single hash would take
  about 3.5 times as long. I kept the speed.
- **Should a proof of one tree size confirm a node for another?** Today it doesn't. If entry 5 is
  accepted in the tree of 8, and entry 4 comes with a forged entry 5 in the tree of 13, the second
  proof fails but no sibling is named. Comparing across sizes would name more siblings, but if the
  log had forked between the two roots, it could blame one that's right for its own tree.
- **Must a program that says `must not panic` be able to get this by `stet add`?** Today it can't be
  released (see README.md). The package's indexes are safe only by its claims, which Stet doesn't
  use for an importer's `must not panic`. Falling back on a default at each would let it through,
  but would turn a later bug into a wrong verdict.
- **Is the standard library's SHA-256 good enough to audit with?** `stet doc sha256` calls it
  "Experimental, not for production: no cryptographer has read this." Every leaf is hashed with it.
  The alternative is to call a C library, which no proof could see into.
- **Which Merkle tree?** SPEC.md doesn't say. This is the SHA-256 tree of RFC 6962 and RFC 9162,
  which Certificate Transparency and most other append-only logs use.
- **Who checks a root's signature?** The caller does, before storing it. The lookup gives a bare
  hash, which the package trusts.
- **What if the lookup itself fails?** The whole call fails with its error, so that a broken store
  isn't reported as a missing root. A caller who'd rather carry on can catch it in the lookup.

## Rules that must always hold
1. A proof is accepted exactly when its path leads from its entry to the root that I stored for its
   tree size.
2. A path of the wrong length for its index and tree size is never accepted, and is never hashed.
3. A proof gets the same verdict alone as in any batch, so nobody else's bad sibling can fail it.
4. A sibling is blamed only when an accepted proof of the same tree has another hash for that node.
5. Looking up roots never changes my stored history.
6. An interior node that several proofs share is hashed once.
7. If an accepted proof of the same tree contradicts a failed proof's sibling, the lowest such
   sibling is blamed.

## Other rules
- The lookup isn't asked about a tree size that only malformed proofs have, and a proof with no root
  isn't hashed.
- A tree of size 0 has no leaves, so any proof for it has its index out of range.
- Only accepted proofs confirm a node, however many failed ones agree. If several confirm it,
  `confirmed_by` may name any of them.
