# Reviews

## 2027-01-07, at 8b31fa8
I found no wrong verdict, blame, largest size or fork, and one bug in releasing a caller.

### Bug: a program that says `must terminate` can't be released if it calls both `audit` and `verify_batch`
In a new project, run `stet add DIR audit/inclusion`, and then `stet release main.stet` on this:

```stet
must only panic explicitly
must terminate

import audit/inclusion { Hash, Proof }

fn main() {
  proofs = [Proof { index: 0, tree_size: 1, leaf_hash: [0; 32], path: [] }]
  heads = Map<u64, Hash>()
  Console.print("{inclusion.audit(proofs, [], size => heads.get(size)).inclusion}")
  Console.print("{inclusion.verify_batch(proofs, size => heads.get(size))}")
}
```

**The right answer** is a release. README.md says that a program which got the package by `stet add`
"can say `must only panic explicitly` and `must terminate`", and it gives reasons to use each call.

**What it did:** it exits with 1, and builds nothing. `stet prove --thorough` gives the same as a
warning, and says NOT READY.

```text
deps/audit.inclusion/sharing.stet:97:3: error: may-not-terminate: Can't prove that this loop ends.
This is in package `audit/inclusion`. Its author needs to fix it.
```

It failed in each of four new projects, with the calls in either order, and with `must terminate`
as the only `must` line. It's released with either call alone, or without `must terminate`.

### For the owner to decide
These follow NOTES.md, but could mislead an auditor. Log B differs from log A only in entry 2.

1. **Should an accepted proof that contradicts a stored root be a fork?** Store A's root for 8 and
   B's for 13, and audit B's entry 12 in the tree of 13. Its sibling over entries 0 to 7 isn't the
   stored root for 8, but it's included and there's no `fork`. Adding B's consistency proof from 8
   to 13 gives only a root mismatch. So a head that no accepted proof leads to can't show a fork,
   even when the audit has looked it up.
2. **Should a fork at a single size read as a bad sibling?** Store A's root for 8, and check A's
   entry 3 with B's entries 3 and 5, all in the tree of 8. Both of B's proofs have a sibling blamed,
   though each is just what B would send, and there's no `fork`. The only sign is that they reach
   the same other root, which their printed outcomes leave out. With one root for each size, an
   auditor who holds both signed heads can't give them to one audit.

### What I tried
All of it was through a separate program that got the package by `stet add`, but for the counts.

- About 20,000 generated audits and batches, of up to 4,500 proofs, on one to four cores. I compared
  every verdict, path length, blame, largest size and fork with a separate version in Python. They
  had up to three logs, sizes up to 2^64 − 1, logs of identical entries, repeated proofs, missing
  roots, wrong indexes and sizes, and paths that were cut, reversed or wrong in one bit. All agreed.
- Counting, in a copy with traces, on 1,560 more. No batch hashed more nodes than it had distinct
  ones. Each batch and audit asked once for each well-formed proof's size, and for no other.
- Timing 20,000 proofs of each kind, with scattered entries and sizes: honest, partly or wholly
  forged, a log for each head, and hashes that differ in only two bytes. The slowest audit took
  0.44 s for a log of a million entries, and 0.85 s for one of 2^31. An audit of 400,000 inclusion
  proofs of a forked log took 4.1 s, and their batch 0.11 s.
- A lookup that reads files, with one cut short and one missing. Its failure reached the caller.
- `hash_leaf` at SHA-256's block edges, and README.md's three programs. All gave the right output.
- A `must not panic` importer of each call. `verify`, `verify_batch` and `audit` are refused, as
  README.md says and the owner has accepted. The other calls pass.
