# Reviews

## 2027-01-07, at 8b31fa8
I found no wrong verdict, blame, largest size or fork, and one bug in releasing a caller.

### Bug: a program that says `must terminate` can't be released if it calls both `audit` and `verify_batch`
In a new project, run `stet add DIR audit/inclusion`, and then `stet release main.stet` on this:

```stet
must only panic explicitly
must terminate

import audit/inclusion { Hash, Proof }

fn main() {
  proofs = [Proof { index: 0, tree_size: 1, leaf_hash: [0; 32], path: [] }]
  heads = Map<u64, Hash>()
  Console.print("{inclusion.audit(proofs, [], size => heads.get(size)).inclusion}")
  Console.print("{inclusion.verify_batch(proofs, size => heads.get(size))}")
}
```

**The right answer** is a release. README.md says that a program which got the package by `stet add`
"can say `must only panic explicitly` and `must terminate`", and it gives reasons to use each call.

**What it did:** it exits with 1, and builds nothing. `stet prove --thorough` gives the same as a
warning, and says NOT READY.

```text
deps/audit.inclusion/sharing.stet:97:3: error: may-not-terminate: Can't prove that this loop ends.
This is in package `audit/inclusion`. Its author needs to fix it.
```

It failed in each of four new projects, with the calls in either order, and with `must terminate`
as the only `must` line. It's released with either call alone, or without `must terminate`.

### For the owner to decide
These follow NOTES.md, but could mislead an auditor. Log B differs from log A only in entry 2.

1. **Should an accepted proof that contradicts a stored root be a fork?** Store A's root for 8 and
   B's for 13, and audit B's entry 12 in the tree of 13. Its sibling over entries 0 to 7 isn't the
   stored root for 8, but it's included and there's no `fork`. Adding B's consistency proof from 8
   to 13 gives only a root mismatch. So a head that no accepted proof leads to can't show a fork,
   even when the audit has looked it up.
2. **Should a fork at a single size read as a bad sibling?** Store A's root for 8, and check A's
   entry 3 with B's entries 3 and 5, all in the tree of 8. Both of B's proofs have a sibling blamed,
   though each is just what B would send, and there's no `fork`. The only sign is that they reach
   the same other root, which their printed outcomes leave out. With one root for each size, an
   auditor who holds both signed heads can't give them to one audit.

### What I tried
All of it was through a separate program that got the package by `stet add`, but for the counts.

- About 20,000 generated audits and batches, of up to 4,500 proofs, on one to four cores. I compared
  every verdict, path length, blame, largest size and fork with a separate version in Python. They
  had up to three logs, sizes up to 2^64 − 1, logs of identical entries, repeated proofs, missing
  roots, wrong indexes and sizes, and paths that were cut, reversed or wrong in one bit. All agreed.
- Counting, in a copy with traces, on 1,560 more. No batch hashed more nodes than it had distinct
  ones. Each batch and audit asked once for each well-formed proof's size, and for no other.
- Timing 20,000 proofs of each kind, with scattered entries and sizes: honest, partly or wholly
  forged, a log for each head, and hashes that differ in only two bytes. The slowest audit took
  0.44 s for a log of a million entries, and 0.85 s for one of 2^31. An audit of 400,000 inclusion
  proofs of a forked log took 4.1 s, and their batch 0.11 s.
- A lookup that reads files, with one cut short and one missing. Its failure reached the caller.
- `hash_leaf` at SHA-256's block edges, and README.md's three programs. All gave the right output.
- A `must not panic` importer of each call. `verify`, `verify_batch` and `audit` are refused, as
  README.md says and the owner has accepted. The other calls pass.

## 2027-01-07, second review, at 7cf77ec
I found no new bug. The `must terminate` bug above is still there.

### For the owner to decide
None of these breaks a rule in README.md or NOTES.md, but each could hurt a user.

1. **Should two consistent proofs that contradict each other be a fork?** Log B differs from log A
   only in entry 6. Store A's roots for 5 and 8, and B's for 13. Audit A's entry 4 in the tree of 8,
   A's proof from 5 to 8, and B's from 5 to 13. Both are consistent, the entry is "included, as far
   as tree size 13", and there's no `fork`. Yet each path leads to a stored root, and they have
   different hashes over entries 6 to 7. So a report can be clean while its proofs prove a fork.
2. **How much stack may a batch ask for?** README.md gives a depth but no size, and whoever picks
   the indexes picks the depth. I wrapped the package in a Python library, and called it on threads
   with small stacks. In a tree of a million, 20,000 scattered proofs pass on 128 KiB. But 513 copies
   of entry 0's proof, with those of entries 1, 2, 4, … 2^19, stop the whole call with `TooDeepStop`,
   though all are honest. They pass on 160 KiB. The same shape in a tree of 2^64 − 1 stops on
   256 KiB, and passes on 512 KiB. A Stet program and a server, with their default stacks, pass both.
3. **Should a caller be able to save a report as JSON?** Its own `json.Json` record can hold a
   `Proof`. It's refused if it holds a `Fork`, a `Verdict` or an `AuditReport`, and the compiler's
   advice is to add a line to the package's type. So to pass on a fork with its hashes, a caller has
   to copy it into types of its own.
4. **Should README.md say more about `must only panic explicitly`?** A program that says it, and got
   the package by `stet add`, isn't released if it writes README.md's `proofs[fork.smaller.at]`, or
   `outcomes[at]` in a loop over its proofs. With `get(…) else panic(…)`, it's released.
5. **Is "under a second" only for native builds?** On the audits of a million entries below, the
   slowest took 0.40 s natively, 1.04 s as Wasm, and 27 s as JavaScript (`stet build --js`).

### What I tried
All of the calls were from separate projects that got the package by `stet add`. I compared answers,
and the words that they print as, with a new version in Python.

- Every pair of tree sizes up to 13, with every pair of entries, and each single entry changed or
  none: 52,234 cases, through all four checking calls. All agreed.
- 1,516 generated cases, with a root used as a leaf, one root stored for two sizes, logs shifted by
  an entry, a leaf swapped with its sibling, sizes around 2^32, 2^53 and 2^63, and batches on either
  side of 512 and 4,096 proofs. All agreed.
- Both sets on other builds: `--dev`, `--min`, `--no-avx512`, `STET_CORES=64`, JavaScript, Wasm, and
  Python with six threads at once, and the generated set on a release. The output was identical.
  Builds for ARM Linux, macOS and Windows need runtimes that this kit lacks, so they're untried.
- Nine requests at once to a server, one kind with the deepest split that a batch can have. Seven got
  the right answer, and the server stopped two of the large ones at its own CPU limit of 250 ms.
- Timing 20,000 proofs aimed at the hash tables: forged siblings with one slot key, hashes of equal
  or zero words, sizes that share a cache slot or are multiples of 2^48, and one proof repeated.
  The slowest native batch took 47 ms. A path of a million hashes was refused at once.
- Lookups that change the history by a shared port, a cleanup, an `atomic` block, a task, a helper,
  a rename, or a `readonly` operation whose provider writes. All were refused. A lookup that itself
  calls `verify_batch` works.
- Releases of the package, of wrappers for C, Python and Wasm, and of callers that say `must be
  proved` or `must wipe memory`, and `stet prove deps`. All pass. So does `must terminate` with both
  single calls and either `audit` or `verify_batch`.
