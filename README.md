# inclusion

This Stet package is for auditors of append-only logs, such as those of Certificate Transparency.
Such a log keeps its entries in a Merkle tree, and from time to time it signs a *head*, which gives
the tree's size and its root hash. An *inclusion proof* shows that an entry is in one of those
trees, and a *consistency proof* shows that a newer tree starts with an older one.

You give the package thousands of inclusion proofs and a way to look up the roots that you trust. It
gives each proof its own verdict, names the wrong hash in a failed proof where the others show it,
and hashes a node that several proofs share only once. An *audit* takes consistency proofs too. It
checks that the heads belong to one log, and reports a *fork* if the proofs and your stored roots
show that the log has two histories. The tree is the SHA-256 one of RFC 6962 and RFC 9162. Fetching
the proofs and checking the heads' signatures are up to you.

**Warning:** this hashes with the standard library's SHA-256, which `stet doc sha256` marks
"Experimental, not for production: no cryptographer has read this."

## Checking a batch
Start a program and add the package to it, where DIR is this folder.

```sh
stet new auditor tool empty
cd auditor
stet add DIR audit/inclusion
```

Put this in src/main.stet, and run it with `stet run src/main.stet`. It checks two proofs from a log
of two entries, and the second of them is forged.

```stet
import audit/inclusion { Hash, Proof, hash_children, hash_leaf, verify_batch }

fn main() {
  a = hash_leaf("a.example")
  b = hash_leaf("b.example")

  // Your history, by tree size. Check a root's signature before you store it.
  var heads = Map<u64, Hash>()
  heads[2] = hash_children(a, b)

  proofs = [
    Proof { index: 0, tree_size: 2, leaf_hash: a, path: [b] },
    Proof { index: 1, tree_size: 2, leaf_hash: b, path: [hash_leaf("forged")] },
  ]

  for at, outcome in verify_batch(proofs, tree_size => heads.get(tree_size)) {
    if outcome.verdict != :included { Console.print("proof {at}: {outcome}") }
  }
}
```

That prints:

```text
proof 1: sibling 0 disagrees with a node that proof 0 confirmed
```

To see more ways that a proof can fail, run `stet run demo/main.stet` in this folder.

| Call | What it returns |
|-|-|
| `verify_batch(proofs, root_of)` | An `Outcome` for each proof, in order. It has a `verdict`, and may have a `wrong_sibling`. |
| `verify(proof, root_of)` | The `Verdict` on one proof. |
| `audit(proofs, consistency_proofs, root_of)` | An `AuditReport`, with an `AuditOutcome` for each proof in `inclusion`, and a verdict for each in `consistency`, in order. It may have a `fork`. |
| `verify_consistency(proof, root_of)` | The `ConsistencyVerdict` on one consistency proof. |
| `path_length(index, tree_size)` | How many siblings that proof must have, or none if the tree has no such leaf. |
| `consistency_path_length(old_size, new_size)` | How many hashes that consistency proof must have, or none if the sizes are invalid. |
| `hash_leaf(entry)`, `hash_children(left, right)` | The tree's two hashes. Make a proof's `leaf_hash` yourself, from the entry that you care about. |

Indexes count from 0. A path lists the *siblings*, which are the hashes beside the way from the leaf
up to the root, from the lowest up.

`root_of` returns the root that you trust for a tree size, or none. A batch or an audit asks once
for each size. It may read files or a port's `readonly` operations, but the compiler refuses a
lookup that changes them or edits a variable. If it fails, the call fails with the same error, so
return none for a size that you've never seen.

| Verdict, in the order they're tried | Meaning |
|-|-|
| `:index_out_of_range` | The index isn't below the tree size. |
| `:wrong_path_length(length)` | The path should have `length` siblings. |
| `:missing_root` | The lookup has no root for this tree size. |
| `:root_mismatch(reached)` | The proof leads to `reached`, and not to your root. |
| `:included` | The proof leads to your root. |

A root mismatch has a `wrong_sibling` if an accepted proof of the same tree size, anywhere in the
batch, has another hash for one of its siblings. That gives the lowest such sibling's `position` in
the path and its `level` in the tree, the `expected` hash, and the place in the batch of the proof
that it was `confirmed_by`. Without one, the fault may be in the entry, in a sibling that no
accepted proof covers, or in your root. Many proofs that reach the same other root suggest a fork.

## Checking that the log only grew
A `ConsistencyProof` has an `old_size`, a `new_size` and a `path`, as in RFC 9162, section 2.1.4.

| Verdict, in the order they're tried | Meaning |
|-|-|
| `:invalid_sizes` | The old size is 0, or is above the new one. |
| `:wrong_path_length(length)` | The path should have `length` hashes. Equal sizes need none. |
| `:missing_root(size)` | The lookup has no root for `size`, which is the old one if it has neither. |
| `:root_mismatch(reached)` | The path leads to `reached`, and not to your new root. |
| `:fork(old_root)` | The path leads to your new root, but gives `old_root`, and not your old one. |
| `:consistent` | The new tree starts with the old one. |

**When the old size is a power of two,** the path starts from your old root, so a fork shows only as
a root mismatch.

An audit checks both kinds of proof together:

```stet
import audit/inclusion { ConsistencyProof, Hash, Proof, audit, hash_children, hash_leaf }

fn main() {
  a = hash_leaf("a.example")
  b = hash_leaf("b.example")
  c = hash_leaf("c.example")

  var heads = Map<u64, Hash>()
  heads[2] = hash_children(a, b)
  heads[3] = hash_children(hash_children(a, b), c)

  proofs = [
    Proof { index: 0, tree_size: 2, leaf_hash: a, path: [b] },
    Proof { index: 1, tree_size: 3, leaf_hash: b, path: [hash_leaf("forged"), c] },
  ]

  growth = [ConsistencyProof { old_size: 2, new_size: 3, path: [c] }]
  report = audit(proofs, growth, tree_size => heads.get(tree_size))
  for at, verdict in report.consistency { Console.print("consistency proof {at}: {verdict}") }
  for at, outcome in report.inclusion { Console.print("proof {at}: {outcome}") }
}
```

That prints:

```text
consistency proof 0: consistent
proof 0: included, as far as tree size 3
proof 1: sibling 0 disagrees with a node that proof 0 confirmed
```

Two trees *share* an entry when their sizes are equal or are joined by a chain of the audit's
consistent proofs, each followed in either direction, and every size on the chain is above the
entry's index. An `AuditOutcome` has a `verdict`, and may have:

- A `largest_size`, if it's `:included`. That's the largest size whose tree shares its entry, so
  compare it with your newest head's.
- A `wrong_sibling`, as in a batch. But here an accepted proof also confirms a node for another
  tree, if the two trees share every entry under it. Nodes are the same when they cover the same
  entries, and the `position` and `level` are those in the failed proof's own tree.

Consistency proofs confirm no nodes for blame, and have no siblings blamed.

## Finding a fork
A log that has forked won't send the consistency proof that gives it away, but its other proofs may.
An audit reports a `fork` if any two of these have different hashes for the node over the same
entries, whether or not a consistency proof joins their sizes:

| A side's `source` | The nodes that it has |
|-|-|
| `:inclusion_proof(at)` | The accepted proof `proofs[at]` has its leaf, its siblings and every node that it climbs through, root included. |
| `:consistency_proof(at)` | The consistent proof `consistency_proofs[at]` has nodes of its new tree: those in its path, the old root if it starts from that, and every node that it climbs through, root included. |
| `:stored_root` | Your root for a size that some well-formed proof has is the node over all of its tree's entries. No other root is looked up. |

A proof with any other verdict shows nothing, since anyone could have made it up.

```stet
import audit/inclusion { Hash, Proof, audit, hash_children, hash_leaf }

fn main() {
  a = hash_leaf("a.example")
  b = hash_leaf("b.example")
  c = hash_leaf("c.example")
  evil = hash_leaf("evil.example")

  // The log changed entry 1 before it signed its second head.
  var heads = Map<u64, Hash>()
  heads[2] = hash_children(a, b)
  heads[3] = hash_children(hash_children(a, evil), c)

  proofs = [
    Proof { index: 2, tree_size: 3, leaf_hash: c, path: [hash_children(a, evil)] },
    Proof { index: 0, tree_size: 2, leaf_hash: a, path: [b] },
  ]

  report = audit(proofs, [], tree_size => heads.get(tree_size))
  if report.fork is some(fork) { Console.print("{fork}") }
}
```

That prints:

```text
the log forked over entries 0 to 1: proof 1, in the tree of size 2, disagrees with proof 0, in the tree of size 3
```

Unless both sides are inclusion proofs, each is printed as `inclusion proof 0`,
`consistency proof 0` or `the stored root`.

| A `Fork`'s field | Meaning |
|-|-|
| `first_entry`, `last_entry` | The entries under the node, both included. The two logs differ in at least one of them. If several nodes differ, it's the one whose last entry is earliest, and of those the one over the fewest entries. |
| `smaller`, `larger` | A `ForkSide` for each of two that disagree, by the size of its tree. That has its `source`, its `tree_size`, and its `hash` for the node. A consistency proof's size is its new one. If two inclusion proofs would do, two are named. Otherwise any pair may be. |

To pass the evidence on, send the signed heads of the two sizes, and the proof that each `source`
names, if any. Send a consistency proof's old head too, since its path may start from that. The
verdicts don't change, so those proofs are still `:included` or `:consistent`.

**Finding no fork doesn't show that there's none.** The proofs may just have no node in common over
the entries that differ. To know that one head extends another, ask for their consistency proof, and
read its verdict. A verdict of `:fork` doesn't set the report's `fork`, so look at both.

**A fork at a single size isn't reported.** You store one root for each size, and one root can't
tell a second log's proofs for that size from forgeries. They're root mismatches, and may have
siblings blamed. Two signed heads of one size with different roots are themselves the evidence of a
fork, so compare each new head with any that you've stored for its size, and keep both if they
differ.

## Limits for a caller
- **A verdict, an outcome, a fork or a report can't go straight into your own JSON record.** The
  compiler refuses a `json.Json` record that holds one, so copy its fields into types of your own.
- **`must not panic` rules out some calls if you got the package by `stet add`.** You can call
  `verify_consistency`, the two path lengths and the two hashes. A call of `verify`, `verify_batch`
  or `audit` passes `stet check`, but isn't released, since `stet prove` won't take the package's
  word for the guards that need claims. To make those calls, put the package's files in your own
  project, or say `must only panic explicitly` instead. You can say `must terminate` either way.
- **Under `must only panic explicitly`, use `get` for a place that the package gave you,** if you
  got it by `stet add`. Write `proofs.get(wrong.confirmed_by) else panic("no such proof")`, since
  `proofs[wrong.confirmed_by]` isn't released. The same goes for a fork's sides, and for
  `outcomes[at]` in a loop over your proofs.
- **The timings below are for native builds, and JavaScript is far slower.** In one trial, an audit
  that took 0.4 s natively took about 1 s as Wasm, and 27 s as JavaScript.

## What's proved
In short, these are proved for every input, and not just for those that were tested:

- A proof gets the verdict that the RFC's definitions give it, and no other proof can change that.
- If your roots are the log's, an honest proof is accepted, and a forged one needs a SHA-256
  collision.
- A sibling is only blamed if an accepted proof contradicts it.
- An audit reports a fork if its proofs and roots disagree about a node, and short of a collision,
  any fork that it reports is real.

For `verify_batch`, all of that rests on one thing that's only tested, which is that its fast
SHA-256 matches the standard library's. It's also only tested that each shared node is hashed once,
and that a lookup which uses a port gets the same answers. The sections below give each statement in
full, with what it assumes.

### For any proofs and any roots
These hold for any number of proofs, and every index and tree size that fits in 64 bits. They're
stated against the RFC's recursive definitions (rfc9162.stet), and the standard library's SHA-256.
The claims are in inclusion.stet and proved.stet.

- The expected length of either kind of path is exactly the RFC's. A proof of any other length is
  never accepted, alone or with others.
- `verify` and `verify_consistency` give the verdicts in their tables, and an audit gives each proof
  the verdict that it gets alone.
- `verify`, `verify_consistency` and `verify_batch` never hash a malformed proof, and the last two
  don't hash one whose root is missing. For an audit, both of those are only tested.
- `hash_leaf` and `hash_children` are the RFC's two hashes, so no byte of an entry is left out.
- The batch's own vector hash (lanes.stet) is SHA-256, as fips180.stet writes it out.
- In an audit, each accepted proof gets the largest size that shares its entry. No other gets one.
- An audit blames a sibling only in a root mismatch. The proof that it names is accepted, is of a
  tree that shares the entries under the sibling, and has another hash for it, which is `expected`.
- An audit blames the lowest sibling that such proofs contradict. It may pass over one that they
  disagree about among themselves.
- If any two accepted proofs, consistent proofs or stored roots that it asks about have different
  hashes for a node, an audit reports a fork, at the earliest such node. The two sides that it names
  are what it says they are, and have the sizes and the different hashes that it gives. They're
  inclusion proofs if two of those would do. The order of the proofs can't change the node.
- Every call ends without a panic, if your lookup does, memory doesn't run out and it has the stack
  that's given below.

### If your roots are of real logs
These say what `verify`, `verify_consistency` and `audit` show about the log. They assume that each
root that you stored is the root of a real list of that many entries, and that nobody has found a
SHA-256 collision. The lists needn't agree, so the log may have forked in any way. A tree means the
list behind *your* root for its size, even if the proof came from another log.

- An honest inclusion proof is accepted. So is an honest consistency proof, if the newer tree
  extends the older.
- If an inclusion proof is accepted, its tree has that leaf hash at that index, and so does the tree
  of its largest size.
- No path makes two roots consistent when the newer tree doesn't extend the older, or calls them a
  fork when it does.
- A sibling that an audit blames is wrong for its own tree, and `expected` is the right one.
- A fork that an audit reports is real. The first tree named is the smaller, each hash is its own
  tree's, and the two trees differ in an entry under the node. So no proof can make a log that only
  grew look forked.

### For a batch, if the two SHA-256s match
These assume one thing that's only tested, which is that the standard library's SHA-256 of a node is
the same function as the one in fips180.stet. The claims call that `std_follows_fips`.

- `verify_batch` gives each proof the verdict that `verify` gives it. So no other proof's sibling
  can fail it.
- If you have the log's true root, an honest proof is accepted and isn't blamed in any batch, and a
  forgery needs a collision.
- A sibling is blamed only in a root mismatch. The proof that's named is accepted, and has another
  hash for it, which is `expected`.
- The lowest sibling that an accepted proof of the same tree size contradicts is blamed, unless two
  of the accepted proofs hold a SHA-256 collision.

### Where the proofs stop
- What they say of a lookup's answers takes it to be a plain function of the tree size, such as a
  search of a Map. One that reads files or a port runs the same code, which those proofs don't
  cover. Outcomes through a port are only tested.
- They rely on the standard library's claims for its SHA-256, its sorts and its parallel loops.

## What's only tested
- The standard library's SHA-256 of a node is the one in fips180.stet. lanes.tests compares the
  vector hash with the library's. The steps of the library's own definition are in std/sha, which
  this kit leaves out, so no proof can name them.
- Each shared node is hashed only once, even across tree sizes. climbing.tests reads the climb's own
  count on generated batches, and test/hash_counts.sh counts the hashes that really happen in one
  large batch and one audit.
- An audit hashes no malformed or rootless proof, of either kind (test/hash_counts.sh).
- A program that gets the package by `stet add` can be released with the `must` lines above. That
  check takes over a minute, so `stet test` doesn't run it. Run slow/releases.sh from this folder.
- A call looks up each tree size only once, and never for a malformed proof.
- A lookup's failure reaches the caller.
- Verdicts, outcomes and forks print as the words shown here.
- The compiler refuses a lookup that changes a variable, a file or a port (test/lookups.sh).
- The definitions are the RFC's. The tests compare whole outcomes with a plain version in
  model.tests, which has the RFC's iterative verifiers, and an inclusion proof with Certificate
  Transparency's test data.

## Stack
**A thread with a 128 KiB stack is enough** for any call in a native build, whatever its indexes,
its tree sizes and its number of proofs. Nothing recurses, and the package's frames take about
22 KiB at most. With Stet's margin, a call should have 92 KiB free, which leaves the rest for your
own frames and your lookup's.

test/small_stack.sh releases the four checking calls as a C library, and checks the bound that Stet
works out. It also runs the most deeply split batches and the longest consistency proof on such a
thread, on one core and on four.

## Speed
A batch hashes sixteen nodes at a time, and one of more than 512 proofs is shared among the cores.
`STET_CORES` limits those, and inside a server's request Stet gives it only one. The lookup is only
called on your own thread, before any hashing.

bench/main.stet times an auditor's mix of 20,000 proofs from a log of a million entries, 100 times
over. On a shared Xeon with AVX-512, a batch takes about 6 ms and 13 MB on four cores, or 14 ms and
6 MB on one, counting its outcomes. Without AVX-512 it takes twice as long.

test/large_batches.stet checks other batches of that size, and times one run of each:

| Batch | On four cores | On one | One by one |
|-|-:|-:|-:|
| Neighboring entries | 4 ms | 7 ms | 70 ms |
| Scattered entries | 5 ms | 14 ms | 62 ms |
| A different tree size for each proof | 19 ms | 36 ms | 61 ms |
| Every other proof forged | 50 ms | 72 ms | 61 ms |
| One entry forged in 20,000 ways, so that nothing is shared | 69 ms | 93 ms | 59 ms |

An audit runs on one core, and keeps every node that it hashes, since another tree's proof may need
it. So use `verify_batch` if you have no consistency proofs and aren't looking for a fork.
test/large_audits.stet times 20,000 proofs of each kind, from a log of a million entries. On that
Xeon they take 0.25 to 0.5 s in each of its chains of sizes, forked or not, and 0.4 to 0.65 s if
nothing is shared, because they're all forged or each head is of a different log. The slowest run
while it was busy took 0.92 s. That's three or four times as long as checking them one by one. The
script peaks at 270 MB, with its logs and its proofs.
