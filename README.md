# inclusion

Verifies thousands of Merkle inclusion proofs at once, for auditors of append-only logs. Each proof
gets its own verdict, and an interior node that several proofs share is hashed once. The tree is the
SHA-256 one of RFC 6962 and RFC 9162, as in Certificate Transparency.

Add it to a program with `stet add DIR audit/inclusion`, where DIR is this folder.

```stet
import audit/inclusion { Hash, Proof, hash_children, hash_leaf, verify_batch }

fn main() {
  a = hash_leaf("a.example")
  b = hash_leaf("b.example")

  // Your history, by tree size. Check a root's signature before you store it.
  var heads = Map<u64, Hash>()
  heads[2] = hash_children(a, b)

  proofs = [
    Proof { index: 0, tree_size: 2, leaf_hash: a, path: [b] },
    Proof { index: 1, tree_size: 2, leaf_hash: b, path: [hash_leaf("forged")] },
  ]

  for at, outcome in verify_batch(proofs, tree_size => heads.get(tree_size)) {
    if outcome.verdict != :included { Console.print("proof {at}: {outcome}") }
  }
}
```

That prints `proof 1: sibling 0 disagrees with a node that proof 0 confirmed`. demo/main.stet shows
more ways to fail, and `stet build demo/main.stet -o tmp/demo && tmp/demo` builds and runs it.

| Call | What it returns |
|-|-|
| `verify_batch(proofs, root_of)` | An `Outcome` for each proof, in order. It has a `verdict`, and may have a `wrong_sibling`. |
| `verify(proof, root_of)` | The `Verdict` on one proof. |
| `verify_consistency(proof, root_of)` | The `ConsistencyVerdict` on one consistency proof. |
| `path_length(index, tree_size)` | How many siblings that proof must have, or none if the tree has no such leaf. |
| `consistency_path_length(old_size, new_size)` | How many hashes that consistency proof must have, or none if the sizes are invalid. |
| `hash_leaf(entry)`, `hash_children(left, right)` | The tree's two hashes. Make a proof's `leaf_hash` yourself, from the entry that you care about. |

Indexes count from 0, and a path runs from the leaf upward.

`root_of` returns the root that you trust for a tree size, or none. A batch asks once for each size.
It may read files or a port's `readonly` operations, but the compiler refuses a lookup that changes
them or edits a variable. If it fails, the call fails with the same error, so return none for a size
that you've never seen.

| Verdict, in the order they're tried | Meaning |
|-|-|
| `:index_out_of_range` | The index isn't below the tree size. |
| `:wrong_path_length(length)` | The path should have `length` siblings. |
| `:missing_root` | The lookup has no root for this tree size. |
| `:root_mismatch(reached)` | The proof leads to `reached`, and not to your root. |
| `:included` | The proof leads to your root. |

A root mismatch has a `wrong_sibling` if an accepted proof of the same tree size, anywhere in the
batch, has another hash for one of its siblings. That gives the lowest such sibling's `position` in
the path and its `level` in the tree, the `expected` hash, and the place in the batch of the proof
that it was `confirmed_by`. Without one, the fault may be in the entry, in a sibling that no
accepted proof covers, or in your root. Many proofs that reach the same other root suggest a fork.

## Checking that the log only grew
A `ConsistencyProof` has an `old_size`, a `new_size` and a `path`, as in RFC 9162, section 2.1.4.

| Verdict, in the order they're tried | Meaning |
|-|-|
| `:invalid_sizes` | The old size is 0, or is above the new one. |
| `:wrong_path_length(length)` | The path should have `length` hashes. Equal sizes need none. |
| `:missing_root(size)` | The lookup has no root for `size`, which is the old one if it has neither. |
| `:root_mismatch(reached)` | The path leads to `reached`, and not to your new root. |
| `:fork(old_root)` | The path leads to your new root, but gives `old_root`, and not your old one. |
| `:consistent` | The new tree starts with the old one. |

**When the old size is a power of two,** the path starts from your old root, so a fork shows only as
a root mismatch.

## What's proved
These hold for every batch, and every index and tree size that fits in 64 bits. They're stated
against the RFC's recursive definitions (rfc9162.stet), and the standard library's SHA-256. The
claims are in inclusion.stet and proved.stet.

- The expected path length is exactly the RFC's. A proof of any other length, or with its index out
  of range, gets that verdict, alone or in a batch, and its path is never hashed.
- A well-formed proof gets `:missing_root` if the lookup has none, and a batch doesn't hash it.
- `verify` gives the verdict in the table above. It accepts an honest proof, if you have the log's
  true root. Against that root, it accepts a leaf hash that the log doesn't have at that index only
  if the path holds a SHA-256 collision.
- `hash_leaf` and `hash_children` are the RFC's two hashes, so no byte of an entry is left out.
- The batch's own vector hash (lanes.stet) is SHA-256, as fips180.stet writes it out.
- Every call ends without a panic, if your lookup does and memory doesn't run out. A batch recurses
  at most 65 calls deep, and needs the stack for that.

**The rest assume one thing, which is only tested:** that the standard library's SHA-256 of a node
is the same function as the one in fips180.stet. The claims call that `std_follows_fips`.

- `verify_batch` gives each proof the verdict in the table above, which is the one that `verify`
  gives it. So no other proof's sibling can fail it.
- In any batch, an honest proof is accepted and isn't blamed, and a forgery needs a collision.
- A sibling is blamed only in a failed proof, and only if the accepted proof that's named has the
  `expected` hash for that node, and the failed one has another.
- If an accepted proof of the same tree size contradicts a sibling of a root mismatch, then that
  sibling or a lower one is blamed, unless two of the accepted proofs hold a SHA-256 collision.

Where the proofs stop:

- What they say of a lookup's answers takes it to be a plain function of the tree size, such as a
  search of a Map. One that reads files or a port runs the same code, which those proofs don't
  cover. Outcomes through a port are only tested.
- They rely on the standard library's claims for its SHA-256, its sorts and its parallel loops.
- A program that says `must not panic` can call `verify` or `verify_batch` only if the package's
  files are part of its own project. If it got them by `stet add`, it passes `stet check`, but
  `stet prove` won't take the package's word for the guards that need claims. Such a program can say
  `must only panic explicitly` and `must terminate`.

## What's only tested
- The assumption above. lanes.tests compares the vector hash with the standard library's. The steps
  of the library's own definition are in std/sha, which this kit leaves out, so no proof can name
  them.
- That each shared node is hashed only once, even across tree sizes. climbing.tests reads the
  climb's own count on generated batches, and test/hash_counts.sh counts the hashes that really
  happen in one large batch.
- That a batch looks up each tree size only once, and never for a malformed proof.
- That a lookup's failure reaches the caller.
- The words that a verdict or an outcome prints as.
- That the compiler refuses a lookup that changes a variable, a file or a port (test/lookups.sh).
- That the definitions are the RFC's. The tests compare whole outcomes with a plain version in
  model.tests, which has the RFC's iterative verifier, and with Certificate Transparency's test
  data.

## Speed
A batch hashes sixteen nodes at a time, and one of more than 512 proofs is shared among the cores.
`STET_CORES` limits those, and inside a server's request Stet gives it only one. The lookup is only
called on your own thread, before any hashing.

bench/main.stet times an auditor's mix of 20,000 proofs from a log of a million entries, 100 times
over. On a shared Xeon with AVX-512, a batch takes about 6 ms and 13 MB on four cores, or 14 ms and
6 MB on one, counting its outcomes. Without AVX-512 it takes twice as long.

test/large_batches.stet checks other batches of that size, and times one run of each:

| Batch | On four cores | On one | One by one |
|-|-:|-:|-:|
| Neighboring entries | 4 ms | 7 ms | 70 ms |
| Scattered entries | 5 ms | 14 ms | 62 ms |
| A different tree size for each proof | 19 ms | 36 ms | 61 ms |
| Every other proof forged | 50 ms | 72 ms | 61 ms |
| One entry forged in 20,000 ways, so that nothing is shared | 69 ms | 93 ms | 59 ms |
