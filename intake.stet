// Reads through a batch once, to look up its roots and set aside the proofs that need no hashing.

import ./hashing { Hash, mixer }
import ./paths { Proof }
import ./stages { Stage }
import ./verdicts { Verdict, is_verdict_of, shape_fault }

// A proof that has to be hashed: its tree's number, its index, and its place in the batch. Proofs
// climb in this order.
pub data Leaf { tree: Size, index: u64, at: Size }

Leaf is Ordered

// A number that's in the same order as the leaves, and is easier to reason about.
pub spec fn Leaf.rank(self) -> Int {
  opaque
  (@tree << 128) + (Int(@index) << 64) + @at
}

pub proof fn compare_ranks(a: Leaf, b: Leaf) {
  claim (a.rank() < b.rank()) == (a < b) and (b.rank() < a.rank()) == (b < a)
  claim (a.rank() == b.rank()) == (a == b)
}

pub spec fn Leaf.is_of(self, proofs: [Proof]) -> Bool {
  @at < proofs.size and proofs[@at].is_well_formed() and proofs[@at].index == @index
}

pub spec fn Leaf.stage(self, proofs: [Proof], level: Int) -> Stage {
  if @at < proofs.size {
    stages.stage(proofs[@at], level)
  } else {
    Stage { tree_size: 0, position: 0, node: [], rest: [] }
  }
}

// Whether these are well-formed proofs of the batch, with one tree number for each tree size.
pub spec fn are_leaves(proofs: [Proof], leaves: [Leaf]) -> Bool {
  opaque
  (every leaf in leaves { leaf.is_of(proofs) }) and every a in leaves {
    every b in leaves {
      (a.tree == b.tree) == (proofs[a.at].tree_size == proofs[b.at].tree_size)
    }
  }
}

pub spec fn are_in_batch_order(leaves: [Leaf]) -> Bool {
  opaque
  every j in 0..leaves.size {
    every i in 0..j { leaves[i].at < leaves[j].at }
  }
}

pub proof fn two_leaves(proofs: [Proof], leaves: [Leaf], a: Leaf, b: Leaf) {
  require are_leaves(proofs, leaves) and leaves.has(a) and leaves.has(b)
  claim a.is_of(proofs) and b.is_of(proofs)
  claim (a.tree == b.tree) == (proofs[a.at].tree_size == proofs[b.at].tree_size)
}

pub data Refusal { at: Size, verdict: Verdict }

pub type Intake {
  pub readonly proofs: [Proof],
  pub readonly roots: List<Hash>,  // The trees that have a root are numbered by their places here.
  pub readonly leaves: List<Leaf>,
  pub readonly refusals: List<Refusal>,
}
  claim @accounts_for(@proofs)

// Whether each proof is either refused or has to climb, and never both.
pub spec fn Intake.accounts_for(self, proofs: [Proof]) -> Bool {
  are_leaves(proofs, @leaves)
    and are_in_batch_order(@leaves)
    and (every leaf in @leaves { leaf.tree < @roots.size })
    and (every refusal in @refusals {
      refusal.at < proofs.size
        and is_verdict_of(refusal.verdict, proofs[refusal.at], none)
        and not @climbs(refusal.at)
    })
    and every at in 0..proofs.size { @climbs(at) or @refuses(at) }
}

pub spec fn Intake.climbs(self, at: Int) -> Bool {
  any leaf in @leaves { leaf.at == at }
}

pub spec fn Intake.refuses(self, at: Int) -> Bool {
  any refusal in @refusals { refusal.at == at }
}

// Most proofs have one of a few tree sizes, so the latest ones are kept in front of the Map.
const recent_bits = 8

// No well-formed proof has a tree size of 0, so that marks an empty place.
type Tree { size: u64 = 0, number: Size? = none }

// Asks once for each tree size, so that all of a tree's proofs are held to one root. A malformed
// proof needs none.
pub fn Intake.new<E>(proofs: [Proof], root_of: readonly fn(u64) -> Hash? fails E) -> Intake
    fails E {
  claim if succeeds { identical(result.proofs, proofs) }
  claim if succeeds {
    every leaf in result.leaves {
      leaf.at < proofs.size
        and leaf.tree < result.roots.size
        and root_of(proofs[leaf.at].tree_size) returns root
        and root == result.roots[leaf.tree]
    }
  }

  claim if succeeds {
    every refusal in result.refusals {
      refusal.at < proofs.size
        and if proofs[refusal.at].is_well_formed() {
          root_of(proofs[refusal.at].tree_size) returns root and root is none
        }
    }
  }

  var roots = List<Hash>(), leaves = List<Leaf>(), refusals = List<Refusal>()

  // As an array, `recent` would take up the stack for the whole climb, once this was inlined.
  var trees = Map<u64, Size?>(), recent = List.filled(1 << recent_bits, Tree {})
  leaves.reserve_exact(proofs.size)
  for at, proof in proofs {
    invariant are_numbered(trees, roots.size)
    invariant every size, number in trees {
      root_of(size) returns root and root == root_with(number, roots)
    }

    invariant every tree in recent {
      tree.size == 0 or (trees.has(tree.size) and trees[tree.size] == tree.number)
    }

    invariant every leaf in leaves {
      leaf.at < at
        and leaf.is_of(proofs)
        and trees.has(proofs[leaf.at].tree_size)
        and trees[proofs[leaf.at].tree_size] == leaf.tree
    }

    invariant every j in 0..leaves.size {
      every i in 0..j { leaves[i].at < leaves[j].at }
    }

    invariant every refusal in refusals {
      refusal.at < at and is_verdict_of(refusal.verdict, proofs[refusal.at], none)
    }

    invariant every refusal in refusals {
      refusal.at < at
        and if proofs[refusal.at].is_well_formed() {
          trees.has(proofs[refusal.at].tree_size) and trees[proofs[refusal.at].tree_size] is none
        }
    }

    invariant every done in 0..at {
      (any leaf in leaves { leaf.at == done }) or any refusal in refusals { refusal.at == done }
    }

    proofs.prefetch(at + 32)
    if shape_fault(proof) is some(verdict) {
      refusals.push(Refusal { at, verdict })
      continue
    }

    size = proof.tree_size
    edit latest = recent[Int((size *% mixer) >> (64 - recent_bits))]
    if latest.size != size {
      number = trees.get_or_insert_by(size, () => {
        roots.push(try root_of(size))
        roots.size - 1
      })

      latest = Tree { size, number }
    }

    if latest.number is some(tree) {
      leaves.push(Leaf { tree, index: proof.index, at })
    } else {
      refusals.push(Refusal { at, verdict: :missing_root })
    }
  }

  Intake { proofs, roots, leaves, refusals }
}

// Whether the tree sizes that have a root have different numbers, all below `count`.
spec fn are_numbered(trees: Map<u64, Size?>, count: Int) -> Bool {
  every size, number in trees {
    if number is some(tree) {
      tree < count and every other_size, other in trees { other_size == size or other != tree }
    }
  }
}

spec fn root_with(number: Size?, roots: [Hash]) -> Hash? { roots.get(try number) }
