import ./fixtures {
  Heads, StoreIsDown, honest_growth, honest_heads, honest_root, root_unless_broken,
}
import ./inclusion { consistency_path_length, verify_consistency }
import ./model

test consistency_path_length {
  3, 7                                         => 4
  4, 7                                         => 1
  6, 7                                         => 3
  7, 7                                         => 0
  3, 0xffff_ffff_ffff_ffff                     => 65
  0x8000_0000_0000_0000, 0xffff_ffff_ffff_ffff => 1
  0xffff_ffff_ffff_ffff, 0xffff_ffff_ffff_ffff => 0
  0, 7                                         => none
  0, 0                                         => none
  8, 7                                         => none
}

test "a path's length is the RFC's, between any two sizes" (old_size: u64, new_size: u64) {
  expect consistency_path_length(old_size, new_size)
    == if 0 < old_size <= new_size {
      model.consistency_nodes(old_size, new_size).size
    } else {
      none
    }
}

test "an honest path is consistent, and forging any of it is a root mismatch" {
  tree = model.leaves(13)
  path = [tree[4..6], tree[6..8], tree[..4], tree[8..]].map(model.root)
  var proof = ConsistencyProof { old_size: 6, new_size: 13, path }
  expect proof == honest_growth(6, 13)
  expect verify_consistency(proof, honest_root) == :consistent

  proof.path[each(0..4)] = model.leaf(-1)
  expect verify_consistency(proof, honest_root) is :root_mismatch(_)
}

test "a malformed proof is refused without a lookup" with Heads = honest_heads([6, 13]) {
  proof = honest_growth(6, 13)
  malformed = [
    ConsistencyProof { ..proof, path: proof.path[..3] },
    ConsistencyProof { ..proof, path: proof.path + [model.leaf(-1)] },
    ConsistencyProof { ..proof, old_size: 13 },
    ConsistencyProof { ..proof, old_size: 0 },
    ConsistencyProof { ..proof, old_size: 14 },
  ]

  expect malformed.map(each => verify_consistency(each, Heads.root)) == [
    :wrong_path_length(4),
    :wrong_path_length(4),
    :wrong_path_length(0),
    :invalid_sizes,
    :invalid_sizes,
  ]

  expect Heads.root never called
}

test "each size is looked up once" with Heads = honest_heads([6, 7, 13]) {
  expect verify_consistency(honest_growth(6, 13), Heads.root) == :consistent
  expect verify_consistency(honest_growth(7, 7), Heads.root) == :consistent
  expect Heads.root.calls.map(call => call.args.tree_size) == [6, 13, 7]
}

test "the new size is looked up even if the old one has no root" with Heads = honest_heads([13]) {
  verdict = verify_consistency(honest_growth(6, 13), Heads.root)
  expect "{verdict}" == "no root is known for tree size 6"
  expect Heads.root.calls.map(call => call.args.tree_size) == [6, 13]
}

test "a missing root is named by its size, which is the old one if both are missing" {
  expect verify_consistency(honest_growth(6, 13), _ => none) == :missing_root(6)
  expect verify_consistency(honest_growth(13, 13), _ => none) == :missing_root(13)

  missing = each(u64(6), 13)
  expect verify_consistency(honest_growth(6, 13), size => if size == missing {
    none
  } else {
    honest_root(size)
  }) == :missing_root(missing)
}

test "a fork gives the other log's old root, unless the old size is a power of two" {
  other = model.forked_leaves(13, 2)
  heads = Map.of(
    [6, 8, 13],
    size => (u64(size), model.root(if size == 13 { other } else { model.leaves(size) })),
  )

  expect verify_consistency(model.honest_consistency(6, other), size => heads.get(size))
    == :fork(model.root(other[..6]))
  expect verify_consistency(model.honest_consistency(8, other), size => heads.get(size))
    == :root_mismatch(model.root(model.leaves(13)))
}

test "small heads are consistent just when the newer extends the older, whoever sends the path" {
  for new_size in 2..=12 {
    for changed in 0..new_size {
      (first, second) = (model.leaves(new_size), model.forked_leaves(new_size, changed))
      for old_size in 1..new_size {
        heads = Map.of_pairs([
          (u64(old_size), model.root(first[..old_size])),
          (u64(new_size), model.root(second)),
        ])

        own = verify_consistency(
          model.honest_consistency(old_size, second),
          size => heads.get(size),
        )
        expect (own == :consistent) == (changed >= old_size)
        expect (own is :fork(_)) == (changed < old_size and not old_size.is_power_of_two())
        expect verify_consistency(
          model.honest_consistency(old_size, first),
          size => heads.get(size),
        ) is :root_mismatch(_)
      }
    }
  }
}

test "a path is followed as in the RFC, between any two sizes" (old_size: u64, new_size: u64) {
  length = consistency_path_length(old_size, new_size) else 0
  proof = ConsistencyProof { old_size, new_size, path: model.leaves(length) }
  var heads = Map.of_pairs([(old_size, model.leaf(-1)), (new_size, model.leaf(-2))])

  // Each round stores the root that the path gave, so that the next gets further.
  for _ in 0..3 {
    verdict = verify_consistency(proof, size => heads.get(size))
    expect verdict == model.consistency_verdict(proof, size => heads.get(size))
    if verdict is :root_mismatch(reached) { heads[new_size] = reached }
    if verdict is :fork(given) { heads[old_size] = given }
  }
}

test "a stored root that's wrong in only one byte isn't consistent" {
  var heads = Map.of([6, 13], size => (u64(size), model.root(model.leaves(size))))
  wrong = each(u64(6), 13)
  right = heads[wrong]
  heads[wrong][each(0..32)] ^= 1
  expect verify_consistency(honest_growth(6, 13), size => heads.get(size))
    == if wrong == 6 { :fork(right) } else { :root_mismatch(right) }
}

test "a lookup that fails isn't taken for a missing root" {
  broken = each(u64(6), 13)
  expect verify_consistency(
    honest_growth(6, 13),
    size => root_unless_broken(size, broken),
  ) fails StoreIsDown {}
}

test "each verdict says what was decided" {
  verdicts: List<ConsistencyVerdict> = [
    :consistent,
    :invalid_sizes,
    :wrong_path_length(4),
    :missing_root(6),
    :root_mismatch([0; 32]),
    :fork([0; 32]),
  ]

  expect verdicts.map(verdict => "{verdict}") == [
    "consistent",
    "the old size is 0, or is above the new size",
    "the path should have 4 hashes",
    "no root is known for tree size 6",
    "the path doesn't lead to the known new root",
    "the log has forked: the path leads to the known new root, but not to the old one",
  ]
}
