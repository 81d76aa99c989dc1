import codec
import ./fixtures { Heads, StoreIsDown, StoredHeads, root_unless_broken }
import ./generators { stored_root }
import ./model

// These are from the test data of Certificate Transparency.
test "leaves and interior nodes are hashed as in RFC 6962" {
  expect codec.hex(hash_leaf([]))
    == "6e340b9cffb37a989ca544e6bb780a2c78901d3fb33738768511a30617afa01d"
  expect codec.hex(hash_children(hash_leaf([]), hash_leaf([0])))
    == "fac54203e7cc696cf0dfcb42c92a1d9dbaf70ad9e621f4bd8d98662f00e3c125"
}

// The expected hash is from Python's hashlib.
test "all of a long entry is hashed" {
  expect codec.hex(hash_leaf(List.filled_by(100_000, at => u8(at % 251))))
    == "6c0eb825b4a5d068b383133b62ba433385216af05b69465486483badaa84a884"
}

test path_length {
  0, 0                                         => none
  0, 1                                         => 0
  1, 1                                         => none
  0, 7                                         => 3
  4, 7                                         => 3
  6, 7                                         => 2
  7, 7                                         => none
  8, 9                                         => 1
  0, 0xffff_ffff_ffff_ffff                     => 64
  0x8000_0000_0000_0000, 0x8000_0000_0000_0001 => 1
  0xffff_ffff_ffff_fffe, 0xffff_ffff_ffff_ffff => 63
  0xffff_ffff_ffff_ffff, 0xffff_ffff_ffff_ffff => none
}

test "a path's length is the RFC's, in a tree of any size" (index: u64, tree_size: u64) {
  expect path_length(index, tree_size)
    == if index < tree_size { model.length(index, tree_size) } else { none }
}

fn from_hex(text: Str) -> Hash {
  bytes = codec.from_hex(text) else panic("not hex")
  var hash = [u8(0); 32]
  hash.copy_from(bytes)
  hash
}

test "a proof from Certificate Transparency's test data is accepted" {
  proof = Proof {
    index: 5,
    tree_size: 8,
    leaf_hash: hash_leaf([0x40, 0x41, 0x42, 0x43]),
    path: [
      from_hex("bc1a0643b12e4d2d7c77918f44e0f4f79a838b6cf9ec5b5c283e1f4d88599e6b"),
      from_hex("ca854ea128ed050b41b35ffc1b87b8eb2bde461e9e3b5596ece6b9d5975a0ae0"),
      from_hex("d37ee418976dd95753c1c73862b9398fa2a2cf9b4ff0fdfe8b30cd95209614b7"),
    ],
  }

  root = from_hex("5dc9da79a70659a9ad559cb701ded9a2ab9d823aad2f4960cfe370eff4604328")
  expect verify(proof, _ => root) == :included
}

test "in every small tree, an honest proof is accepted and a damaged one isn't" {
  for size in 1..=18 {
    tree = model.leaves(size)
    root = model.root(tree)
    for index in 0..size {
      proof = model.honest_proof(index, tree)
      expect verify(proof, _ => root) == :included
      expect verify(proof, _ => none) == :missing_root
      expect verify(proof, _ => model.leaf(-1)) == :root_mismatch(root)
      expect verify(Proof { ..proof, leaf_hash: model.leaf(-1) }, _ => root) is :root_mismatch(_)
      expect verify(Proof { ..proof, index: u64(size) }, _ => root) == :index_out_of_range

      longer = Proof { ..proof, path: proof.path + [root] }
      expect verify(longer, _ => root) == :wrong_path_length(proof.path.size)
      for at in 0..proof.path.size {
        var forged = copy proof
        forged.path[at][31] ^= 1
        expect verify(forged, _ => root) is :root_mismatch(_)
        forged.path.remove(at)
        expect verify(forged, _ => root) == :wrong_path_length(proof.path.size)
      }
    }
  }
}

test "an interior node can't pass for a leaf by leaving out a sibling" {
  tree = model.leaves(4)
  proof = Proof {
    index: 0,
    tree_size: 4,
    leaf_hash: model.root(tree[..2]),
    path: [model.root(tree[2..])],
  }

  expect verify(proof, _ => model.root(tree)) == :wrong_path_length(2)
}

test "a path is followed as in the RFC, in a tree of any size" (index: u64, tree_size: u64) {
  length = if index < tree_size { model.length(index, tree_size) } else { 0 }
  proof = Proof { index, tree_size, leaf_hash: model.leaf(-1), path: model.leaves(length) }
  expect verify(proof, _ => model.leaf(-2)) == model.verdict(proof, model.leaf(-2))
}

test "a batch has an outcome for each proof, in order" {
  tree = model.leaves(2)
  honest = model.honest_proof(0, tree)
  forged = Proof { ..model.honest_proof(1, tree), path: [model.leaf(-1)] }
  expect verify_batch([forged, Proof { ..honest, index: 2 }, honest], stored_root) == [
    Outcome {
      verdict: :root_mismatch(hash_children(model.leaf(-1), tree[1])),
      wrong_sibling: WrongSibling { position: 0, level: 0, expected: tree[0], confirmed_by: 2 },
    },
    Outcome { verdict: :index_out_of_range, wrong_sibling: none },
    Outcome { verdict: :included, wrong_sibling: none },
  ]
}

test "a lookup that fails isn't taken for a missing root" {
  proof = model.honest_proof(0, model.leaves(2))
  expect verify(proof, size => root_unless_broken(size, 2)) fails StoreIsDown {}
  expect verify(Proof { ..proof, path: [] }, size => root_unless_broken(size, 2))
    == :wrong_path_length(1)
  expect verify_batch([proof], size => root_unless_broken(size, 2)) fails StoreIsDown {}
  expect verify_batch([Proof { ..proof, path: [] }], size => root_unless_broken(size, 2))[0].verdict
    == :wrong_path_length(1)
}

test "a tree of size 0 has no entry, even if a root is stored for it" {
  root = model.leaf(0)
  proof = Proof { index: 0, tree_size: 0, leaf_hash: root, path: [] }
  with Heads = StoredHeads { roots: Map.of_pairs([(u64(0), root)]) } {
    expect verify(proof, Heads.root) == :index_out_of_range
    expect verify_batch([proof], Heads.root)[0].verdict == :index_out_of_range
    expect audit([proof], [], Heads.root).inclusion[0].verdict == :index_out_of_range
    expect Heads.root never called
  }
}
