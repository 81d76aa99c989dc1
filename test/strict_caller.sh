#!/bin/sh
# Checks that a program which says `must not panic` and `must terminate` can call the package, with
# a lookup that reads a Map, asks a port or fails.
set -eu

# It works in a copy, since a proof may save files.
folder=$(mktemp -d)
trap 'rm -r "$folder"' EXIT
cp -R ./*.stet proofs "$folder"
cd "$folder"
mkdir caller

cat > caller/main.stet <<END
must not panic
must terminate

import inclusion { ConsistencyProof, Hash, Proof, audit, verify, verify_batch, verify_consistency }

port Heads {
  root(tree_size: u64) readonly -> Hash?
}

type Stored { roots: Map<u64, Hash> }

Stored is Heads {
  fn root(self, tree_size: u64) -> Hash? { @roots.get(tree_size) }
}

data Down {}

fn main() -> u8 {
  proofs = [Proof { index: 0, tree_size: 1, leaf_hash: [0; 32], path: [] }]
  heads = Map<u64, Hash>()
  _ = verify(proofs[0], size => heads.get(size))
  _ = verify_batch(proofs, size => heads.get(size))
  _ = with Heads = Stored { roots: heads } { verify_batch(proofs, Heads.root) }
  _ = verify_batch(proofs, size => if size == 1 { fail Down {} } else { none }) catch _ { return 1 }

  growth = [ConsistencyProof { old_size: 1, new_size: 1, path: [] }]
  _ = verify_consistency(growth[0], size => heads.get(size))
  _ = audit(proofs, growth, size => heads.get(size))
  _ = with Heads = Stored { roots: heads } { audit(proofs, growth, Heads.root) }
  _ = audit(proofs, growth, size => if size == 1 { fail Down {} } else { none }) catch _ {
    return 1
  }

  0
}
END

stet prove caller/main.stet --thorough
