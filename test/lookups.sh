#!/bin/sh
# Checks that the compiler refuses a lookup that changes the stored history, wherever it's kept.
set -eu

mkdir -p tmp
folder=$(mktemp -d tmp/lookups.XXXXXX)
trap 'rm -r "$folder"' EXIT

# Checks a program that passes the lookup $2 to the call $1.
check() {
  cat > "$folder/main.stet" <<END
import inclusion { Hash, Proof }
import io

port Heads {
  root(tree_size: u64) readonly -> Hash?
  take_root(tree_size: u64) -> Hash?
}

type Stored { roots: Map<u64, Hash> }

Stored is Heads {
  fn root(self, tree_size: u64) -> Hash? { @roots.get(tree_size) }
  fn take_root(edit self, tree_size: u64) -> Hash? { @roots.swap_remove(tree_size) }
}

fn main() {
  proof = Proof { index: 0, tree_size: 1, leaf_hash: [0; 32], path: [] }
  var heads = Map<u64, Hash>()
  heads[1] = proof.leaf_hash
  io.make_folders("heads")
  with Heads = Stored { roots: heads } { _ = inclusion.$1, size => $2) }
}
END
  stet check "$folder/main.stet" > "$folder/report" 2>&1
}

complain() {
  echo "$1"
  cat "$folder/report"
  exit 1
}

accepts() { check "$1" "$2" || complain "$1, …) refused the lookup $2"; }

refuses() {
  if check "$1" "$2" || ! grep -q "error: $3" "$folder/report"; then
    complain "$1, …) didn't refuse the lookup $2 with $3"
  fi
}

for call in 'verify(proof' 'verify_batch([proof]' 'audit([proof], []' \
  'verify_consistency(inclusion.ConsistencyProof { old_size: 1, new_size: 1, path: [] }'; do
  accepts "$call" \
    'if io.read("heads/{size}").is_empty() { heads.get(size) } else { Heads.root(size) }'
  refuses "$call" 'heads.swap_remove(size)' capture-edited
  refuses "$call" '{ io.remove("heads/{size}"); none }' effect-not-allowed
  refuses "$call" 'Heads.take_root(size)' effect-not-allowed
done
