#!/bin/sh
# Checks that a program which got the package by `stet add` can be released with its `must` lines.
# Run it from the package's folder. It takes over a minute, since a release proves the package.
set -eu

package=$(pwd)
folder=$(mktemp -d)
trap 'rm -r "$folder"' EXIT
cd "$folder"

complain() {
  echo "$1"
  cat report
  exit 1
}

stet new . tool empty > report 2>&1 || complain "couldn't start a project"
stet add "$package" audit/inclusion > report 2>&1 || complain "couldn't add the package"

# Whether a user's release can show from the claims that a loop or a recursion ends depends on what
# else the program calls. So each has to end plainly enough that `stet add` has no doubt of it.
if grep -q 'terminate' report; then complain "some of the package isn't known to end"; fi

# Releases a program that has the `must` lines $1, and prints each of the other arguments.
releases() {
  musts=$1
  shift
  cat > src/main.stet <<END
$musts

import audit/inclusion { Hash }

fn main() {
  heads = Map<u64, Hash>()
$(printf '  Console.print("{%s}")\n' "$@")
}
END
  stet release > report 2>&1 || complain "this wasn't released: $(cat src/main.stet)"
}

proofs='[inclusion.Proof { index: 0, tree_size: 1, leaf_hash: [0; 32], path: [] }]'
growth='inclusion.ConsistencyProof { old_size: 1, new_size: 1, path: [] }'
audit="inclusion.audit($proofs, [], size => heads.get(size)).inclusion"
batch="inclusion.verify_batch($proofs, size => heads.get(size))"
both_musts='must only panic explicitly
must terminate'

releases "$both_musts" "$audit" "$batch"
releases "$both_musts" "$batch" "$audit"
releases 'must terminate' "$audit" "$batch"
releases 'must not panic' "inclusion.verify_consistency($growth, size => heads.get(size))"
releases 'must not panic' 'inclusion.path_length(0, u64(heads.size)) else -1' \
  'inclusion.consistency_path_length(1, u64(heads.size)) else -1' \
  'inclusion.hash_children(inclusion.hash_leaf([]), [0; 32])[0]'
