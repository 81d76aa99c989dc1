#!/bin/sh
# Checks that a program in C can call the package on a thread with a 128 KiB stack.
set -eu

# It works in a copy, since a proof may save files.
folder=$(mktemp -d)
trap 'rm -r "$folder"' EXIT
cp -R ./*.stet proofs test/small_stack/host.c "$folder"
cd "$folder"
mkdir hosts

cat > hosts/logs.stet <<END
import inclusion { Hash, Proof, hash_children, verify_batch }

export fn parent(left: Hash, right: Hash) -> Hash { hash_children(left, right) }

export fn count_included(proofs: [Proof], root: Hash) -> Int {
  verify_batch(proofs, _ => root).count(outcome => outcome.verdict == :included)
}
END

stet build hosts/logs.stet --lib c -o out > report 2>&1 || { cat report; exit 1; }
cc -O2 -iquote out host.c out/logs_rt.c out/liblogs.a -pthread -o host
for cores in 1 4; do STET_CORES=$cores ./host; done
