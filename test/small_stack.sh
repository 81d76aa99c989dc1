#!/bin/sh
# Checks that a program in C can call the package on a thread with a 128 KiB stack.
set -eu

# It works in a copy, since a proof may save files.
folder=$(mktemp -d)
trap 'rm -r "$folder"' EXIT
cp -R ./*.stet proofs test/small_stack/host.c "$folder"
cd "$folder"
mkdir hosts

cat > hosts/logs.stet <<END
must not panic

import inclusion { ConsistencyProof, Hash, Proof, hash_children }

export fn parent(left: Hash, right: Hash) -> Hash { hash_children(left, right) }

export fn count_included(proofs: [Proof], root: Hash) -> Int {
  inclusion.verify_batch(proofs, _ => root).count(outcome => outcome.verdict == :included)
}

export fn is_included(proof: Proof, root: Hash) -> Bool {
  inclusion.verify(proof, _ => root) == :included
}

export fn is_consistent(proof: ConsistencyProof, old_root: Hash, new_root: Hash) -> Bool {
  roots = Map.of_pairs([(proof.old_size, old_root), (proof.new_size, new_root)])
  inclusion.verify_consistency(proof, size => roots.get(size)) == :consistent
}

// Counts the entries that reach the new tree, or returns -1 if the log may not have only grown.
export fn count_reached(
  proofs: [Proof],
  growth: ConsistencyProof,
  old_root: Hash,
  new_root: Hash,
) -> Int {
  roots = Map.of_pairs([(growth.old_size, old_root), (growth.new_size, new_root)])
  report = inclusion.audit(proofs, [growth], size => roots.get(size))
  if report.consistency != [:consistent] or report.fork is not none { return -1 }
  report.inclusion.count(outcome => outcome.largest_size == growth.new_size)
}
END

# Under `must not panic`, a release works out the most stack that any input can need.
stet release hosts/logs.stet --lib c -o out > report 2>&1 || { cat report; exit 1; }
most=$(awk '/^#define logs_stet_(deepest_)?stack / { print $3 }' out/logs.h | sort -n | tail -n 1)

# The rest of the 128 KiB is for the host's own frames.
[ "$most" -le $((100 * 1024)) ] || { echo "a call may need $most bytes of stack"; exit 1; }

cc -O2 -iquote out host.c out/logs_rt.c out/liblogs.a -pthread -o host
for cores in 1 4; do STET_CORES=$cores ./host; done
