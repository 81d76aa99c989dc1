#!/bin/sh
# Checks that a batch and an audit hash each distinct node once, by counting the hashes that really
# happen. It builds a copy of the package in which both hash functions say how many nodes they were
# given.
set -eu

folder=$(mktemp -d)
trap 'rm -r "$folder"' EXIT
mkdir "$folder/proofs" "$folder/count"
cp ./*.stet "$folder"
cp proofs/*.stet "$folder/proofs"
cp test/hash_counts/*.stet "$folder/count"

# In the file $1, traces $3 as a count, just above the one line that has $2.
count_at() {
  [ "$(grep -cF "$2" "$1")" = 1 ] || { echo "$1 should have one line with $2"; exit 1; }
  awk -v line="$2" -v count="$3" \
    'index($0, line) { print "  trace(\"nodes {" count "}\")" } { print }' "$1" > "$folder/$1"
}

count_at hashing.stet 'sha256.sha256(input)' 'Int(1)'
count_at lanes.stet 'simd512.enable()' 'Set.of(places).size'

cd "$folder"
for program in batch audit; do
  stet build "count/$program.stet" --dev -o counter > report 2>&1 || { cat report; exit 1; }
  distinct=$(STET_CORES=1 ./counter 2> traces)
  hashed=$(grep -o 'nodes [0-9][0-9]*' traces | awk '{ sum += $2 } END { print sum }')
  [ "$hashed" = "$distinct" ] || { echo "the $program hashed $hashed nodes of $distinct"; exit 1; }
done
