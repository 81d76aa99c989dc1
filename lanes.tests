// The lanes are proved against fips180.stet. So comparing them with the standard library is also
// the test of `hashing.std_follows_fips`, which the proofs about a batch assume.

import random
import sha256

fn check(pairs: [Pair]) {
  var hashes = List.filled(pairs.size, [u8(0); 32])
  hash_pairs(pairs, List.filled_by(pairs.size, at => pairs.size - 1 - at), edit hashes)
  expect hashes == pairs.map(pair => sha256.sha256(concat([[u8(1)], pair])))
}

fn any_pair(edit rng: random.Rng) -> Pair {
  var pair = [u8(0); 64]
  for edit byte in pair { byte = u8(rng.below(256)) }
  pair
}

test "any number of nodes get the standard library's hashes" {
  var rng = random.new(1)
  for count in 0..=3 * lane_count { check(List.filled_by(count, _ => any_pair(edit rng))) }
}

test "each value of the byte that falls in the second block gets the standard library's hash" {
  check(List.filled_by(256, byte => [u8(byte); 64]))
}

test "generated nodes get the standard library's hashes" (pairs: [Pair; lane_count]) {
  check(pairs)
}
