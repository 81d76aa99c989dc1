// The two hashes of an RFC 9162 Merkle tree. Their first bytes differ, so that a leaf can't pass
// for an interior node.

import sha256
import ./fips180

pub type Hash = [u8; 32]

// A batch's tables multiply a key by this, and pick its slot by the high bits. It's 2^64 over the
// golden ratio, which spreads nearby keys far apart. It's odd, so different keys stay different.
pub const mixer: u64 = 0x9e37_79b9_7f4a_7c15

pub fn hash_leaf(entry: [u8]) -> Hash {
  claim result == sha256.sha256_of([u8(0)] + entry)

  var hasher = sha256.Sha256.new()
  hasher.add([0])
  proof hasher.digest_after_matches_spec([0], entry)
  hasher.digest_with(entry)
}

pub fn hash_children(left: Hash, right: Hash) -> Hash {
  claim result == node_hash(left, right)

  var input = [u8(1); 65]
  input[1..33].copy_from(left)
  input[33..].copy_from(right)
  sha256.sha256(input)
}

// This compares eight bytes at a time, which is several times as fast as `==`.
pub fn same_hash(a: Hash, b: Hash) -> Bool {
  claim result == (a == b)

  a.load_le64(0) == b.load_le64(0)
    and a.load_le64(8) == b.load_le64(8)
    and a.load_le64(16) == b.load_le64(16)
    and a.load_le64(24) == b.load_le64(24)
}

pub spec fn node_hash(left: [u8], right: [u8]) -> [u8] {
  opaque
  sha256.sha256_of([u8(1)] + left + right)
}

// Whether the standard library's SHA-256 of every interior node is the one in fips180.stet. The
// proofs about a batch's hashes assume this. It's tested in lanes.tests, and can't be proved here,
// since the steps of the library's own definition are in std/sha, which this kit leaves out.
pub spec fn std_follows_fips() -> Bool {
  opaque
  every children: [u8; 64] {
    every hash: Hash {
      if fips180.is_digest(hash, children) { hash == node_hash(children[..32], children[32..]) }
    }
  }
}
