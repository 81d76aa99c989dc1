// SHA-256 as FIPS 180-4 defines it, for just the 65 bytes of an interior node. The vector code in
// lanes.stet is proved against this. Only the two tables are compiled.

pub const initial_state: [u32; 8] = [
  0x6a09e667, 0xbb67ae85, 0x3c6ef372, 0xa54ff53a, 0x510e527f, 0x9b05688c, 0x1f83d9ab, 0x5be0cd19,
]

pub const round_constants: [u32; 64] = [
  0x428a2f98, 0x71374491, 0xb5c0fbcf, 0xe9b5dba5, 0x3956c25b, 0x59f111f1, 0x923f82a4, 0xab1c5ed5,
  0xd807aa98, 0x12835b01, 0x243185be, 0x550c7dc3, 0x72be5d74, 0x80deb1fe, 0x9bdc06a7, 0xc19bf174,
  0xe49b69c1, 0xefbe4786, 0x0fc19dc6, 0x240ca1cc, 0x2de92c6f, 0x4a7484aa, 0x5cb0a9dc, 0x76f988da,
  0x983e5152, 0xa831c66d, 0xb00327c8, 0xbf597fc7, 0xc6e00bf3, 0xd5a79147, 0x06ca6351, 0x14292967,
  0x27b70a85, 0x2e1b2138, 0x4d2c6dfc, 0x53380d13, 0x650a7354, 0x766a0abb, 0x81c2c92e, 0x92722c85,
  0xa2bfe8a1, 0xa81a664b, 0xc24b8b70, 0xc76c51a3, 0xd192e819, 0xd6990624, 0xf40e3585, 0x106aa070,
  0x19a4c116, 0x1e376c08, 0x2748774c, 0x34b0bcb5, 0x391c0cb3, 0x4ed8aa4a, 0x5b9cca4f, 0x682e6ff3,
  0x748f82ee, 0x78a5636f, 0x84c87814, 0x8cc70208, 0x90befffa, 0xa4506ceb, 0xbef9a3f7, 0xc67178f2,
]

// A hash value, or the eight working variables.
pub spec data State { a: u32, b: u32, c: u32, d: u32, e: u32, f: u32, g: u32, h: u32 }

pub spec fn State.words(self) -> [u32; 8] { [@a, @b, @c, @d, @e, @f, @g, @h] }

pub spec fn State.of(words: [u32]) -> State {
  require words.size == 8

  State {
    a: words[0],
    b: words[1],
    c: words[2],
    d: words[3],
    e: words[4],
    f: words[5],
    g: words[6],
    h: words[7],
  }
}

// Section 4.1.2.
spec fn choice(x: u32, y: u32, z: u32) -> u32 { (x & y) ^ (~x & z) }
spec fn majority(x: u32, y: u32, z: u32) -> u32 { (x & y) ^ (x & z) ^ (y & z) }
spec fn big_sigma0(x: u32) -> u32 { x.rotate_right(2) ^ x.rotate_right(13) ^ x.rotate_right(22) }
spec fn big_sigma1(x: u32) -> u32 { x.rotate_right(6) ^ x.rotate_right(11) ^ x.rotate_right(25) }
spec fn small_sigma0(x: u32) -> u32 { x.rotate_right(7) ^ x.rotate_right(18) ^ (x >> 3) }
spec fn small_sigma1(x: u32) -> u32 { x.rotate_right(17) ^ x.rotate_right(19) ^ (x >> 10) }

// Section 5.1.1. The message is a 1 and then the node's children. It's followed by a set bit, by
// zeros, and by its length in bits, which is 0x208.
pub spec fn padded_byte(children: [u8; 64], at: Int) -> u8 {
  match at {
    0 => 1
    1..=64 => children[at - 1]
    65 => 0x80
    126 => 0x02
    127 => 0x08
    else => 0
  }
}

// Section 5.2.1.
pub spec fn padded_word(children: [u8; 64], at: Int) -> u32 {
  (u32(padded_byte(children, 4 * at)) << 24)
    | (u32(padded_byte(children, 4 * at + 1)) << 16)
    | (u32(padded_byte(children, 4 * at + 2)) << 8)
    | u32(padded_byte(children, 4 * at + 3))
}

// Section 6.2.2, step 1, for the message's first or second block.
pub spec fn schedule(children: [u8; 64], block: Int, t: Int) -> u32 {
  opaque

  decreases max(t, 0)

  if t < 16 { return padded_word(children, 16 * block + t) }
  next_word(
    schedule(children, block, t - 2),
    schedule(children, block, t - 7),
    schedule(children, block, t - 15),
    schedule(children, block, t - 16),
  )
}

pub spec fn next_word(back2: u32, back7: u32, back15: u32, back16: u32) -> u32 {
  opaque
  small_sigma1(back2) +% back7 +% small_sigma0(back15) +% back16
}

// Step 3.
pub spec fn State.round(self, constant: u32, word: u32) -> State {
  opaque
  t1 = @h +% big_sigma1(@e) +% choice(@e, @f, @g) +% constant +% word
  t2 = big_sigma0(@a) +% majority(@a, @b, @c)
  State { a: t1 +% t2, b: @a, c: @b, d: @c, e: @d +% t1, f: @e, g: @f, h: @g }
}

pub spec fn State.rounds(self, children: [u8; 64], block: Int, count: Int) -> State {
  opaque

  require 0 <= count <= 64
  decreases count

  if count == 0 { return self }
  @rounds(children, block, count - 1)
    .round(round_constants[count - 1], schedule(children, block, count - 1))
}

// Step 4.
pub spec fn State.compress(self, children: [u8; 64], block: Int) -> State {
  opaque
  State { a, b, c, d, e, f, g, h } = @rounds(children, block, 64)
  State {
    a: @a +% a,
    b: @b +% b,
    c: @c +% c,
    d: @d +% d,
    e: @e +% e,
    f: @f +% f,
    g: @g +% g,
    h: @h +% h,
  }
}

pub spec fn final_state(children: [u8; 64]) -> State {
  State.of(initial_state).compress(children, 0).compress(children, 1)
}

// Whether `hash` is the SHA-256 of the node that has these children.
pub spec fn is_digest(hash: [u8; 32], children: [u8; 64]) -> Bool {
  every word in 0..8 {
    hash.load_be32(4 * word) == final_state(children).words()[word]
  }
}
