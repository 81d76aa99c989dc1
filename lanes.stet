// Hashes many interior nodes side by side, one in each lane of a vector. This is SHA-256
// (FIPS 180-4) for just the 65 bytes of a node: a 1, and then its two children.

import cpu/simd512
import ./hashing { Hash, hash_children }

// A node's left child, and then its right one.
pub type Pair = [u8; 64]

const lane_count = 16

// Hashing this many nodes singly takes about as long as filling every lane.
const fewest_for_lanes = 5

// One word of each lane.
type Row = [u32; lane_count]

const initial_state: [u32; 8] = [
  0x6a09e667, 0xbb67ae85, 0x3c6ef372, 0xa54ff53a, 0x510e527f, 0x9b05688c, 0x1f83d9ab, 0x5be0cd19,
]

const round_constants: [u32; 64] = [
  0x428a2f98, 0x71374491, 0xb5c0fbcf, 0xe9b5dba5, 0x3956c25b, 0x59f111f1, 0x923f82a4, 0xab1c5ed5,
  0xd807aa98, 0x12835b01, 0x243185be, 0x550c7dc3, 0x72be5d74, 0x80deb1fe, 0x9bdc06a7, 0xc19bf174,
  0xe49b69c1, 0xefbe4786, 0x0fc19dc6, 0x240ca1cc, 0x2de92c6f, 0x4a7484aa, 0x5cb0a9dc, 0x76f988da,
  0x983e5152, 0xa831c66d, 0xb00327c8, 0xbf597fc7, 0xc6e00bf3, 0xd5a79147, 0x06ca6351, 0x14292967,
  0x27b70a85, 0x2e1b2138, 0x4d2c6dfc, 0x53380d13, 0x650a7354, 0x766a0abb, 0x81c2c92e, 0x92722c85,
  0xa2bfe8a1, 0xa81a664b, 0xc24b8b70, 0xc76c51a3, 0xd192e819, 0xd6990624, 0xf40e3585, 0x106aa070,
  0x19a4c116, 0x1e376c08, 0x2748774c, 0x34b0bcb5, 0x391c0cb3, 0x4ed8aa4a, 0x5b9cca4f, 0x682e6ff3,
  0x748f82ee, 0x78a5636f, 0x84c87814, 0x8cc70208, 0x90befffa, 0xa4506ceb, 0xbef9a3f7, 0xc67178f2,
]

// For each of the chosen places, sets the hash there to that of the node which has the pair there.
pub fn hash_pairs(pairs: [Pair], chosen: [Size], edit hashes: [Hash]) {
  require hashes.size == pairs.size, chosen.all(at => at < pairs.size)
  tested claim every at in chosen {
    hashes[at] == hashing.node_hash(pairs[at][..32], pairs[at][32..])
  }

  for places in chosen.chunks(lane_count) {
    if places.size < fewest_for_lanes {
      for at in places { hashes[at] = hash_alone(pairs[at]) }
    } else {
      var padded: [Size; lane_count] = [places[0]; lane_count]
      padded[..places.size].copy_from(places)
      hash_lanes(pairs, padded, edit hashes)
    }
  }
}

fn hash_alone(pair: Pair) -> Hash {
  var left = [u8(0); 32], right = [u8(0); 32]
  left.copy_from(pair[..32])
  right.copy_from(pair[32..])
  hash_children(left, right)
}

simd fn hash_lanes(pairs: [Pair], places: [Size; lane_count], edit hashes: [Hash]) {
  simd512.enable()

  // This starts with a row for each pair. Four shuffles transpose it, to a row for each word.
  var words = [[u32(0); lane_count]; 16]
  for lane in 0..lane_count {
    pair = pairs[places[lane]]
    for word in 0..16 { words[lane][word] = pair.load_be32(4 * word) }
  }

  for _ in 0..4 { shuffle(edit words) }

  // The leading 1 moves everything along by a byte, so a second block has the last byte, the
  // padding, and the length in bits.
  var first = [[u32(0); lane_count]; 16], second = [[u32(0); lane_count]; 16]
  for lane in 0..lane_count { first[0][lane] = 0x0100_0000 | (words[0][lane] >> 8) }
  for word in 1..16 {
    for lane in 0..lane_count {
      first[word][lane] = (words[word - 1][lane] <<% 24) | (words[word][lane] >> 8)
    }
  }

  for lane in 0..lane_count { second[0][lane] = (words[15][lane] <<% 24) | 0x0080_0000 }
  for lane in 0..lane_count { second[15][lane] = 65 * 8 }

  var state = [[u32(0); lane_count]; 8]
  for word in 0..8 {
    for lane in 0..lane_count { state[word][lane] = initial_state[word] }
  }

  compress(edit state, edit first)
  compress(edit state, edit second)

  // Three shuffles leave two whole hashes in each row.
  for _ in 0..3 { shuffle(edit state) }
  for row in 0..8 {
    for half in 0..2 {
      edit hash = hashes[places[2 * row + half]]
      for word in 0..8 { hash.store_be32(4 * word, state[row][8 * half + word]) }
    }
  }
}

// Interleaves the first half of the words with the second, as in a perfect shuffle of cards.
inline fn shuffle<n>(edit rows: [Row; n]) {
  from = rows
  for row in 0..n / 2 {
    for half in 0..2 {
      for lane in 0..lane_count {
        source = half * (lane_count / 2) + lane / 2
        rows[2 * row + half][lane] = if lane % 2 == 0 {
          from[row][source]
        } else {
          from[row + n / 2][source]
        }
      }
    }
  }
}

// SHA-256's compression function. The block becomes the latest 16 words of the message schedule.
inline fn compress(edit state: [Row; 8], edit block: [Row; 16]) {
  var working = copy state
  for round in 0..64 {
    if round >= 16 {
      for lane in 0..lane_count {
        block[round % 16][lane] = block[round % 16][lane]
          +% small_sigma0(block[(round - 15) % 16][lane])
          +% block[(round - 7) % 16][lane]
          +% small_sigma1(block[(round - 2) % 16][lane])
      }
    }

    // The standard moves its eight variables along in each round. Here their names move instead.
    for lane in 0..lane_count {
      a = working[(64 - round) % 8][lane]
      b = working[(65 - round) % 8][lane]
      c = working[(66 - round) % 8][lane]
      d = working[(67 - round) % 8][lane]
      e = working[(68 - round) % 8][lane]
      f = working[(69 - round) % 8][lane]
      g = working[(70 - round) % 8][lane]
      h = working[(71 - round) % 8][lane]
      choice = g ^ (e & (f ^ g))
      majority = (a & b) | (c & (a | b))
      sum = h +% (block[round % 16][lane] +% round_constants[round]) +% choice +% big_sigma1(e)
      working[(67 - round) % 8][lane] = d +% sum
      working[(71 - round) % 8][lane] = sum +% majority +% big_sigma0(a)
    }
  }

  for word in 0..8 {
    for lane in 0..lane_count { state[word][lane] = state[word][lane] +% working[word][lane] }
  }
}

inline fn big_sigma0(x: u32) -> u32 { x.rotate_right(2) ^ x.rotate_right(13) ^ x.rotate_right(22) }
inline fn big_sigma1(x: u32) -> u32 { x.rotate_right(6) ^ x.rotate_right(11) ^ x.rotate_right(25) }
inline fn small_sigma0(x: u32) -> u32 { x.rotate_right(7) ^ x.rotate_right(18) ^ (x >> 3) }
inline fn small_sigma1(x: u32) -> u32 { x.rotate_right(17) ^ x.rotate_right(19) ^ (x >> 10) }
