// Hashes many interior nodes side by side, one in each lane of a vector. This is SHA-256
// (FIPS 180-4) for just the 65 bytes of a node: a 1, and then its two children.

import cpu/simd512
import ./fips180 { State, initial_state, is_digest, round_constants, schedule }
import ./hashing { Hash, hash_children, node_hash, std_follows_fips }

// A node's left child, and then its right one.
pub type Pair = [u8; 64]

const lane_count = 16

// Hashing this many nodes singly takes about as long as filling every lane.
const fewest_for_lanes = 5

// One word of each lane.
type Row = [u32; lane_count]

// The pair that each lane is hashing.
type Messages = ProofOnly<List<Pair>>

// Whether this is the hash of the node that has these children.
pub spec fn is_parent(hash: Hash, pair: Pair) -> Bool {
  opaque
  not std_follows_fips() or hash == node_hash(pair[..32], pair[32..])
}

// For each of the chosen places, sets the hash there to that of the node which has the pair there.
pub fn hash_pairs(pairs: [Pair], chosen: [Size], edit hashes: [Hash]) {
  require hashes.size == pairs.size
  proved require every at in chosen { at < pairs.size }
  claim every at in chosen { is_parent(hashes[at], pairs[at]) }
  claim every at in 0..hashes.size { chosen.has(at) or hashes[at] == (old hashes)[at] }

  for chunk in 0..chosen.size.ceil_div(lane_count) {
    start = chunk * lane_count
    hash_chunk(pairs, chosen[start..min(start + lane_count, chosen.size)], edit hashes)
  }
}

inline fn hash_chunk(pairs: [Pair], places: [Size], edit hashes: [Hash]) {
  proved require hashes.size == pairs.size, places.size <= lane_count
  proved require every at in places { at < pairs.size }
  claim every at in places { is_parent(hashes[at], pairs[at]) }
  claim every at in 0..hashes.size { places.has(at) or hashes[at] == (old hashes)[at] }

  if places.size < fewest_for_lanes {
    for at in places { hashes[at] = hash_alone(pairs[at]) }
  } else {
    var padded: [Size; lane_count] = [places[0]; lane_count]
    padded[..places.size].copy_from(places)
    hash_lanes(pairs, padded, edit hashes)
    prove every k in 0..places.size {
      padded[k] == places[k] and is_parent(hashes[places[k]], pairs[places[k]])
    }
  }
}

fn hash_alone(pair: Pair) -> Hash {
  claim is_parent(result, pair)

  var left = [u8(0); 32], right = [u8(0); 32]
  left.copy_from(pair[..32])
  right.copy_from(pair[32..])
  hash_children(left, right)
}

simd fn hash_lanes(pairs: [Pair], places: [Size; lane_count], edit hashes: [Hash]) {
  proved require hashes.size == pairs.size and every at in places { at < pairs.size }
  claim every at in places { is_digest(hashes[at], pairs[at]) }
  claim every at in 0..hashes.size { places.has(at) or hashes[at] == (old hashes)[at] }

  simd512.enable()
  messages: Messages = proof_only(places.map(at => pairs[at]))

  // This starts with a row for each pair, and is transposed to a row for each word.
  var words = [[u32(0); lane_count]; 16]
  for lane in 0..lane_count {
    invariant every done in 0..lane {
      every word in 0..16 { words[done][word] == messages[done].load_be32(4 * word) }
    }

    pair = pairs[places[lane]]
    for word in 0..16 { words[lane][word] = pair.load_be32(4 * word) }
  }

  transpose(edit words)
  var first = [[u32(0); lane_count]; 16], second = [[u32(0); lane_count]; 16]
  pad(words, edit first, edit second, messages)

  var state = [[u32(0); lane_count]; 8]
  for word in 0..8 {
    for lane in 0..lane_count { state[word][lane] = initial_state[word] }
  }

  compress(edit state, edit first, messages, proof_only(0))
  compress(edit state, edit second, messages, proof_only(1))
  prove every lane in 0..lane_count {
    variables(state, 0, lane) == fips180.final_state(messages[lane])
  }

  gather_hashes(edit state)
  for row in 0..8 {
    for half in 0..2 {
      invariant every lane in 0..2 * row + half {
        is_digest(hashes[places[lane]], pairs[places[lane]])
      }

      store(edit hashes[places[2 * row + half]], state[row], half)
    }
  }
}

// Writes out one of the two hashes in a row.
inline fn store(edit hash: Hash, row: Row, half: Int) {
  require 0 <= half < 2
  claim every word in 0..8 { hash.load_be32(4 * word) == row[8 * half + word] }

  for word in 0..8 { hash.store_be32(4 * word, row[8 * half + word]) }
}

// The leading 1 moves everything along by a byte, so a second block has the last byte, the padding,
// and the length in bits.
inline fn pad(words: [Row; 16], edit first: [Row; 16], edit second: [Row; 16], messages: Messages) {
  proved require messages.size == lane_count
  proved require every word in 0..16 {
    every lane in 0..lane_count {
      words[word][lane] == messages[lane].load_be32(4 * word) and second[word][lane] == 0
    }
  }

  claim holds_schedule(first, messages, 0, 16) and holds_schedule(second, messages, 1, 16)

  for lane in 0..lane_count { first[0][lane] = 0x0100_0000 | (words[0][lane] >> 8) }
  for word in 1..16 {
    for lane in 0..lane_count {
      first[word][lane] = (words[word - 1][lane] <<% 24) | (words[word][lane] >> 8)
    }
  }

  for lane in 0..lane_count { second[0][lane] = (words[15][lane] <<% 24) | 0x0080_0000 }
  for lane in 0..lane_count { second[15][lane] = 65 * 8 }
  prove every word in 0..16 {
    every lane in 0..lane_count {
      first[word][lane] == schedule(messages[lane], 0, word)
        and second[word][lane] == schedule(messages[lane], 1, word)
    }
  } by {
    padded_words(messages[lane], word)
  }
}

proof fn padded_words(pair: Pair, word: Int) {
  require 0 <= word < 16

  spec carried = if word == 0 { u32(0x0100_0000) } else { pair.load_be32(4 * word - 4) <<% 24 }
  claim schedule(pair, 0, word) == (carried | (pair.load_be32(4 * word) >> 8))
  claim schedule(pair, 1, word) == match word {
    0 => (pair.load_be32(60) <<% 24) | 0x0080_0000
    15 => 65 * 8
    else => 0
  }
}

inline fn transpose(edit rows: [Row; 16]) {
  claim every row in 0..16 {
    every lane in 0..lane_count { rows[row][lane] == (old rows)[lane][row] }
  }

  for _ in 0..4 { shuffle(edit rows) }
}

// Three shuffles leave two whole hashes in each row.
inline fn gather_hashes(edit state: [Row; 8]) {
  claim every row in 0..8 {
    every at in 0..lane_count { state[row][at] == (old state)[at % 8][2 * row + at / 8] }
  }

  for _ in 0..3 { shuffle(edit state) }
}

// Interleaves the first half of the words with the second, as in a perfect shuffle of cards.
inline fn shuffle<n>(edit rows: [Row; n]) {
  claim every row in 0..n {
    every lane in 0..lane_count {
      rows[row][lane] == (old rows)[lane % 2 * (n / 2) + row / 2][row % 2 * 8 + lane / 2]
    }
  }

  from = rows
  for row in 0..n {
    interleave(edit rows[row], from[row / 2], from[row / 2 + n / 2], row % 2)
  }
}

inline fn interleave(edit row: Row, even: Row, odd: Row, half: Int) {
  require 0 <= half < 2
  claim every lane in 0..lane_count {
    row[lane] == if lane % 2 == 0 { even[half * 8 + lane / 2] } else { odd[half * 8 + lane / 2] }
  }

  for lane in 0..lane_count {
    source = half * (lane_count / 2) + lane / 2
    row[lane] = if lane % 2 == 0 { even[source] } else { odd[source] }
  }
}

// The standard moves its eight variables along in each round. Here their names move instead.
spec fn variables(rows: [Row; 8], round: Int, lane: Int) -> State {
  require 0 <= round <= 64, 0 <= lane < lane_count

  State {
    a: rows[(64 - round) % 8][lane],
    b: rows[(65 - round) % 8][lane],
    c: rows[(66 - round) % 8][lane],
    d: rows[(67 - round) % 8][lane],
    e: rows[(68 - round) % 8][lane],
    f: rows[(69 - round) % 8][lane],
    g: rows[(70 - round) % 8][lane],
    h: rows[(71 - round) % 8][lane],
  }
}

// Whether the rows have the 16 words before `end` in the message schedule of this block.
spec fn holds_schedule(rows: [Row; 16], messages: [Pair], block: Int, end: Int) -> Bool {
  require messages.size == lane_count, end >= 16

  every t in end - 16..end {
    every lane in 0..lane_count { rows[t % 16][lane] == schedule(messages[lane], block, t) }
  }
}

// SHA-256's compression function, for the messages' block with this number. The block becomes the
// latest 16 words of the message schedule.
inline fn compress(
  edit state: [Row; 8],
  edit block: [Row; 16],
  messages: Messages,
  number: ProofOnly<Int>,
) {
  proved require messages.size == lane_count and holds_schedule(block, messages, number, 16)
  claim every lane in 0..lane_count {
    variables(state, 0, lane) == variables(old state, 0, lane).compress(messages[lane], number)
  }

  var working = copy state
  for round in 0..64 {
    invariant holds_schedule(block, messages, number, max(round, 16))
    invariant every lane in 0..lane_count {
      variables(working, round, lane)
        == variables(state, 0, lane).rounds(messages[lane], number, round)
    }

    if round >= 16 { extend(edit block, round, messages, number) }
    mix(edit working, block[round % 16], round)
  }

  add(edit state, working)
}

inline fn add(edit state: [Row; 8], working: [Row; 8]) {
  claim every word in 0..8 {
    every lane in 0..lane_count {
      state[word][lane] == (old state)[word][lane] +% working[word][lane]
    }
  }

  for word in 0..8 {
    for lane in 0..lane_count { state[word][lane] = state[word][lane] +% working[word][lane] }
  }
}

// Puts this round's word of the schedule in place of the oldest one.
inline fn extend(edit block: [Row; 16], round: Int, messages: Messages, number: ProofOnly<Int>) {
  require 16 <= round < 64
  proved require messages.size == lane_count and holds_schedule(block, messages, number, round)
  claim holds_schedule(block, messages, number, round + 1)

  var next = [u32(0); lane_count]
  for lane in 0..lane_count {
    next[lane] = next_word(
      block[(round - 2) % 16][lane],
      block[(round - 7) % 16][lane],
      block[(round - 15) % 16][lane],
      block[(round - 16) % 16][lane],
    )
  }

  block[round % 16] = next
}

inline fn next_word(back2: u32, back7: u32, back15: u32, back16: u32) -> u32 {
  claim result == fips180.next_word(back2, back7, back15, back16)

  back16 +% small_sigma0(back15) +% back7 +% small_sigma1(back2)
}

inline fn mix(edit working: [Row; 8], words: Row, round: Int) {
  require 0 <= round < 64
  claim every lane in 0..lane_count {
    variables(working, round + 1, lane)
      == variables(old working, round, lane).round(round_constants[round], words[lane])
  }

  var new_a = [u32(0); lane_count], new_e = [u32(0); lane_count]
  for lane in 0..lane_count {
    invariant every done in 0..lane {
      variables(working, round, done).round(round_constants[round], words[done]).a == new_a[done]
        and variables(working, round, done).round(round_constants[round], words[done]).e
          == new_e[done]
    }

    (new_a[lane], new_e[lane]) = mixed(
      working[(64 - round) % 8][lane],
      working[(65 - round) % 8][lane],
      working[(66 - round) % 8][lane],
      working[(67 - round) % 8][lane],
      working[(68 - round) % 8][lane],
      working[(69 - round) % 8][lane],
      working[(70 - round) % 8][lane],
      working[(71 - round) % 8][lane],
      round_constants[round],
      words[lane],
    )
  }

  working[(67 - round) % 8] = new_e
  working[(71 - round) % 8] = new_a
}

// One round in one lane. It returns the new values of a and e.
inline fn mixed(
  a: u32,
  b: u32,
  c: u32,
  d: u32,
  e: u32,
  f: u32,
  g: u32,
  h: u32,
  constant: u32,
  word: u32,
) -> (u32, u32) {
  claim State { a, b, c, d, e, f, g, h }.round(constant, word)
    == State { a: result.0, b: a, c: b, d: c, e: result.1, f: e, g: f, h: g }

  choice = g ^ (e & (f ^ g))
  majority = (a & b) | (c & (a | b))
  prove choice == ((e & f) ^ (~e & g)) and majority == ((a & b) ^ (a & c) ^ (b & c)) by bits
  sum = h +% (word +% constant) +% choice +% big_sigma1(e)
  (sum +% majority +% big_sigma0(a), d +% sum)
}

inline fn big_sigma0(x: u32) -> u32 { x.rotate_right(2) ^ x.rotate_right(13) ^ x.rotate_right(22) }
inline fn big_sigma1(x: u32) -> u32 { x.rotate_right(6) ^ x.rotate_right(11) ^ x.rotate_right(25) }
inline fn small_sigma0(x: u32) -> u32 { x.rotate_right(7) ^ x.rotate_right(18) ^ (x >> 3) }
inline fn small_sigma1(x: u32) -> u32 { x.rotate_right(17) ^ x.rotate_right(19) ^ (x >> 10) }
