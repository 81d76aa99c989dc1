// Collects the interior nodes that one level's proofs climb to, so that each is hashed once.
//
// A node is found by the hashes of both its children, and never by its place alone. So sharing one
// only ever gives what hashing would, and a forged sibling can't leak into another proof.

import hint
import ./hashing { Hash }
import ./lanes { Pair }

// The nodes are numbered in the order that they were added.
pub type Parents {
  pub readonly count: Size = 0,
  pairs: List<Pair>,
  positions: List<u64>,
  pub readonly hashes: List<Hash>,

  // A hash table of their numbers plus one, which is faster than a Map. Forged proofs could aim at
  // a single slot, so a node that finds no room nearby goes in the Map after all.
  slots: List<Size> = [],
  crowded: Map<(u64, Pair), Size> = Map(),
}

const slots_per_node = 4
const most_probes = 8

// Makes room for the widest level.
pub fn Parents.new(capacity: Size) -> Parents {
  Parents {
    pairs: List.filled(capacity, [u8(0); 64]),
    positions: List.filled(capacity, u64(0)),
    hashes: List.filled(capacity, [u8(0); 32]),
  }
}

// Forgets the last level's nodes, and gets ready for at most this many.
pub fn Parents.start_level(edit self, most: Size) {
  @count = 0
  @slots.clear()
  @slots.grow_to(most * slots_per_node + most_probes, 0)
  @crowded.clear()
}

// Returns the number of the parent of two nodes. `child_position` is the first one's in its level.
pub inline fn Parents.add(edit self, child_position: u64, child: Hash, sibling: Hash) -> Size {
  position = child_position / 2
  side = Int(child_position % 2) * 32

  // This comes out the same from either child.
  mixed = (child.load_le64(0) +% sibling.load_le64(0) +% position) *% 0x9e37_79b9_7f4a_7c15
  first_slot = Int(mixed.mul_high(u64(@slots.size - most_probes)))
  for slot in first_slot..first_slot + most_probes {
    if @slots[slot] == 0 {
      @slots[slot] = @count + 1
      return @push(position, side, child, sibling)
    }

    number = @slots[slot] - 1
    if @positions[number] == position
        and is_at(@pairs[number], side, child)
        and is_at(@pairs[number], 32 - side, sibling) {
      return number
    }
  }

  @add_crowded(position, side, child, sibling)
}

fn Parents.add_crowded(edit self, position: u64, side: Side, child: Hash, sibling: Hash) -> Size {
  hint.no_inline()

  var pair = [u8(0); 64]
  fill(edit pair, side, child, sibling)
  number = @crowded.get_or_insert((position, pair), @count)
  if number == @count { @push(position, side, child, sibling) } else { number }
}

inline fn Parents.push(edit self, position: u64, side: Side, child: Hash, sibling: Hash) -> Size {
  number = @count
  @positions[number] = position
  fill(edit @pairs[number], side, child, sibling)
  @count += 1
  number
}

// Sets `hashes` for the nodes that were added.
pub fn Parents.hash_all(edit self) { lanes.hash_pairs(@pairs[..@count], edit @hashes[..@count]) }

// Where a child starts in a Pair. Using this as an offset avoids a branch that can't be predicted.
type Side = Int where 0 <= it <= 32

inline fn fill(edit pair: Pair, side: Side, child: Hash, sibling: Hash) {
  pair[side..side + 32].copy_from(child)
  pair[32 - side..64 - side].copy_from(sibling)
}

inline fn is_at(pair: Pair, side: Side, hash: Hash) -> Bool {
  var difference = u64(0)
  for word in 0..4 {
    difference |= pair.load_le64(side + 8 * word) ^ hash.load_le64(8 * word)
  }

  difference == 0
}
