// Takes a row of nodes up to their parents, and hashes each distinct parent once.
//
// A parent is found by the hashes of both its children, and never by its place alone. So sharing
// one only ever gives what hashing would, and a forged sibling can't leak into another proof.
//
// Whether a parent is shared can't be predicted, so these loops count and select instead of
// branching.

import ./hashing { Hash }
import ./lanes { Pair }

// Each climber has a number, and the place with that number in each of the first five lists.
pub type Parents {
  owners: List<Size>,  // Whose place in `hashes` has this climber's node.
  hashes: List<Hash>,
  pairs: List<Pair>,
  positions: List<u64>,
  keys: List<u64>,

  // The climbers that are waiting for a parent, and those that will hash one.
  waiting: List<Size>,
  waiting_count: Size = 0,
  distinct: List<Size>,
  distinct_count: Size = 0,

  // A hash table of climbers. A slot is always written before it's read, so it's never cleared.
  slots: List<Size>,
}

const slots_per_climber = 4
const most_rounds = 4
const mixer: u64 = 0x9e37_79b9_7f4a_7c15

// Starts each climber at its node.
pub fn Parents.new(take nodes: List<Hash>) -> Parents {
  count = nodes.size
  Parents {
    owners: List.filled_by(count, climber => climber),
    hashes: nodes,
    pairs: List.filled(count, [u8(0); 64]),
    positions: List.filled(count, u64(0)),
    keys: List.filled(count, u64(0)),
    waiting: List.filled(count, 0),
    distinct: List.filled(count, 0),
    slots: List.filled(count * slots_per_climber, 0),
  }
}

pub inline fn Parents.node(self, climber: Size) -> Hash { @hashes[@owners[climber]] }

// Gives a climber's node a sibling. `position` is the node's own, within its level.
pub inline fn Parents.pair(edit self, climber: Size, position: u64, sibling: Hash) {
  node = @hashes[@owners[climber]]
  side = Int(position % 2) * 32
  edit pair = @pairs[climber]
  pair[side..side + 32].copy_from(node)
  pair[32 - side..64 - side].copy_from(sibling)
  @positions[climber] = position / 2

  // This comes out the same from either child.
  key = (node.load_le64(0) +% sibling.load_le64(0) +% position / 2) *% mixer
  @keys[climber] = key
  @waiting[@waiting_count] = climber
  @waiting_count += 1
}

// Keeps the node of a climber that has no sibling at this level, while its owner moves on.
pub fn Parents.carry(edit self, climber: Size) {
  @hashes[climber] = @node(climber)
  @owners[climber] = climber
}

// Moves each climber that was paired to its parent. Returns how many hashes that took.
pub fn Parents.climb(edit self) -> Size {
  for _ in 0..most_rounds { @share_by_slots() }
  if @waiting_count > 0 { @share_by_map() }
  lanes.hash_pairs(@pairs, @distinct[..@distinct_count], edit @hashes)
  replace(edit @distinct_count, 0)
}

// One climber wins each slot, and those with the same parent share its hash. The rest go on
// waiting, with new keys.
fn Parents.share_by_slots(edit self) {
  edit waiting = @waiting[..@waiting_count]
  edit slots = @slots[..waiting.size * slots_per_climber]
  for climber in waiting {
    slots[Int(@keys[climber].mul_high(u64(slots.size)))] = climber
  }

  var losers: Size = 0, distinct_count = @distinct_count
  for at in 0..waiting.size {
    climber = waiting[at]
    winner = slots[Int(@keys[climber].mul_high(u64(slots.size)))]
    is_shared =
      (@positions[winner] == @positions[climber]) & same_pair(@pairs[winner], @pairs[climber])
    @owners[climber] = winner
    @distinct[distinct_count] = climber
    distinct_count += Int(winner == climber)
    waiting[losers] = climber
    losers += Int(not is_shared)
  }

  for climber in waiting[..losers] { @keys[climber] = @keys[climber].rotate_left(32) *% mixer }
  (@waiting_count, @distinct_count) = (losers, distinct_count)
}

// Forged proofs could be aimed at a single slot, so any that are left go through a Map.
fn Parents.share_by_map(edit self) {
  var owners = Map<(u64, Pair), Size>()
  for climber in @waiting[..@waiting_count] {
    @owners[climber] = owners.get_or_insert((@positions[climber], @pairs[climber]), climber)
    if @owners[climber] == climber {
      @distinct[@distinct_count] = climber
      @distinct_count += 1
    }
  }

  @waiting_count = 0
}

// Whether two climbers have just reached the same node.
pub inline fn Parents.is_shared(self, climber: Size, other: Size) -> Bool {
  @owners[climber] == @owners[other]
}

// The left or the right child of the node that a climber has just reached.
pub fn Parents.child(self, climber: Size, is_right: Bool) -> Hash {
  var hash = [u8(0); 32]
  hash.copy_from(@pairs[climber].chunk(Int(is_right), 32))
  hash
}

inline fn same_pair(a: Pair, b: Pair) -> Bool {
  var difference = u64(0)
  for word in 0..8 { difference |= a.load_le64(8 * word) ^ b.load_le64(8 * word) }
  difference == 0
}
