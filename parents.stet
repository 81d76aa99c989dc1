// Takes a row of nodes up to their parents, and hashes each distinct parent once.
//
// A parent is found by the hashes of both its children, and never by its place alone. So sharing
// one only ever gives what hashing would, and a forged sibling can't leak into another proof.
//
// Whether a parent is shared can't be predicted, so these loops count and select instead of
// branching.

import ./hashing { Hash }
import ./lanes { Pair }
import ./levels { Level }
import ./paths { Proof }

// The part of a proof's way up that's still to come.
pub type Route { index: u64, pub readonly last_index: u64, pub readonly path: [Hash] }

pub inline fn Route.new(proof: Proof, level: Level) -> Route {
  path = proof.path.last_items(levels.siblings_from(proof.index, proof.tree_size, level))
  Route { index: proof.index, last_index: proof.tree_size - 1, path }
}

pub inline fn Route.has_sibling(self, level: Level) -> Bool {
  ((@index >> level) ^ 1) <= @last_index >> level
}

// Each climber has a number, and the place with that number in each of the first four lists.
pub type Parents {
  owners: List<Size>,  // Whose place in `hashes` has this climber's node.
  hashes: List<Hash>,
  pairs: List<Pair>,

  // A key is mixed from a pair and its position, in steps that can be undone. So equal pairs have
  // equal keys only at the same position.
  keys: List<u64>,

  // The climbers that are waiting for a parent, and those that will hash one. Counts has how much
  // of each list is in use.
  waiting: List<Size>,
  distinct: List<Size>,

  // A hash table of climbers. A slot is always written before it's read, so it's never cleared.
  slots: List<Size>,
}

type Counts { waiting: Size, distinct: Size = 0 }

const slots_per_climber = 4
const most_rounds = 4
const mixer: u64 = 0x9e37_79b9_7f4a_7c15

// Starts each climber at its node.
pub fn Parents.new(take nodes: List<Hash>) -> Parents {
  count = nodes.size
  Parents {
    owners: List.filled_by(count, climber => climber),
    hashes: nodes,
    pairs: List.filled(count, [u8(0); 64]),
    keys: List.filled(count, u64(0)),
    waiting: List.filled(count, 0),
    distinct: List.filled(count, 0),
    slots: List.filled(count * slots_per_climber, 0),
  }
}

pub inline fn Parents.node(self, climber: Size) -> Hash { @hashes[@owners[climber]] }

// Takes these climbers up from a level, along their routes. Returns how many hashes that took.
pub fn Parents.climb(edit self, climbers: [Size], edit routes: [Route], level: Level) -> Size {
  var counts = Counts { waiting: @pair(climbers, edit routes, level) }
  for _ in 0..most_rounds {
    if counts.waiting > 0 { counts = @share_by_slots(counts) }
  }

  if counts.waiting > 0 { counts = @share_by_map(counts) }
  lanes.hash_pairs(@pairs, @distinct[..counts.distinct], edit @hashes)
  counts.distinct
}

// Pairs each node with its sibling, and returns how many had one.
fn Parents.pair(edit self, climbers: [Size], edit routes: [Route], level: Level) -> Size {
  // Slices of one size need fewer guards and registers.
  count = routes.size
  edit owners = @owners[..count]
  edit hashes = @hashes[..count]
  edit pairs = @pairs[..count]
  edit keys = @keys[..count]
  edit waiting = @waiting[..count]
  var paired: Size = 0
  for climber in climbers {
    edit route = routes[climber]
    node = hashes[owners[climber]]
    if not route.has_sibling(level) {
      // The node is carried up as it is, and has to outlast its owner's next hash.
      hashes[climber] = node
      owners[climber] = climber
      continue
    }

    sibling = route.path[0]
    route.path = route.path[1..]
    position = route.index >> level
    side = Int(position % 2) * 32
    edit pair = pairs[climber]
    pair[side..side + 32].copy_from(node)
    pair[32 - side..64 - side].copy_from(sibling)

    // The sum is the same from either child.
    keys[climber] = (node.load_le64(0) +% sibling.load_le64(0) +% position / 2) *% mixer
    waiting[paired] = climber
    paired += 1
  }

  paired
}

// One climber wins each slot, and those with the same parent share its hash. The rest go on
// waiting, with new keys.
fn Parents.share_by_slots(edit self, counts: Counts) -> Counts {
  count = @owners.size
  edit owners = @owners[..count]
  edit keys = @keys[..count]
  edit distinct = @distinct[..count]
  pairs = @pairs[..count]
  edit waiting = @waiting[..counts.waiting]
  edit slots = @slots[..waiting.size * slots_per_climber]
  for climber in waiting {
    slots[Int(keys[climber].mul_high(u64(slots.size)))] = climber
  }

  var losers: Size = 0, distinct_count = counts.distinct
  for at in 0..waiting.size {
    climber = waiting[at]
    winner = slots[Int(keys[climber].mul_high(u64(slots.size)))]
    is_shared = (keys[winner] == keys[climber]) & same_pair(pairs[winner], pairs[climber])
    owners[climber] = winner
    distinct[distinct_count] = climber
    distinct_count += Int(winner == climber)
    waiting[losers] = climber
    losers += Int(not is_shared)
  }

  for climber in waiting[..losers] { keys[climber] = keys[climber].rotate_left(32) *% mixer }
  Counts { waiting: losers, distinct: distinct_count }
}

// Forged proofs could be aimed at a single slot, so any that are left go through a Map.
fn Parents.share_by_map(edit self, counts: Counts) -> Counts {
  var owners = Map<(u64, Pair), Size>(), distinct_count = counts.distinct
  for climber in @waiting[..counts.waiting] {
    @owners[climber] = owners.get_or_insert((@keys[climber], @pairs[climber]), climber)
    if @owners[climber] == climber {
      @distinct[distinct_count] = climber
      distinct_count += 1
    }
  }

  Counts { waiting: 0, distinct: distinct_count }
}

// Whether two climbers have just reached the same node.
pub inline fn Parents.is_shared(self, climber: Size, other: Size) -> Bool {
  @owners[climber] == @owners[other]
}

// The left or the right child of the node that a climber has just reached.
pub fn Parents.child(self, climber: Size, is_right: Bool) -> Hash {
  var hash = [u8(0); 32]
  hash.copy_from(@pairs[climber].chunk(Int(is_right), 32))
  hash
}

inline fn same_pair(a: Pair, b: Pair) -> Bool {
  var difference = u64(0)
  for word in 0..8 { difference |= a.load_le64(8 * word) ^ b.load_le64(8 * word) }
  difference == 0
}
