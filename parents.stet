// Takes a row of nodes up to their parents, and hashes each distinct parent once.
//
// A parent is found by the hashes of both its children, and never by its place alone. So sharing
// one only ever gives what hashing would, and a forged sibling can't leak into another proof.
//
// Whether a parent is shared can't be predicted, so these loops count and select instead of
// branching.

import ./hashing { Hash, mixer }
import ./lanes { Pair, is_parent }
import ./levels { Level }
import ./paths { Proof }
import ./stages { half }

// The part of a proof's way up that's still to come.
pub type Route { pub readonly index: u64, pub readonly last_index: u64, pub readonly path: [Hash] }

pub inline fn Route.new(proof: Proof, level: Level) -> Route {
  proved require proof.is_well_formed()
  claim result.follows(proof, level)

  proof stages.rest_is_last_items(proof, level)
  path = proof.path.last_items(levels.siblings_from(proof.index, proof.tree_size, level))
  Route { index: proof.index, last_index: proof.tree_size - 1, path }
}

pub inline fn Route.has_sibling(self, level: Level) -> Bool {
  claim if @index <= @last_index < u64.max_value() {
    result == levels.has_sibling(@index, @last_index + 1, level)
  } by bits

  ((@index >> level) ^ 1) <= @last_index >> level
}

// Whether this is what the proof has left at that level.
pub spec fn Route.follows(self, proof: Proof, level: Int) -> Bool {
  @index == proof.index
    and @last_index == proof.tree_size - 1
    and @path == stages.stage(proof, level).rest
}

// Whether this is the route `before`, once it has climbed from that level.
pub spec fn Route.is_above(self, before: Route, level: Level) -> Bool {
  @index == before.index
    and @last_index == before.last_index
    and if before.has_sibling(level) {
      before.path.size > 0 and @path == before.path[1..]
    } else {
      @path == before.path
    }
}

// Whether the pair has this node and the route's next sibling, each on its own side.
pub spec fn Route.pairs_up(self, node: Hash, level: Level, pair: Pair) -> Bool {
  is_right = levels.is_right_child(@index, level)
  @path.size > 0 and half(pair, is_right) == node and half(pair, not is_right) == @path[0]
}

// Each climber has a number, and the place with that number in each of the first four lists.
pub type Parents {
  owners: List<Size>,  // Whose place in `hashes` has this climber's node.
  hashes: List<Hash>,
  pairs: List<Pair>,

  // A key is mixed from a pair and its position, in steps that can be undone. So equal pairs have
  // equal keys only at the same position.
  keys: List<u64>,

  // The climbers that are waiting for a parent, and those that will hash one. Counts has how much
  // of each list is in use.
  waiting: List<Size>,
  distinct: List<Size>,

  // A hash table of climbers. A slot is always written before it's read, so it's never cleared.
  slots: List<Size>,
}
  claim @hashes.size == @owners.size and @pairs.size == @owners.size and @keys.size == @owners.size
  claim @waiting.size == @owners.size and @distinct.size == @owners.size
  claim @slots.size == @owners.size * slots_per_climber
  claim every owner in @owners { owner < @owners.size }

type Counts { waiting: Size, distinct: Size = 0 }

const slots_per_climber = 4
const most_rounds = 4

// Starts each climber at its node.
pub fn Parents.new(take nodes: List<Hash>) -> Parents {
  claim result.count() == nodes.size
  claim every climber in 0..nodes.size {
    result.has_node(climber) and result.node(climber) == nodes[climber]
  }

  count = nodes.size
  Parents {
    owners: List.filled_by(count, climber => climber),
    hashes: nodes,
    pairs: List.filled(count, [u8(0); 64]),
    keys: List.filled(count, u64(0)),
    waiting: List.filled(count, 0),
    distinct: List.filled(count, 0),
    slots: List.filled(count * slots_per_climber, 0),
  }
}

pub spec fn Parents.count(self) -> Int { @owners.size }

// A place is only lent out by a climber that's using it too, so keeping a node there changes
// nothing.
pub spec fn Parents.has_node(self, climber: Size) -> Bool {
  climber < @owners.size and @owners[@owners[climber]] == @owners[climber]
}

pub spec fn Parents.pair_of(self, climber: Size) -> Pair {
  require climber < @count()

  @pairs[climber]
}

pub inline fn Parents.node(self, climber: Size) -> Hash {
  proved require climber < @count()

  @hashes[@owners[climber]]
}

pub spec fn is_rising(numbers: [Size]) -> Bool {
  every j in 0..numbers.size {
    every i in 0..j { numbers[i] < numbers[j] }
  }
}

pub spec fn Parents.can_climb(self, climbers: [Size], routes: [Route], level: Level) -> Bool {
  routes.size == @count()
    and climbers.size <= @count()
    and is_rising(climbers)
    and every climber in climbers {
      @has_node(climber) and if routes[climber].has_sibling(level) { routes[climber].path.size > 0 }
    }
}

// Takes these climbers up from a level, along their routes. Returns how many hashes that took.
pub fn Parents.climb(edit self, climbers: [Size], edit routes: [Route], level: Level) -> Size {
  proved require @can_climb(climbers, routes, level)
  claim @count() == old @count()

  // It only hashes these climbers' pairs, and counts every hash.
  claim lanes.hash_pairs.calls.size == 1
  claim every lanes.hash_pairs(_, chosen, _) returned _ {
    chosen.size == result and every climber in chosen {
      climber < routes.size and climbers.has(climber) and (old routes)[climber].has_sibling(level)
    }
  }

  claim every climber in climbers {
    route = (old routes)[climber]
    @has_node(climber)
      and routes[climber].is_above(route, level)
      and if route.has_sibling(level) {
        route.pairs_up((old self).node(climber), level, @pair_of(climber))
          and is_parent(@node(climber), @pair_of(climber))
      } else {
        @node(climber) == (old self).node(climber)
      }
  }

  var counts = Counts { waiting: @pair(climbers, edit routes, level) }
  spec start = self
  spec paired = @waiting[..counts.waiting]
  for _ in 0..most_rounds {
    invariant @is_sharing(counts, start, paired)

    if counts.waiting > 0 {
      counts = @share_by_slots(counts, proof_only(start), proof_only(paired))
    }
  }

  if counts.waiting > 0 {
    counts = @share_by_map(counts, proof_only(start), proof_only(paired))
  }

  lanes.hash_pairs(@pairs, @distinct[..counts.distinct], edit @hashes)

  counts.distinct
}

// Pairs each node with its sibling, and returns how many had one.
fn Parents.pair(edit self, climbers: [Size], edit routes: [Route], level: Level) -> Size {
  proved require @can_climb(climbers, routes, level)
  claim @count() == old @count() and result <= @count()
  claim every climber in @waiting[..result] {
    climber < @count() and climbers.has(climber) and (old routes)[climber].has_sibling(level)
  }

  claim every climber in climbers {
    route = (old routes)[climber]
    routes[climber].is_above(route, level)
      and if route.has_sibling(level) {
        @waiting[..result].has(climber)
          and route.pairs_up((old self).node(climber), level, @pairs[climber])
      } else {
        @owners[climber] == climber and @hashes[climber] == (old self).node(climber)
      }
  }

  spec start = self

  // Slices of one size need fewer guards and registers.
  count = routes.size
  edit owners = @owners[..count]
  edit hashes = @hashes[..count]
  edit pairs = @pairs[..count]
  edit keys = @keys[..count]
  edit waiting = @waiting[..count]
  var paired: Size = 0
  for at, climber in climbers {
    invariant every other in 0..count {
      if start.owners[other] == other { hashes[other] == start.hashes[other] }
    }

    invariant every k in at..climbers.size {
      owners[climbers[k]] == start.owners[climbers[k]]
        and identical(routes[climbers[k]], (old routes)[climbers[k]])
    }

    invariant every k in 0..at {
      routes[climbers[k]].is_above((old routes)[climbers[k]], level)
    }

    edit route = routes[climber]
    node = hashes[owners[climber]]
    if not route.has_sibling(level) {
      // The node is carried up as it is, and has to outlast its owner's next hash.
      hashes[climber] = node
      owners[climber] = climber
      continue
    }

    sibling = route.path[0]
    route.path = route.path[1..]
    position = route.index >> level
    put_side_by_side(edit pairs[climber], node, sibling, position)

    // The sum is the same from either child.
    keys[climber] = (node.load_le64(0) +% sibling.load_le64(0) +% position / 2) *% mixer
    waiting[paired] = climber
    paired += 1
  }

  paired
}

inline fn put_side_by_side(edit pair: Pair, node: Hash, sibling: Hash, position: u64) {
  claim half(pair, (position & 1) == 1) == node and half(pair, (position & 1) != 1) == sibling

  side = Int(position % 2) * 32
  pair[side..side + 32].copy_from(node)
  pair[32 - side..64 - side].copy_from(sibling)
}

// Whether each climber that was paired at the `start` is either still waiting, or has an owner that
// will hash the same pair. Nothing else has changed since then.
spec fn Parents.is_sharing(self, counts: Counts, start: Parents, paired: [Size]) -> Bool {
  @count() == start.count()
    and @pairs == start.pairs
    and @hashes == start.hashes
    and are_shared(@owners, @waiting, @distinct, counts, start, paired)
}

spec fn are_shared(
  owners: [Size],
  all_waiting: [Size],
  all_distinct: [Size],
  counts: Counts,
  start: Parents,
  paired: [Size],
) -> Bool {
  if not (owners.size == start.count()
      and all_waiting.size == owners.size
      and all_distinct.size == owners.size
      and counts.waiting + counts.distinct <= owners.size) {
    return false
  }

  waiting = all_waiting[..counts.waiting]
  distinct = all_distinct[..counts.distinct]
  (every climber in paired { climber < owners.size })
    and (every climber in waiting { paired.has(climber) })
    and (every climber in distinct {
      paired.has(climber)
        and climber < owners.size
        and owners[climber] == climber
        and not waiting.has(climber)
    })
    and every climber in 0..owners.size {
      if not paired.has(climber) {
        owners[climber] == start.owners[climber]
      } else {
        waiting.has(climber)
          or (owners[climber] < owners.size
            and distinct.has(owners[climber])
            and start.pairs[owners[climber]] == start.pairs[climber])
      }
    }
}

// One climber wins each slot, and those with the same parent share its hash. The rest go on
// waiting, with new keys.
fn Parents.share_by_slots(
  edit self,
  counts: Counts,
  start: ProofOnly<Parents>,
  paired: ProofOnly<List<Size>>,
) -> Counts {
  proved require @is_sharing(counts, start, paired)
  claim @is_sharing(result, start, paired)

  spec was = self
  spec waited = @waiting[..counts.waiting]
  count = @owners.size
  edit owners = @owners[..count]
  edit keys = @keys[..count]
  edit distinct = @distinct[..count]
  pairs = @pairs[..count]
  edit waiting = @waiting[..counts.waiting]
  edit slots = @slots[..waiting.size * slots_per_climber]
  for at, climber in waiting {
    invariant every k in 0..at {
      winner = slots[slot(keys[waited[k]], slots.size)]
      winner < count
        and waited.has(winner)
        and slot(keys[winner], slots.size) == slot(keys[waited[k]], slots.size)
    }

    slots[slot(keys[climber], slots.size)] = climber
  }

  spec winners =
    range_list(0, count).map(climber => slots.get(slot(keys[climber], max(slots.size, 1))) else 0)

  // A winner has the slot that it won, so it wins against itself too, and will hash its pair.
  prove every climber in waited {
    winners[climber] < count
      and waited.has(winners[climber])
      and winners[winners[climber]] == winners[climber]
  }

  var losers: Size = 0, distinct_count = counts.distinct
  for at in 0..waiting.size {
    invariant losers <= at
      and counts.distinct <= distinct_count
      and distinct_count + losers <= counts.distinct + at
    invariant every other in 0..count { waited.has(other) or owners[other] == was.owners[other] }
    invariant every k in 0..at { owners[waited[k]] == winners[waited[k]] }
    invariant every k in 0..losers {
      waiting[k] < count and waited.has(waiting[k]) and winners[waiting[k]] != waiting[k]
    }

    invariant every k in 0..counts.distinct { distinct[k] == was.distinct[k] }
    invariant every k in counts.distinct..distinct_count {
      distinct[k] < count and waited.has(distinct[k]) and winners[distinct[k]] == distinct[k]
    }

    invariant every k in 0..at {
      if winners[waited[k]] == waited[k] { distinct[..distinct_count].has(waited[k]) }
    }

    invariant every k in 0..at {
      waiting[..losers].has(waited[k]) or pairs[winners[waited[k]]] == pairs[waited[k]]
    }

    climber = waiting[at]
    winner = slots[slot(keys[climber], slots.size)]
    is_shared = (keys[winner] == keys[climber]) & same_pair(pairs[winner], pairs[climber])
    owners[climber] = winner
    distinct[distinct_count] = climber
    distinct_count += Int(winner == climber)
    waiting[losers] = climber
    losers += Int(not is_shared)
  }

  prove every climber in waited {
    owners[climber] == winners[climber] and distinct[..distinct_count].has(winners[climber])
  }

  for climber in waiting[..losers] { keys[climber] = keys[climber].rotate_left(32) *% mixer }
  Counts { waiting: losers, distinct: distinct_count }
}

// Where a key goes in a table of this many slots.
inline fn slot(key: u64, slot_count: Size) -> Size {
  claim result < max(slot_count, 1)

  Size(key.mul_high(u64(slot_count)))
}

// Forged proofs could be aimed at a single slot, so any that are left go through a Map.
fn Parents.share_by_map(
  edit self,
  counts: Counts,
  start: ProofOnly<Parents>,
  paired: ProofOnly<List<Size>>,
) -> Counts {
  proved require @is_sharing(counts, start, paired)
  claim @is_sharing(result, start, paired) and result.waiting == 0

  spec was = self
  spec waited = @waiting[..counts.waiting]
  var owners = Map<(u64, Pair), Size>(), distinct_count = counts.distinct
  for at, climber in @waiting[..counts.waiting] {
    invariant counts.distinct <= distinct_count <= counts.distinct + at
    invariant every owner in @owners { owner < @owners.size }
    invariant every other in 0..@owners.size {
      waited.has(other) or @owners[other] == was.owners[other]
    }

    invariant every k in 0..counts.distinct { @distinct[k] == was.distinct[k] }
    invariant every k in counts.distinct..distinct_count {
      @distinct[k] < @owners.size
        and waited.has(@distinct[k])
        and @owners[@distinct[k]] == @distinct[k]
        and owners.get((@keys[@distinct[k]], @pairs[@distinct[k]])) == @distinct[k]
    }

    invariant every key, owner in owners {
      owner < @owners.size and @distinct[..distinct_count].has(owner) and @pairs[owner] == key.1
    }

    invariant every k in 0..at {
      @distinct[..distinct_count].has(@owners[waited[k]])
        and @pairs[@owners[waited[k]]] == @pairs[waited[k]]
    }

    @owners[climber] = owners.get_or_insert((@keys[climber], @pairs[climber]), climber)
    if @owners[climber] == climber {
      @distinct[distinct_count] = climber
      distinct_count += 1
    }
  }

  Counts { waiting: 0, distinct: distinct_count }
}

// Whether two climbers have just reached the same node.
pub inline fn Parents.is_shared(self, climber: Size, other: Size) -> Bool {
  proved require climber < @count() and other < @count()
  claim if result { @node(climber) == @node(other) }

  @owners[climber] == @owners[other]
}

// The left or the right child of the node that a climber has just reached.
pub fn Parents.child(self, climber: Size, is_right: Bool) -> Hash {
  proved require climber < @count()
  claim result == half(@pair_of(climber), is_right)

  var hash = [u8(0); 32]
  hash.copy_from(@pairs[climber].chunk(Int(is_right), 32))
  hash
}

inline fn same_pair(a: Pair, b: Pair) -> Bool {
  claim result == (a == b)

  var difference = u64(0)
  for word in 0..8 {
    invariant (difference == 0) == (a[..8 * word] == b[..8 * word])

    difference |= a.load_le64(8 * word) ^ b.load_le64(8 * word)
  }

  difference == 0
}
