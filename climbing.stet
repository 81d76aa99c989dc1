// Climbs all of a batch's proofs together, a level at a time, so that each level's nodes can be
// hashed side by side. A large batch is split by subtree, which keeps the work in the CPU's cache
// and shares it among the cores.

import parallel
import ./hashing { Hash }
import ./intake { Leaf }
import ./levels { Level, is_right_child }
import ./ordering { places_in_order }
import ./parents { Parents, Route }
import ./paths { Proof }

// Proofs climb in order of tree, then index, and then place in the batch. Neighbors in that order
// join up once they reach the same node and have the same siblings left, since from there on they
// can't differ. So a climber stands for an unbroken run of proofs, from `first` to `last` by their
// places in the batch, and `node` is the one that they've all reached.
pub data Climber { tree: Size, first: Size, last: Size, node: Hash, seam: Seam }

// How a climber's first proof compares with the proof before it.
pub data Seam {
  level: Int = never_meets,  // The lowest level at which they have one parent.
  can_join: Bool = false,    // Whether their siblings above that level are the same.
}

// The seam's level for the first climber of each tree.
const never_meets = 64

// A node that a proof climbed through. One is kept only where a neighbor couldn't join that proof,
// since only there can it be needed to blame a sibling.
pub data Ancestor { at: Size, level: Level, hash: Hash }

pub data Climb {
  climbers: List<Climber>,
  ancestors: List<List<Ancestor>> = [],  // These stay in pieces, so that merging copies none.
  hashed: Int = 0,  // The tests read this, since nothing else shows that a hash was saved.
}

// The most proofs that climb together from their leaves. Their paths have to fit in a core's cache.
pub const default_group_size = 512

// A subtree is split by at most this many bits of the index. More would leave more levels for one
// core to climb once the parts are merged.
const most_bits = 3

// Takes each of these proofs to the root that its path leads to.
pub fn climb(proofs: [Proof], leaves: [Leaf], group_size: Size) -> Climb {
  climb_subtree(proofs, leaves, 64, group_size)
}

// Climbs to level `top`, where the leaves have to be under one node.
// allow(may-not-terminate): each call's top is below its caller's, so it's at most 65 deep.
fn climb_subtree(proofs: [Proof], leaves: [Leaf], top: Int, group_size: Size) -> Climb {
  height = common_height(leaves)
  if leaves.size <= group_size or height == 0 {
    return climb_levels(proofs, start(proofs, leaves, height), 0, top)
  }

  bits = min(((leaves.size - 1) / group_size).bit_width(), min(most_bits, height))
  level = height - bits

  // The largest parts go first, so that the cores finish together.
  parts = split(leaves, level, bits).sorted_by(part => -part.size)
  var below = parallel.map(parts, part => climb_subtree(proofs, part, level, group_size))
  below.sort_by(part => proofs[part.climbers[0].first].index)
  climb_levels(proofs, merge(proofs, below), level, top)
}

// Returns the lowest level at which the leaves are all under one node.
fn common_height(leaves: [Leaf]) -> Int {
  var differences = u64(0)
  for leaf in leaves { differences |= leaf.index ^ leaves[0].index }
  differences.bit_width()
}

// Groups the leaves by their node at this level, whose positions differ only in their lowest bits.
fn split(leaves: [Leaf], level: Level, bits: Int) -> List<List<Leaf>> {
  mask = (u64(1) << bits) - 1
  var counts = List.filled(1 << bits, 0), parts = List.filled(1 << bits, List<Leaf>())
  for leaf in leaves { counts[Int((leaf.index >> level) & mask)] += 1 }
  for at, edit part in parts { part.reserve_exact(counts[at]) }
  for leaf in leaves { parts[Int((leaf.index >> level) & mask)].push(leaf) }
  parts.into_filtered(part => not part.is_empty())
}

// Makes a climber of each leaf. The leaves' indexes differ only below `height`.
fn start(proofs: [Proof], leaves: [Leaf], height: Int) -> Climb {
  mask = if height == 0 { 0 } else { u64.max_value() >> (64 - height) }
  order = places_in_order(leaves.map(leaf => (u64(leaf.tree), leaf.index & mask)))
    .map(place => leaves[place])
  Climb {
    climbers: List.filled_by(order.size, number => {
      // A shuffled batch is read at random, and a path can only be found once its proof has come.
      if order.get(number + 12) is some(ahead) { proofs.prefetch(ahead.at) }
      if order.get(number + 4) is some(ahead) { prefetch_all(proofs[ahead.at].path) }
      Leaf { tree, at, .. } = order[number]
      seam = if number == 0 { Seam {} } else { Seam.new(proofs[order[number - 1].at], proofs[at]) }
      Climber { tree, first: at, last: at, node: proofs[at].leaf_hash, seam }
    }),
  }
}

inline fn Seam.new(before: Proof, after: Proof) -> Seam {
  if before.tree_size != after.tree_size { return Seam {} }
  level = levels.fork(before.index, after.index) else 0
  above = levels.siblings_from(after.index, after.tree_size, level + 1)
  Seam { level, can_join: same_hashes(before.path.last_items(above), after.path.last_items(above)) }
}

// Puts the climbers of neighboring subtrees in one order.
fn merge(proofs: [Proof], take below: List<Climb>) -> Climb {
  var all = List<Climber>(), ancestors = List<List<Ancestor>>(), hashed = 0
  all.reserve_exact(below.sum(part => part.climbers.size))
  for part in take below {
    all.extend(part.climbers)
    hashed += part.hashed
    ancestors.append(take part.ancestors)
  }

  var climbers =
    places_in_order(all.map(climber => (u64(climber.tree), u64(0)))).map(place => all[place])
  for climber in climbers { proofs.prefetch(climber.first) }
  for at in 1..climbers.size {
    if climbers[at].tree == climbers[at - 1].tree and climbers[at].seam.level == never_meets {
      climbers[at].seam = Seam.new(proofs[climbers[at - 1].last], proofs[climbers[at].first])
    }
  }

  Climb { climbers, ancestors, hashed }
}

// Takes the climbers from one level to another. A leader is one that hasn't joined the one before.
fn climb_levels(proofs: [Proof], take climb: Climb, bottom: Level, top: Int) -> Climb {
  var routes = climb.climbers.map(climber => Route.new(proofs[climber.first], bottom))

  // At the leaves, `start` has just read the paths.
  if bottom > 0 {
    for route in routes { prefetch_all(route.path) }
  }

  last_index = routes.max_by(route => route.last_index)?.last_index else return climb
  var parents = Parents.new(climb.climbers.map(climber => climber.node))
  var leaders: List<Size> = List.filled_by(routes.size, number => number)
  for level in bottom..min(top, last_index.bit_width()) {
    climb.hashed += parents.climb(leaders, edit routes, level)
    climb.join(proofs, edit leaders, level, routes, parents)
  }

  climbers = List.filled_by(leaders.size, at => {
    end = leaders.get(at + 1) else routes.size
    Climber {
      ..climb.climbers[leaders[at]],
      last: climb.climbers[end - 1].last,
      node: parents.node(leaders[at]),
    }
  })

  Climb { ..climb, climbers }
}

inline fn prefetch_all(path: [Hash]) {
  for position in 0..path.size by 2 { path.prefetch(position) }
  path.prefetch(path.size - 1)
}

// Drops each leader that can no longer differ from the one before it. Where two meet and can't
// join, it keeps the nodes that they came from.
fn Climb.join(
  edit self,
  proofs: [Proof],
  edit leaders: List<Size>,
  level: Level,
  routes: [Route],
  parents: Parents,
) {
  var kept: Size = 1, before = leaders[0], ancestors = List<Ancestor>()
  for at in 1..leaders.size {
    number = leaders[at]
    seam = @climbers[number].seam
    meets = seam.level <= level
    joins = meets & seam.can_join & parents.is_shared(before, number)
    if meets != joins and routes[number].has_sibling(level) {
      // A left child is the sibling of the proofs after it, and a right child of those before it.
      (last, first) = (@climbers[number - 1].last, @climbers[number].first)
      if not is_right_child(proofs[last].index, level) {
        ancestors.push(Ancestor { at: last, level, hash: parents.child(before, is_right: false) })
      }

      if is_right_child(proofs[first].index, level) {
        ancestors.push(Ancestor { at: first, level, hash: parents.child(number, is_right: true) })
      }
    }

    leaders[kept] = number
    kept += Int(not joins)
    before = number
  }

  leaders.truncate(kept)
  if not ancestors.is_empty() { @ancestors.push(ancestors) }
}

// This has no early exit, since nearly all of the paths that it compares are the same.
inline fn same_hashes(a: [Hash], b: [Hash]) -> Bool {
  require a.size == b.size

  var difference = [u64(0); 4]
  for at, hash in a {
    for word in 0..4 {
      difference[word] |= hash.load_le64(8 * word) ^ b[at].load_le64(8 * word)
    }
  }

  (difference[0] | difference[1] | difference[2] | difference[3]) == 0
}
