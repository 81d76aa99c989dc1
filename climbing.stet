// Climbs all of a batch's proofs together, a level at a time, so that each level's nodes can be
// hashed side by side. A large batch is split by subtree, which keeps the work in the CPU's cache.

import ./hashing { Hash, same_hash }
import ./levels { Level, has_sibling, is_right_child }
import ./parents { Parents }
import ./paths { Proof }

// A well-formed proof's index, and its place in the batch.
pub data Leaf { index: u64, at: Size }

// Proofs climb in order of tree size, then index, and then place in the batch. Neighbors in that
// order join up once they reach the same node and have the same siblings left, since from there on
// they can't differ. So a climber stands for an unbroken run of proofs.
pub data Climber {
  tree_size: u64,
  first: Size,  // The places in the batch of the run's first and last proofs.
  last: Size,
  index: u64,     // The last proof's index.
  node: Hash,     // The node that they've reached.
  used: Size,     // How much of the first proof's path it took to get there.
  parent: Size?,  // The next node's number, while that waits to be hashed.
}

// A node that a proof climbed through. One is kept only where a neighbor couldn't join that proof,
// since only there can it be needed to blame a sibling.
pub data Ancestor { at: Size, level: Level, hash: Hash }

pub data Climb {
  climbers: List<Climber>,
  ancestors: List<Ancestor> = [],
  hashed: Int = 0,  // The tests read this, since nothing else shows that a hash was saved.
}

// The most proofs that climb together from their leaves.
pub const default_group_size = 512

// The key that proofs climb in order of.
pub fn rank(proofs: [Proof], at: Size) -> (u64, u64, Size) {
  (proofs[at].tree_size, proofs[at].index, at)
}

// Takes each of these proofs to the root that its path leads to. It reorders the leaves.
pub fn climb(proofs: [Proof], edit leaves: [Leaf], group_size: Size) -> Climb {
  climb_subtree(proofs, edit leaves, 64, group_size)
}

// Climbs to level `top`, where the leaves have to be under one node.
fn climb_subtree(proofs: [Proof], edit leaves: [Leaf], top: Int, group_size: Size) -> Climb {
  decreases top

  fork = if leaves.size > group_size { highest_fork(leaves) } else { none }
  level = fork else return climb_levels(proofs, start(proofs, leaves), 0, top)
  middle = partition(edit leaves, level)
  left = climb_subtree(proofs, edit leaves[..middle], level, group_size)
  right = climb_subtree(proofs, edit leaves[middle..], level, group_size)
  climb_levels(proofs, merge(left, right), level, top)
}

// Returns the highest level at which the leaves are under different nodes.
fn highest_fork(leaves: [Leaf]) -> Level? {
  var in_any = u64(0), in_all = u64.max_value()
  for leaf in leaves {
    (in_any, in_all) = (in_any | leaf.index, in_all & leaf.index)
  }

  levels.fork(in_any, in_all)
}

// Moves the leaves that are under a left child of this level to the front, and counts them.
fn partition(edit leaves: [Leaf], level: Level) -> Size {
  var middle: Size = 0
  for at in 0..leaves.size {
    is_left = not is_right_child(leaves[at].index, level)
    leaves.swap(middle, at)
    middle += Int(is_left)
  }

  middle
}

fn start(proofs: [Proof], leaves: [Leaf]) -> Climb {
  var order = leaves.map(leaf => rank(proofs, leaf.at))
  order.sort()
  Climb {
    climbers: order.map(((tree_size, index, at)) => {
      path = proofs[at].path
      for position in 0..path.size by 2 { path.prefetch(position) }
      Climber {
        tree_size,
        first: at,
        last: at,
        index,
        node: proofs[at].leaf_hash,
        used: 0,
        parent: none,
      }
    }),
  }
}

// Puts the climbers of two neighboring subtrees in one order.
fn merge(take left: Climb, take right: Climb) -> Climb {
  var climbers = List<Climber>(), next: Size = 0
  climbers.reserve_exact(left.climbers.size + right.climbers.size)
  for climber in left.climbers {
    while next < right.climbers.size and right.climbers[next].tree_size < climber.tree_size {
      climbers.push(right.climbers[next])
      next += 1
    }

    climbers.push(climber)
  }

  climbers.extend(right.climbers[next..])
  left.ancestors.append(take right.ancestors)
  Climb { climbers, ancestors: take left.ancestors, hashed: left.hashed + right.hashed }
}

fn climb_levels(proofs: [Proof], take climb: Climb, bottom: Level, top: Int) -> Climb {
  tallest = climb.climbers.last() else return climb
  end = min(top, levels.height(tallest.tree_size))
  var parents = Parents.new(climb.climbers.size)
  for level in bottom..end {
    parents.start_level(climb.climbers.size)
    climb.find_parents(proofs, level, edit parents)
    parents.hash_all()
    climb.hashed += parents.count
    for edit climber in climb.climbers {
      if climber.parent is some(number) { climber.node = parents.hashes[number] }
    }
  }

  climb
}

// Gives each climber its parent, and joins the ones that can no longer differ.
fn Climb.find_parents(edit self, proofs: [Proof], level: Level, edit parents: Parents) {
  var kept: Size = 0
  for at in 0..@climbers.size {
    var climber = @climbers[at]
    climber.parent = none
    if has_sibling(climber.index, climber.tree_size, level) {
      path = proofs[climber.first].path
      climber.parent = parents.add(climber.index >> level, climber.node, path[climber.used])
      climber.used += 1
      if kept > 0 and meet(@climbers[kept - 1], climber, level) {
        edit before = @climbers[kept - 1]
        if before.parent == climber.parent
            and same_hashes(proofs[before.first].path[before.used..], path[climber.used..]) {
          (before.last, before.index, before.node) = (climber.last, climber.index, climber.node)
          continue
        }

        keep_ancestors(edit @ancestors, before, climber, level)
      }
    }

    @climbers[kept] = climber
    kept += 1
  }

  @climbers.truncate(kept)
}

// Whether the two are in the same tree, and their next nodes are in the same place.
inline fn meet(before: Climber, after: Climber, level: Level) -> Bool {
  (before.tree_size == after.tree_size) & ((before.index ^ after.index) >> level < 2)
}

// A left child is the sibling of the proofs after it, and a right child of those before it.
fn keep_ancestors(edit ancestors: List<Ancestor>, before: Climber, after: Climber, level: Level) {
  if not is_right_child(before.index, level) {
    ancestors.push(Ancestor { at: before.last, level, hash: before.node })
  }

  if is_right_child(after.index, level) {
    ancestors.push(Ancestor { at: after.first, level, hash: after.node })
  }
}

fn same_hashes(a: [Hash], b: [Hash]) -> Bool {
  if a.size != b.size { return false }
  for at, hash in a {
    if not same_hash(hash, b[at]) { return false }
  }

  true
}
