// Takes climbers up together, a level at a time, so that each level's nodes can be hashed side by
// side. Neighbors join up as soon as they can.

part proofs/joining

import ./climbers { Ancestor, Climb, Climber, are_true, is_in, is_kept, keeps_all }
import ./hashing { Hash }
import ./lanes
import ./intake { Leaf, are_leaves, two_leaves }
import ./levels { Level, parting_level, has_sibling, is_right_child }
import ./parents { Parents, Route, is_rising }
import ./paths { Proof }
import ./proofs/limits
import ./stages { half }

// How a climber's first proof compares with the proof before it.
data Seam {
  level: Int = never_meets,  // The lowest level at which they have one parent.
  can_join: Bool = false,    // Whether their siblings above that level are the same.
}

// The seam's level for the first climber of each tree.
const never_meets = 64

// Takes the climbers from one level to another. A leader is one that hasn't joined the one before.
pub fn climb_levels(
  proofs: [Proof],
  leaves: ProofOnly<List<Leaf>>,
  take climb: Climb,
  bottom: Level,
  top: Int,
) -> Climb {
  require bottom <= top <= 64
  proved require are_leaves(proofs, leaves) and climb.is_at(proofs, leaves, bottom)
  claim result.is_at(proofs, leaves, top)

  if climb.climbers.is_empty() { return climb }
  Climb { climbers: row, ancestors: earlier, hashed: so_far } = take climb
  var ancestors = earlier, hashed = so_far
  spec start = Start { proofs, leaves, row, ancestors, level: bottom }
  prove start.is_valid()
  proof start.has_proofs()
  var routes = row.map(climber => Route.new(proofs[climber.first.at], bottom))
  seams = find_seams(proofs, row, routes, proof_only(start))
  last_index = routes.max_by(route => route.last_index)?.last_index else never
  spec first_routes = routes
  prove every number in 0..row.size {
    proofs[row[number].first.at].tree_size - 1 <= last_index
  } by {
    prove first_routes[number].last_index <= last_index
  }

  end = max(bottom, min(top, last_index.bit_width()))
  var parents = Parents.new(row.map(climber => climber.node))
  var leaders: List<Size> = List.filled_by(row.size, number => number)
  proof start.begins(leaders, routes, parents)
  for level in bottom..end {
    invariant start.has_joined(leaders, level) and start.has_kept(leaders, ancestors, level)
    invariant start.has_reached(leaders, routes, parents, level)

    hashed = hashed +% step_up(edit parents, leaders, edit routes, level, proof_only(start))
    spec before = leaders
    kept = join(row, seams, edit leaders, level, routes, parents, proof_only(start))
    spec kept_before = ancestors
    spec piece = kept
    if not kept.is_empty() { ancestors.push(kept) }
    proof start.level_is_done(
      before, leaders, kept_before, piece, ancestors, routes, parents, level,
    )
  }

  joined = join_up(row, leaders, parents)
  proof start.ends(leaders, routes, parents, ancestors, joined, end)
  prove if end < top {
    every climber in joined {
      climber.first.is_of(proofs) and levels.height(proofs[climber.first.at].tree_size) <= end
    }
  }

  proof stays_at_roots(proofs, leaves, joined, ancestors, end, top)
  Climb { climbers: joined, ancestors, hashed }
}

// Takes each leader to its next node. Returns how many hashes that took. A batch hashes nowhere
// else, so what this requires is why it only ever hashes the paths of the leaves that it was given.
inline fn step_up(
  edit parents: Parents,
  leaders: [Size],
  edit routes: [Route],
  level: Level,
  start: ProofOnly<Start>,
) -> Size {
  proved require start.is_valid()
    and start.has_joined(leaders, level)
    and start.has_reached(leaders, routes, parents, level)
  claim start.has_reached(leaders, routes, parents, level + 1)
    and start.has_children(leaders, parents, level)

  hashed = parents.climb(leaders, edit routes, level)
  proof {
    prove every number in leaders {
      start.is_at(number, routes[number], parents.node(number), level + 1)
        and start.has_child(number, parents.pair_of(number), level)
    } by {
      start.one_step(
        number,
        (old routes)[number],
        routes[number],
        (old parents).node(number),
        parents.node(number),
        parents.pair_of(number),
        level,
      )
    }
  }

  hashed
}

// Makes one climber of each leader and those that have joined it.
inline fn join_up(row: [Climber], leaders: [Size], parents: Parents) -> List<Climber> {
  proved require is_rising(leaders)
    and parents.count() == row.size
    and every number in leaders { number < row.size }
  claim are_joined(result, row, leaders, parents)

  List.filled_by(leaders.size, at => Climber {
    first: row[leaders[at]].first,
    last: row[(leaders.get(at + 1) else row.size) - 1].last,
    node: parents.node(leaders[at]),
  })
}

fn find_seams(
  proofs: [Proof],
  row: [Climber],
  routes: [Route],
  start: ProofOnly<Start>,
) -> List<Seam> {
  proved require start.is_valid() and start.proofs == proofs and start.row == row
  claim start.has_seams(result)

  proof start.has_proofs()
  prove every number in 1..row.size {
    (row[number - 1].last.tree == row[number].first.tree)
      == (proofs[row[number - 1].last.at].tree_size == proofs[row[number].first.at].tree_size)
  } by {
    start.has_neighbors(number)
  }

  List.filled_by(row.size, number => {
    // A shuffled batch's paths are read at random.
    if routes.get(number + 4) is some(ahead) { prefetch_all(ahead.path) }
    if number == 0 { return Seam {} }
    Seam.new(proofs, row[number - 1].last, row[number].first)
  })
}

inline fn prefetch_all(path: [Hash]) {
  for position in 0..path.size by 2 { path.prefetch(position) }
  path.prefetch(path.size - 1)
}

inline fn Seam.new(proofs: [Proof], before: Leaf, after: Leaf) -> Seam {
  proved require before.is_of(proofs) and after.is_of(proofs)
  proved require if before.tree == after.tree {
    proofs[before.at].tree_size == proofs[after.at].tree_size
  }

  claim result.is_between(proofs, before, after)

  if before.tree != after.tree { return Seam {} }
  level = levels.find_parting(before.index, after.index) else 0
  above = levels.siblings_from(after.index, proofs[after.at].tree_size, level + 1)
  proof routes_meet(proofs[before.at], proofs[after.at], level + 1)
  can_join =
    same_hashes(proofs[before.at].path.last_items(above), proofs[after.at].path.last_items(above))
  Seam { level, can_join }
}

// Drops each leader that can no longer differ from the one before it. Where two meet and can't
// join, it returns the nodes that they came from.
fn join(
  row: [Climber],
  seams: [Seam],
  edit leaders: List<Size>,
  level: Level,
  routes: [Route],
  parents: Parents,
  start: ProofOnly<Start>,
) -> List<Ancestor> {
  proved require start.is_valid() and start.row == row and start.has_seams(seams)
  proved require start.has_joined(leaders, level) and start.has_children(leaders, parents, level)
  proved require start.has_reached(leaders, routes, parents, level + 1)
  claim start.has_joined(leaders, level + 1)
    and every number in leaders { (old leaders).has(number) }
  claim every ancestor in result { ancestor.is_true(start.proofs) }
  claim every k in 1..leaders.size { start.keeps_seam(leaders[k], result, level) }

  spec was = leaders
  var kept: Size = 1, before = leaders[0], ancestors = List<Ancestor>()
  for at in 1..leaders.size {
    invariant 1 <= kept <= at and before == was[at - 1] and leaders[0] == 0
    invariant every k in at..leaders.size { leaders[k] == was[k] }
    invariant every k in 0..kept { was.has(leaders[k]) and leaders[k] <= before }
    invariant every j in 0..kept {
      every i in 0..j { leaders[i] < leaders[j] }
    }

    invariant every k in 0..at {
      leaders[..kept].has(was[k]) or start.follows(was[k], level + 1)
    }

    invariant every k in 1..kept { start.keeps_seam(leaders[k], ancestors, level) }

    number = leaders[at]
    proof start.at_seam(was, at, seams, routes, parents, level)
    seam = seams[number]
    meets = seam.level <= level
    joins = meets & seam.can_join & parents.is_shared(before, number)
    spec found = ancestors
    if meets != joins and routes[number].has_sibling(level) {
      keep_children(
        edit ancestors,
        row[number - 1].last,
        row[number].first,
        before,
        number,
        level,
        parents,
        proof_only(start.proofs),
      )
    }

    prove every k in 1..kept { start.keeps_seam(leaders[k], ancestors, level) } by {
      start.still_keeps_seam(leaders[k], found, ancestors, level)
    }

    // A leader is only dropped if it's at its neighbor's stage, and otherwise their nodes are kept.
    prove if joins {
      start.follows(number, level + 1)
    } else {
      start.keeps_seam(number, ancestors, level)
    }

    leaders[kept] = number
    kept += Int(not joins)
    before = number
  }

  leaders.truncate(kept)
  ancestors
}

// A left child is the sibling of the proofs after it, and a right child of those before it.
inline fn keep_children(
  edit ancestors: List<Ancestor>,
  last: Leaf,
  first: Leaf,
  before: Size,
  number: Size,
  level: Level,
  parents: Parents,
  proofs: ProofOnly<List<Proof>>,
) {
  proved require before < parents.count() and number < parents.count()
  proved require is_child(last, proofs, parents.pair_of(before), level)
    and is_child(first, proofs, parents.pair_of(number), level)
  proved require every ancestor in ancestors { ancestor.is_true(proofs) }
  claim every ancestor in ancestors { ancestor.is_true(proofs) }
  claim (old ancestors).is_prefix_of(ancestors)
  claim is_right_child(last.index, level) or is_in(ancestors, last.at, level)
  claim not is_right_child(first.index, level) or is_in(ancestors, first.at, level)

  if not is_right_child(last.index, level) {
    ancestors.push(Ancestor { at: last.at, level, hash: parents.child(before, is_right: false) })
  }

  if is_right_child(first.index, level) {
    ancestors.push(Ancestor { at: first.at, level, hash: parents.child(number, is_right: true) })
  }
}

// This has no early exit, since nearly all of the paths that it compares are the same.
inline fn same_hashes(a: [Hash], b: [Hash]) -> Bool {
  require a.size == b.size
  claim if result { a == b }

  var difference = [u64(0); 4]
  for at, hash in a { note_differences(edit difference, hash, b[at]) }

  (difference[0] | difference[1] | difference[2] | difference[3]) == 0
}

inline fn note_differences(edit difference: [u64; 4], a: Hash, b: Hash) {
  claim if every word in 0..4 { difference[word] == 0 } {
    hashing.same_hash(a, b) and every word in 0..4 { (old difference)[word] == 0 }
  }

  for word in 0..4 {
    difference[word] |= a.load_le64(8 * word) ^ b.load_le64(8 * word)
  }
}
