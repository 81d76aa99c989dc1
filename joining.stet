// Takes climbers up together, a level at a time, so that each level's nodes can be hashed side by
// side. Neighbors join up as soon as they can.

import ./climbers { Ancestor, Climb, Climber }
import ./hashing { Hash }
import ./intake { Leaf }
import ./levels { Level, is_right_child }
import ./parents { Parents, Route }
import ./paths { Proof }

// How a climber's first proof compares with the proof before it.
data Seam {
  level: Int = never_meets,  // The lowest level at which they have one parent.
  can_join: Bool = false,    // Whether their siblings above that level are the same.
}

// The seam's level for the first climber of each tree.
const never_meets = 64

// Takes the climbers from one level to another. A leader is one that hasn't joined the one before.
pub fn climb_levels(proofs: [Proof], take climb: Climb, bottom: Level, top: Int) -> Climb {
  var routes = climb.climbers.map(climber => Route.new(proofs[climber.first.at], bottom))
  seams = find_seams(proofs, climb.climbers, routes)
  last_index = routes.max_by(route => route.last_index)?.last_index else return climb
  var parents = Parents.new(climb.climbers.map(climber => climber.node))
  var leaders: List<Size> = List.filled_by(routes.size, number => number)
  for level in bottom..min(top, last_index.bit_width()) {
    climb.hashed = climb.hashed +% parents.climb(leaders, edit routes, level)
    ancestors = join(climb.climbers, seams, edit leaders, level, routes, parents)
    if not ancestors.is_empty() { climb.ancestors.push(ancestors) }
  }

  climbers = List.filled_by(leaders.size, at => Climber {
    first: climb.climbers[leaders[at]].first,
    last: climb.climbers[(leaders.get(at + 1) else routes.size) - 1].last,
    node: parents.node(leaders[at]),
  })

  Climb { ..climb, climbers }
}

fn find_seams(proofs: [Proof], climbers: [Climber], routes: [Route]) -> List<Seam> {
  List.filled_by(climbers.size, number => {
    // A shuffled batch's paths are read at random.
    if routes.get(number + 4) is some(ahead) { prefetch_all(ahead.path) }
    if number == 0 { return Seam {} }
    Seam.new(proofs, climbers[number - 1].last, climbers[number].first)
  })
}

inline fn prefetch_all(path: [Hash]) {
  for position in 0..path.size by 2 { path.prefetch(position) }
  path.prefetch(path.size - 1)
}

inline fn Seam.new(proofs: [Proof], before: Leaf, after: Leaf) -> Seam {
  if before.tree != after.tree { return Seam {} }
  level = levels.fork(before.index, after.index) else 0
  above = levels.siblings_from(after.index, proofs[after.at].tree_size, level + 1)
  can_join =
    same_hashes(proofs[before.at].path.last_items(above), proofs[after.at].path.last_items(above))
  Seam { level, can_join }
}

// Drops each leader that can no longer differ from the one before it. Where two meet and can't
// join, it returns the nodes that they came from.
fn join(
  climbers: [Climber],
  seams: [Seam],
  edit leaders: List<Size>,
  level: Level,
  routes: [Route],
  parents: Parents,
) -> List<Ancestor> {
  var kept: Size = 1, before = leaders[0], ancestors = List<Ancestor>()
  for at in 1..leaders.size {
    number = leaders[at]
    seam = seams[number]
    meets = seam.level <= level
    joins = meets & seam.can_join & parents.is_shared(before, number)
    if meets != joins and routes[number].has_sibling(level) {
      // A left child is the sibling of the proofs after it, and a right child of those before it.
      (last, first) = (climbers[number - 1].last, climbers[number].first)
      if not is_right_child(last.index, level) {
        ancestors.push(Ancestor {
          at: last.at,
          level,
          hash: parents.child(before, is_right: false),
        })
      }

      if is_right_child(first.index, level) {
        ancestors.push(Ancestor {
          at: first.at,
          level,
          hash: parents.child(number, is_right: true),
        })
      }
    }

    leaders[kept] = number
    kept += Int(not joins)
    before = number
  }

  leaders.truncate(kept)
  ancestors
}

// This has no early exit, since nearly all of the paths that it compares are the same.
inline fn same_hashes(a: [Hash], b: [Hash]) -> Bool {
  require a.size == b.size

  var difference = [u64(0); 4]
  for at, hash in a {
    for word in 0..4 {
      difference[word] |= hash.load_le64(8 * word) ^ b[at].load_le64(8 * word)
    }
  }

  (difference[0] | difference[1] | difference[2] | difference[3]) == 0
}
