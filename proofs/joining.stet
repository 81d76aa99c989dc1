// Why `climb_levels` is right. Its climbers keep the numbers that they start with, so each fact
// here is about that first row, and `ends` turns them into facts about the climbers that it
// returns.

part of joining

// What `climb_levels` was given.
spec data Start {
  proofs: List<Proof>,
  leaves: List<Leaf>,
  row: List<Climber>,
  ancestors: List<List<Ancestor>>,
  level: Level,
}

spec fn Start.is_valid(self) -> Bool {
  opaque
  are_leaves(@proofs, @leaves)
    and climbers.are_in_order(@row)
    and climbers.cover(@row, @leaves)
    and are_true(@ancestors, @proofs)
    and every climber in @row {
      climber.stands_for(@proofs, @leaves, @level)
        and climber.has_branches(@leaves, @ancestors, @level)
    }
}

spec fn Seam.is_between(self, proofs: [Proof], before: Leaf, after: Leaf) -> Bool {
  opaque
  before.is_of(proofs)
    and after.is_of(proofs)
    and if before.tree != after.tree {
      @level == never_meets
    } else {
      @level == max(parting_level(before.index, after.index), 0)
        and if @can_join {
          stages.share_route(proofs[before.at], proofs[after.at], @level + 1)
        }
    }
}

spec fn Start.has_seams(self, seams: [Seam]) -> Bool {
  opaque
  seams.size == @row.size and every number in 1..seams.size {
    seams[number].is_between(@proofs, @row[number - 1].last, @row[number].first)
  }
}

// Whether this climber has joined the one before it.
spec fn Start.follows(self, number: Int, level: Int) -> Bool {
  opaque
  0 < number < @row.size and @is_with(number, number - 1, level)
}

spec fn Start.is_with(self, number: Int, other: Int, level: Int) -> Bool {
  0 <= number < @row.size
    and 0 <= other < @row.size
    and @row[number].first.tree == @row[other].first.tree
    and @row[number].first.stage(@proofs, level) == @row[other].first.stage(@proofs, level)
}

spec fn Start.has_joined(self, leaders: [Size], level: Int) -> Bool {
  opaque
  @level <= level <= 64
    and 0 < leaders.size <= @row.size <= limits.longest_list
    and leaders[0] == 0
    and is_rising(leaders)
    and (every number in leaders { number < @row.size })
    and every number in 0..@row.size { leaders.has(number) or @follows(number, level) }
}

spec fn Start.is_at(self, number: Int, route: Route, node: Hash, level: Int) -> Bool {
  opaque
  0 <= number < @row.size
    and @row[number].first.is_of(@proofs)
    and route.follows(@proofs[@row[number].first.at], level)
    and @row[number].first.stage(@proofs, level).is_at(node)
}

spec fn Start.has_reached(
  self,
  leaders: [Size],
  routes: [Route],
  parents: Parents,
  level: Int,
) -> Bool {
  opaque
  routes.size == @row.size and parents.count() == @row.size and every number in leaders {
    parents.has_node(number) and @is_at(number, routes[number], parents.node(number), level)
  }
}

// Whether the leaf's node at this level is the half of the pair that's on its side.
spec fn is_child(leaf: Leaf, proofs: [Proof], pair: [u8; 64], level: Level) -> Bool {
  leaf.at < proofs.size
    and leaf.stage(proofs, level).is_at(half(pair, is_right_child(leaf.index, level)))
}

spec fn Start.has_sibling(self, number: Int, level: Int) -> Bool {
  opaque
  0 <= number < @row.size
    and 0 <= level < 64
    and @row[number].first.is_of(@proofs)
    and has_sibling(@row[number].first.index, @proofs[@row[number].first.at].tree_size, level)
}

spec fn Start.has_child(self, number: Int, pair: [u8; 64], level: Level) -> Bool {
  opaque
  0 <= number < @row.size
    and if @has_sibling(number, level) { is_child(@row[number].first, @proofs, pair, level) }
}

spec fn Start.has_children(self, leaders: [Size], parents: Parents, level: Level) -> Bool {
  opaque
  every number in leaders {
    number < parents.count() and @has_child(number, parents.pair_of(number), level)
  }
}

// Whether this climber and the one before it are under a parent that has two children.
spec fn Start.meets(self, number: Int, level: Int) -> Bool {
  0 < number < @row.size
    and 0 <= level < 64
    and @row[number - 1].last.tree == @row[number].first.tree
    and parting_level(@row[number - 1].last.index, @row[number].first.index) <= level
    and @has_sibling(number, level)
}

spec fn Start.keeps_seam(self, number: Int, piece: [Ancestor], level: Level) -> Bool {
  opaque
  if @meets(number, level) {
    (last, first) = (@row[number - 1].last, @row[number].first)
    (is_right_child(last.index, level) or is_in(piece, last.at, level))
      and (not is_right_child(first.index, level) or is_in(piece, first.at, level))
  } else {
    true
  }
}

spec fn Start.kept_seam(self, number: Int, ancestors: [List<Ancestor>], level: Int) -> Bool {
  opaque
  if @meets(number, level) {
    (last, first) = (@row[number - 1].last, @row[number].first)
    (is_right_child(last.index, level) or is_kept(ancestors, last.at, level))
      and (not is_right_child(first.index, level) or is_kept(ancestors, first.at, level))
  } else {
    true
  }
}

spec fn Start.has_kept(self, leaders: [Size], ancestors: [List<Ancestor>], level: Int) -> Bool {
  opaque
  keeps_all(ancestors, @ancestors) and are_true(ancestors, @proofs) and every number in leaders {
    every below in @level..level { @kept_seam(number, ancestors, below) }
  }
}

// The number after the last climber that has joined this leader.
spec fn end_of(leaders: [Size], at: Int, count: Int) -> Int {
  if 0 <= at + 1 < leaders.size { leaders[at + 1] } else { count }
}

spec fn are_joined(joined: [Climber], row: [Climber], leaders: [Size], parents: Parents) -> Bool {
  joined.size == leaders.size and every at in 0..leaders.size {
    end = end_of(leaders, at, row.size)
    leaders[at] < end <= row.size
      and leaders[at] < parents.count()
      and joined[at] == Climber {
        first: row[leaders[at]].first,
        last: row[end - 1].last,
        node: parents.node(leaders[at]),
      }
  }
}

proof fn Start.has_proofs(self) {
  require @is_valid()
  claim every climber in @row { climber.first.is_of(@proofs) and climber.last.is_of(@proofs) }
}

proof fn Start.has_climber(self, climber: Climber) {
  require @is_valid() and @row.has(climber)
  claim are_leaves(@proofs, @leaves)
    and climbers.are_in_order(@row)
    and climbers.cover(@row, @leaves)
  claim climber.stands_for(@proofs, @leaves, @level)
    and climber.has_branches(@leaves, @ancestors, @level)
  claim climber.is_run_of(@leaves) and climber.first.is_of(@proofs) and climber.last.is_of(@proofs)
  claim climber.first.stage(@proofs, @level).is_at(climber.node)
}

proof fn Start.has_neighbors(self, number: Int) {
  require @is_valid() and 0 < number < @row.size

  spec last = @row[number - 1].last
  spec first = @row[number].first
  claim last.is_of(@proofs) and first.is_of(@proofs) and last.rank() < first.rank()
  claim (last.tree == first.tree) == (@proofs[last.at].tree_size == @proofs[first.at].tree_size)

  @has_climber(@row[number - 1])
  @has_climber(@row[number])
}

// Once they meet, two proofs of one tree have as many siblings left, and may have the same ones.
proof fn routes_meet(a: Proof, b: Proof, level: Int) {
  require a.is_well_formed() and b.is_well_formed() and a.tree_size == b.tree_size
  require 0 <= level <= 64 and parting_level(a.index, b.index) < level

  spec count = levels.siblings_from(b.index, b.tree_size, level)
  claim count <= a.path.size and count <= b.path.size
  claim if a.path[a.path.size - count..] == b.path[b.path.size - count..] {
    stages.share_route(a, b, level)
  }

  levels.meet_above_parting(a.index, b.index, level)

  prove levels.siblings_from(a.index, a.tree_size, level) == count
  stages.rest_is_last_items(a, level)
  stages.rest_is_last_items(b, level)
}

proof fn Start.begins(self, leaders: [Size], routes: [Route], parents: Parents) {
  require @is_valid() and 0 < @row.size <= limits.longest_list
  require leaders.size == @row.size and routes.size == @row.size and parents.count() == @row.size
  require every number in 0..@row.size {
    leaders[number] == number
      and @row[number].first.at < @proofs.size
      and routes[number].follows(@proofs[@row[number].first.at], @level)
      and parents.has_node(number)
      and parents.node(number) == @row[number].node
  }

  claim @has_joined(leaders, @level) and @has_kept(leaders, @ancestors, @level)
  claim @has_reached(leaders, routes, parents, @level)
}

proof fn Start.one_step(
  self,
  number: Int,
  route: Route,
  next: Route,
  node: Hash,
  parent: Hash,
  pair: [u8; 64],
  level: Level,
) {
  require @is_at(number, route, node, level) and next.is_above(route, level)
  require if route.has_sibling(level) {
    route.pairs_up(node, level, pair) and lanes.is_parent(parent, pair)
  } else {
    parent == node
  }

  claim @is_at(number, next, parent, level + 1) and @has_child(number, pair, level)

  unfold @is_at(number, route, node, level)
  proof = @proofs[@row[number].first.at]
  stages.rest_one_up(proof, level)
  if route.has_sibling(level) { stages.reaches_parent(proof, level, pair, parent) }
}

// Every climber up to the next leader is at the same stage as its own leader.
proof fn Start.is_with_leader(self, leaders: [Size], at: Int, number: Int, level: Int) {
  require @has_joined(leaders, level) and 0 <= at < leaders.size
  require leaders[at] <= number < end_of(leaders, at, @row.size)
  claim @is_with(number, leaders[at], level)
  decreases number

  if number > leaders[at] { @is_with_leader(leaders, at, number - 1, level) }
}

proof fn Start.stay_with(self, number: Int, other: Int, level: Int, top: Int) {
  require @is_valid() and @is_with(number, other, level) and 0 <= level <= top <= 64
  claim @is_with(number, other, top)

  @has_climber(@row[number])
  stages.routes_stay_together(
    @proofs[@row[number].first.at],
    @proofs[@row[other].first.at],
    level,
    top,
  )
}

// The proof just before a leader is at the same stage as the leader before.
proof fn Start.last_is_with_leader(self, leaders: [Size], at: Int, level: Int, top: Int) {
  require @is_valid()
    and @has_joined(leaders, level)
    and 0 < at < leaders.size
    and level <= top <= 64

  spec number = leaders[at]
  claim leaders[at - 1] < number < @row.size and @level <= level
  claim @row[number - 1].last.stage(@proofs, top) == @row[leaders[at - 1]].first.stage(@proofs, top)
  claim @row[number - 1].last.stage(@proofs, top) == @row[number - 1].first.stage(@proofs, top)
  claim @row[number - 1].last.tree == @row[number - 1].first.tree

  @is_with_leader(leaders, at - 1, number - 1, level)
  @stay_with(number - 1, leaders[at - 1], level, top)
  climber = @row[number - 1]
  climbers.run_stays_together(climber, @proofs, @leaves, climber.last, @level, top)
}

// All that `join` needs to know about a leader and the one before it.
proof fn Start.at_seam(
  self,
  leaders: [Size],
  at: Int,
  seams: [Seam],
  routes: [Route],
  parents: Parents,
  level: Level,
) {
  require @is_valid()
    and @has_seams(seams)
    and @has_joined(leaders, level)
    and 0 < at < leaders.size
  require @has_children(leaders, parents, level)
    and @has_reached(leaders, routes, parents, level + 1)

  spec before = leaders[at - 1]
  spec number = leaders[at]
  claim before < number < @row.size
    and seams.size == @row.size
    and routes.size == @row.size
    and parents.count() == @row.size
  claim @meets(number, level)
    == (seams[number].level <= level and routes[number].has_sibling(level))
  claim if @meets(number, level) {
    is_child(@row[number - 1].last, @proofs, parents.pair_of(before), level)
      and is_child(@row[number].first, @proofs, parents.pair_of(number), level)
  }

  claim if seams[number].level <= level
      and seams[number].can_join
      and parents.node(before) == parents.node(number) {
    @follows(number, level + 1)
  }

  @last_is_with_leader(leaders, at, level, level)
  @last_is_with_leader(leaders, at, level, level + 1)
  @has_neighbors(number)
  (last, first) = (@row[number - 1].last, @row[number].first)
  prove seams.size == @row.size and seams[number].is_between(@proofs, last, first)

  prove routes.size == @row.size
    and parents.count() == @row.size
    and @is_at(number, routes[number], parents.node(number), level + 1)
    and @is_at(before, routes[before], parents.node(before), level + 1)

  prove @has_child(number, parents.pair_of(number), level)
    and @has_child(before, parents.pair_of(before), level)

  unfold @is_at(number, routes[number], parents.node(number), level + 1)
  unfold @is_at(before, routes[before], parents.node(before), level + 1)
  prove routes[number].has_sibling(level) == @has_sibling(number, level)
  if @meets(number, level) {
    levels.same_parent(last.index, first.index, @proofs[first.at].tree_size, level)
    stages.same_place(@proofs[last.at], @proofs[@row[before].first.at], level)
    prove @has_sibling(before, level)
  }

  if seams[number].level <= level
      and seams[number].can_join
      and parents.node(before) == parents.node(number) {
    stages.routes_stay_together(
      @proofs[last.at],
      @proofs[first.at],
      seams[number].level + 1,
      level + 1,
    )
  }
}

proof fn Start.still_keeps_seam(
  self,
  number: Int,
  piece: [Ancestor],
  longer: [Ancestor],
  level: Level,
) {
  require @keeps_seam(number, piece, level) and piece.is_prefix_of(longer)
  claim @keeps_seam(number, longer, level)
}

proof fn Start.level_is_done(
  self,
  before: [Size],
  leaders: [Size],
  earlier: [List<Ancestor>],
  piece: List<Ancestor>,
  ancestors: [List<Ancestor>],
  routes: [Route],
  parents: Parents,
  level: Level,
) {
  require @has_kept(before, earlier, level) and @has_reached(before, routes, parents, level + 1)
  require @has_joined(leaders, level + 1) and every number in leaders { before.has(number) }
  require every ancestor in piece { ancestor.is_true(@proofs) }
  require every k in 1..leaders.size { @keeps_seam(leaders[k], piece, level) }
  require ancestors == if piece.size == 0 { earlier } else { earlier + [piece] }
  claim @has_kept(leaders, ancestors, level + 1)
    and @has_reached(leaders, routes, parents, level + 1)

  prove every number in leaders {
    every below in @level..level { @kept_seam(number, ancestors, below) }
  } by {
    @still_kept_seam(number, earlier, ancestors, below)
  }
}

proof fn Start.still_kept_seam(
  self,
  number: Int,
  earlier: [List<Ancestor>],
  ancestors: [List<Ancestor>],
  level: Int,
) {
  require @kept_seam(number, earlier, level) and keeps_all(ancestors, earlier)
  claim @kept_seam(number, ancestors, level)
}

proof fn Start.ends(
  self,
  leaders: [Size],
  routes: [Route],
  parents: Parents,
  ancestors: [List<Ancestor>],
  joined: [Climber],
  level: Int,
) {
  require @is_valid() and @has_joined(leaders, level) and @has_kept(leaders, ancestors, level)
  require @has_reached(leaders, routes, parents, level)
    and are_joined(joined, @row, leaders, parents)
  claim climbers.are_in_order(joined)
    and climbers.cover(joined, @leaves)
    and are_true(ancestors, @proofs)
  claim every climber in joined {
    climber.stands_for(@proofs, @leaves, level) and climber.has_branches(@leaves, ancestors, level)
  }

  prove every leaf in @leaves {
    any climber in joined { climber.covers(leaf) }
  } by {
    number = climbers.number_of(@row, @leaves, leaf)
    at = leader_of(leaders, number)
    @is_in_span(leaders[at], end_of(leaders, at, @row.size), number, leaf)
  }

  prove every at in 0..joined.size { joined[at].stands_for(@proofs, @leaves, level) } by {
    @stands_for_span(leaders, at, routes[leaders[at]], joined[at], level)
  }

  prove every at in 0..joined.size { joined[at].has_branches(@leaves, ancestors, level) } by {
    @span_has_branches(leaders, at, ancestors, joined[at], level)
  }
}

// The place of the leader that this climber has joined.
spec fn leader_of(leaders: [Size], number: Int) -> Int {
  opaque

  require leaders.size > 0 and leaders[0] <= number
  claim 0 <= result < leaders.size
    and leaders[result] <= number < end_of(leaders, result, number + 1)

  (leaders.find_where(leader => leader > number) else leaders.size) - 1
}

// A leaf is between the ends of a span of climbers just if one of those has it.
proof fn Start.is_in_span(self, from: Int, end: Int, number: Int, leaf: Leaf) {
  require @is_valid()
    and 0 <= from < end <= @row.size
    and 0 <= number < @row.size
    and @row[number].covers(leaf)
  claim (@row[from].first.rank() <= leaf.rank()) == (from <= number)
  claim (leaf.rank() <= @row[end - 1].last.rank()) == (number < end)
}

spec fn Start.is_span(self, climber: Climber, leaders: [Size], at: Int) -> Bool {
  end = end_of(leaders, at, @row.size)
  0 <= at < leaders.size
    and leaders[at] < end <= @row.size
    and climber.first == @row[leaders[at]].first
    and climber.last == @row[end - 1].last
}

proof fn Start.stands_for_span(
  self,
  leaders: [Size],
  at: Int,
  route: Route,
  climber: Climber,
  level: Int,
) {
  require @is_valid() and @has_joined(leaders, level) and @is_span(climber, leaders, at)
  require @is_at(leaders[at], route, climber.node, level)
  claim climber.stands_for(@proofs, @leaves, level)

  end = end_of(leaders, at, @row.size)
  @has_climber(@row[leaders[at]])
  @is_with_leader(leaders, at, end - 1, level)
  prove every leaf in @leaves {
    if climber.covers(leaf) {
      leaf.stage(@proofs, level) == climber.first.stage(@proofs, level)
    }
  } by {
    number = climbers.number_of(@row, @leaves, leaf)
    @is_with_leader(leaders, at, number, level)
    climbers.run_stays_together(@row[number], @proofs, @leaves, leaf, @level, level)
  }
}

proof fn Start.span_has_branches(
  self,
  leaders: [Size],
  at: Int,
  ancestors: [List<Ancestor>],
  climber: Climber,
  level: Int,
) {
  require @is_valid()
    and @has_joined(leaders, level)
    and @has_kept(leaders, ancestors, level)
    and @is_span(climber, leaders, at)
  claim climber.has_branches(@leaves, ancestors, level)

  end = end_of(leaders, at, @row.size)
  @is_with_leader(leaders, at, end - 1, level)
  prove every leaf in @leaves {
    if leaf.tree == climber.first.tree and leaf.index < climber.first.index {
      climbers.has_branch(ancestors, climber.first, leaf, level)
    }
  } by {
    @has_branch_before(leaders[at], leaf, ancestors, level)
  }

  prove every leaf in @leaves {
    if leaf.tree == climber.last.tree and leaf.index > climber.last.index {
      climbers.has_branch(ancestors, climber.last, leaf, level)
    }
  } by {
    @has_branch_after(end, leaf, ancestors, level)
  }
}

// Where a run parts from an earlier leaf, it also meets the proof just before it.
proof fn Start.has_branch_before(
  self,
  number: Int,
  leaf: Leaf,
  ancestors: [List<Ancestor>],
  level: Int,
) {
  require @is_valid()
    and 0 <= number < @row.size
    and @leaves.has(leaf)
    and keeps_all(ancestors, @ancestors)
  require leaf.tree == @row[number].first.tree and leaf.index < @row[number].first.index
  require every below in @level..level { @kept_seam(number, ancestors, below) }
  claim climbers.has_branch(ancestors, @row[number].first, leaf, level)

  first = @row[number].first
  parting = parting_level(first.index, leaf.index)
  if parting < @level {
    climbers.is_still_kept(ancestors, @ancestors, first.at, parting)
  } else {
    other = climbers.number_of(@row, @leaves, leaf)
    @is_in_span(number, number + 1, other, leaf)
    @is_in_span(0, number, other, leaf)
    @has_neighbors(number)
    last = @row[number - 1].last
    levels.parting_is_nearer(leaf.index, last.index, first.index)
    levels.sides_of_parting(leaf.index, first.index, @proofs[first.at].tree_size)
    prove @meets(number, parting)
  }
}

// And where it parts from a later leaf, it meets the proof just after it.
proof fn Start.has_branch_after(
  self,
  end: Int,
  leaf: Leaf,
  ancestors: [List<Ancestor>],
  level: Int,
) {
  require @is_valid()
    and 0 < end <= @row.size
    and @leaves.has(leaf)
    and keeps_all(ancestors, @ancestors)
  require leaf.tree == @row[end - 1].last.tree and leaf.index > @row[end - 1].last.index
  require end == @row.size or every below in @level..level { @kept_seam(end, ancestors, below) }
  claim climbers.has_branch(ancestors, @row[end - 1].last, leaf, level)

  last = @row[end - 1].last
  parting = parting_level(last.index, leaf.index)
  @has_climber(@row[end - 1])
  if parting < @level {
    climbers.is_still_kept(ancestors, @ancestors, last.at, parting)
  } else {
    other = climbers.number_of(@row, @leaves, leaf)
    @is_in_span(0, end, other, leaf)
    @is_in_span(end, end + 1, other, leaf)
    @has_neighbors(end)
    first = @row[end].first
    two_leaves(@proofs, @leaves, last, leaf)
    levels.parting_is_nearer(last.index, first.index, leaf.index)
    levels.sides_of_parting(last.index, leaf.index, @proofs[last.at].tree_size)
    levels.same_parent(last.index, first.index, @proofs[last.at].tree_size, parting)
    prove @meets(end, parting)
  }
}

// Climbers that have all reached their roots are at every level above those too.
proof fn stays_at_roots(
  proofs: [Proof],
  leaves: [Leaf],
  row: [Climber],
  ancestors: [List<Ancestor>],
  level: Int,
  top: Int,
) {
  require are_leaves(proofs, leaves) and 0 <= level <= top <= 64
  require every climber in row {
    climber.stands_for(proofs, leaves, level) and climber.has_branches(leaves, ancestors, level)
  }

  require if level < top {
    every climber in row {
      climber.first.is_of(proofs) and levels.height(proofs[climber.first.at].tree_size) <= level
    }
  }

  claim every climber in row {
    climber.stands_for(proofs, leaves, top) and climber.has_branches(leaves, ancestors, top)
  } by {
    if level < top {
      stays_at_root(proofs, leaves, climber, ancestors, level, top)
    }
  }
}

proof fn stays_at_root(
  proofs: [Proof],
  leaves: [Leaf],
  climber: Climber,
  ancestors: [List<Ancestor>],
  level: Int,
  top: Int,
) {
  require are_leaves(proofs, leaves) and 0 <= level <= top <= 64
  require climber.stands_for(proofs, leaves, level)
    and climber.has_branches(leaves, ancestors, level)
  require climber.first.is_of(proofs) and levels.height(proofs[climber.first.at].tree_size) <= level
  claim climber.stands_for(proofs, leaves, top) and climber.has_branches(leaves, ancestors, top)

  climbers.run_is(climber, proofs, leaves, level)
  stages.stays_at_root(proofs[climber.first.at], level, top, climber.node)
  prove every leaf in leaves {
    if climber.covers(leaf) { leaf.stage(proofs, top) == climber.first.stage(proofs, top) }
  } by {
    climbers.run_stays_together(climber, proofs, leaves, leaf, level, top)
  }

  prove every leaf in leaves {
    if leaf.tree == climber.first.tree {
      parting_level(climber.first.index, leaf.index) < level
        and parting_level(climber.last.index, leaf.index) < level
    }
  } by {
    two_leaves(proofs, leaves, climber.first, leaf)
    levels.parting_is_below_root(climber.first.index, leaf.index, proofs[leaf.at].tree_size)
    levels.parting_is_below_root(climber.last.index, leaf.index, proofs[leaf.at].tree_size)
  }
}
